import ./flags { Period }

test "the example's late third thinning costs trees, and leaves the rest slender for a time" {
  forecast = Plan.example().forecast()
  expect forecast.flags == Flags {
    heavy_ages: [],
    slender: [Period { first: 42, last: 48 }, Period { first: 59, last: 60 }],
    dying: [Period { first: 31, last: 48 }],
  }

  expect forecast.total_timber().is_near(761.0, 0.01)
  expect Plan.example().unthinned().forecast().total_timber().is_near(579.89, 0.01)
}
