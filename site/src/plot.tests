expect planted(Survey { count: 30, square_meters: 100, hectares: 1 }) == 3000
expect planted(Survey { count: 97, square_meters: 400, hectares: 2.4 }) == 5820

test "a part of a tree is rounded to the nearest whole one" {
  expect planted(Survey { count: 10, square_meters: 30, hectares: 0.01 }) == 33
  expect planted(Survey { count: 11, square_meters: 30, hectares: 0.01 }) == 37
}

test "a count is refused just outside the densities that the model covers" {
  expect Survey { count: 4, square_meters: 100, hectares: 1 }.problem() == :too_sparse
  expect Survey { count: 5, square_meters: 100, hectares: 1 }.problem() is none
  expect Survey { count: 120, square_meters: 100, hectares: 1 }.problem() is none
  expect Survey { count: 121, square_meters: 100, hectares: 1 }.problem() == :too_dense
}

test "a plot can be the whole stand, but no larger" {
  expect Survey { count: 90, square_meters: 300, hectares: 0.03 }.problem() is none
  expect Survey { count: 90, square_meters: 301, hectares: 0.03 }.problem() == :larger_than_stand
}
