import ./aiming { drag_cut, drag_harvest, free_age_near }
import ./helpers { Entries, example_with, measured, schedule_of }
import ./plan { Plan }
import ./plot { Survey }

test "any plan's path is on the chart, from the first year that can be cut" (entries: Entries) {
  forecast = entries.plan().forecast()
  saw = Sawtooth.of(forecast)
  expect saw.path(forecast.years[youngest_cut..]).all(spot => spot.is_inside())
  expect 2 <= saw.frame.x.ticks.size <= 12 and 2 <= saw.frame.y.ticks.size <= 12
}

test "the path stays on the chart, however far a measurement is from the model" {
  plan = measured(example_with([]), each(5, 6, 60, 100), each(1, 30), each(1.0, 100.0))
  forecast = plan.forecast()
  saw = Sawtooth.of(forecast)
  expect saw.path(forecast.years[youngest_cut..]).all(spot => spot.is_inside())
}

test "a knob that's dragged to where it already is changes nothing" (entries: Entries) {
  plan = entries.plan()
  forecast = plan.forecast()
  saw = Sawtooth.of(forecast)
  for index, cut in plan.schedule.cuts {
    year = forecast.years[cut.age]
    moved = Plan { ..plan, schedule: drag_cut(saw, plan, index, saw.spot(year.standing)) }
    expect moved.forecast().final_year() == forecast.final_year()
  }

  expect drag_harvest(saw, plan, saw.spot(forecast.final_year().standing)) == plan.schedule
}

test "where the path doubles back at a measurement, a press goes to the part that it's on" {
  plan = measured(Plan.example(), 30, 10, 12.0)
  forecast = plan.forecast()
  saw = Sawtooth.of(forecast)
  for year in forecast.years.filter(year => plan.schedule.is_free(year.age)) {
    expect free_age_near(saw, plan.schedule, saw.spot(year.standing)) == year.age
  }
}

test "a drag can fell one tree of three, though 33% of them is none" {
  plot = Survey { count: 5, square_meters: 100, hectares: 0.01 }
  schedule = schedule_of([(10, 40), (20, 34)], 30)
  plan = Plan { ..Plan.example(), plot, schedule }
  forecast = plan.forecast()
  saw = Sawtooth.of(forecast)
  expect drag_cut(saw, plan, 1, saw.spot(forecast.years[20].standing)) == schedule
}
