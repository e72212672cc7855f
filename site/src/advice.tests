import ./growth { Assumptions }
import ./heights { Ground, HeightCurve }
import ./plot { Survey }

test "a suggestion clears every flag of an ordinary stand" {
  var plan = Plan.example()
  plan.curve = HeightCurve(each(Ground.poor, Ground.average, Ground.rich))
  plan.plot = Survey { count: each(15, 30, 45), square_meters: 100, hectares: 2 }
  plan.schedule = Schedule(each(40, 100))
  plan.schedule = suggest(plan)
  expect plan.forecast().flags.is_clear() and plan.schedule.cuts.size <= 6
}

test "a stand that never gets crowded isn't thinned" {
  plot = Survey { count: 5, square_meters: 100, hectares: 1 }
  expect suggest(Plan { ..Plan.example(), plot, schedule: Schedule(30) }).cuts.is_empty()
}

test "a limit that can't be met doesn't get the stand stripped bare" {
  var plan = Plan {
    ..Plan.example(),
    assumptions: Assumptions { thickening: 10 },
    limits: Limits { slenderness: 60 },
  }

  plan.schedule = suggest(plan)
  expect not plan.forecast().flags.is_clear()
  expect plan.forecast().final_year().standing.count > 150
}

test "another thinning goes just before the first trouble, if any year is free" {
  var plan = Plan.example()
  expect next_cut_age(plan) == 30
  for age in 0..60 { plan = plan.with_usual_cut(age) }

  expect next_cut_age(plan) is none
}
