import ./growth { Assumptions }
import ./heights { Ground, HeightCurve }
import ./helpers { Entries, aged, example_with }
import ./plot { Survey }

test "a suggestion clears every flag of an ordinary stand" {
  var plan = Plan.example()
  plan.curve = HeightCurve(each(Ground.poor, Ground.average, Ground.rich))
  plan.plot = Survey { count: each(15, 30, 45), square_meters: 100, hectares: 2 }
  plan.schedule = Schedule(each(40, 100))
  plan.schedule = suggest(plan)
  expect plan.forecast().flags.is_clear() and plan.schedule.cuts.size <= 6
}

test "a stand that never gets crowded isn't thinned" {
  plot = Survey { count: 5, square_meters: 100, hectares: 1 }
  expect suggest(Plan { ..Plan.example(), plot, schedule: Schedule(30) }).cuts.is_empty()
}

test "a limit that can't be met doesn't get the stand stripped bare" {
  var plan = Plan {
    ..Plan.example(),
    assumptions: Assumptions { thickening: 10 },
    limits: Limits { slenderness: 60 },
  }

  plan.schedule = suggest(plan)
  expect not plan.forecast().flags.is_clear()
  expect plan.forecast().final_year().standing.count > 150
}

test "another thinning goes just before the first trouble, if any year is free" {
  var plan = Plan.example()
  expect next_cut_age(plan) == 30
  for age in 0..60 { plan = plan.with_usual_cut(age) }

  expect next_cut_age(plan) is none
}

test "a suggestion keeps the done thinnings, and waits for today and for three years after them" {
  (today, first) = each((30, 30), (23, 25))
  cuts = suggest(aged(Plan.example(), today)).cuts
  expect cuts[..2] == Plan.example().schedule.cuts[..2] and cuts[2].age >= first
}

test "in a stand that's already crowded, a suggestion thins as soon as it may" {
  (today, first) = each((41, 43), (42, 43), (43, 43), (44, 44))
  cuts = suggest(aged(example_with([(40, 5)]), today)).cuts
  expect cuts[0] == Cut { age: 40, percent: 5 } and cuts[1].age == first
}

test "with no trouble ahead, another thinning still goes no earlier than today" {
  plot = Survey { count: 5, square_meters: 100, hectares: 1 }
  expect next_cut_age(aged(Plan { ..example_with([]), plot }, 55)) == 55
}

test "neither kind of advice touches a done thinning" (entries: Entries) {
  plan = entries.plan()
  var advised: List<Schedule> = [suggest(plan)]
  if next_cut_age(plan) is some(age) { advised.push(plan.with_usual_cut(age).schedule) }
  today = plan.today?.age else 0
  for schedule in advised {
    expect schedule.cuts.filter(cut => cut.age < today)
      == plan.schedule.cuts.filter(cut => cut.age < today)
  }
}

test "another thinning keeps clear of a later one too, though the trouble is just before that" {
  // With no thinning before it, age 17 is crowded.
  (later, expected) = each((19, 16), (18, 21))
  expect next_cut_age(example_with([(later, 1)])) == expected
}
