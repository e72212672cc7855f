import ./helpers { example_with, measured, schedule_of }
import ./plan { Plan }
import ./schedule { Percent }

test "each fate has its share of the sample, to within two trees" (cuts: List<(u8, Percent)>) {
  schedule = schedule_of(cuts.map(((age, percent)) => (Int(age), percent)), 100)
  expect_fair_sample(Plan.example().with_schedule(schedule))
}

test "trees that light cuts have felled aren't drawn as dead" {
  schedule = schedule_of([(9, 2), (41, 43), (42, 3), (58, 15), (59, 7), (60, 2), (80, 3)], 100)
  expect_fair_sample(Plan.example().with_schedule(schedule))
}

test "no rounding builds up over a long run of light cuts" {
  (percent, gap) = (each(1..=4), each(1..=6))
  var cuts = List<(Int, Percent)>()
  for age in 5..100 by gap { cuts.push((age, percent)) }

  expect_fair_sample(Plan.example().with_schedule(schedule_of(cuts, 100)))
}

test "the sample follows a measurement, whether it finds more dead trees or fewer" {
  plan = example_with([(30, 10), (40, 20), (55, 30)]).with_harvest_at(100)
  expect_fair_sample(measured(plan, each(40, 60), each(1, 10, 25, 30), 18.0))
}

fn expect_fair_sample(plan: Plan) {
  years = plan.forecast().years
  for age in 0..=100 by 10 {
    trees = sample(years[..=age], 3000)
    year = years[age]
    expect trees.size == sample_size
    for (fate, count) in [
      (Fate.standing, year.standing.count),
      (Fate.felled, year.total_felled),
      (Fate.dead, year.total_dead),
    ] {
      shown = trees.count(tree => tree.fate == fate)
      expect (shown * 30 - count).abs() < 60
      if count == 0 { expect shown == 0 }
    }
  }
}
