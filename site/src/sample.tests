import ./helpers { example_with, measured }
import ./plan { Plan }
import ./schedule { Cut, Percent, Schedule }

test "each fate has its share of the sample, to within two trees" (cuts: List<(u8, Percent)>) {
  expect_fair_sample(cuts)
}

test "trees that light cuts have felled aren't drawn as dead" {
  expect_fair_sample([(9, 2), (41, 43), (42, 3), (58, 15), (59, 7), (60, 2), (80, 3)])
}

test "no rounding builds up over a long run of light cuts" {
  (percent, gap) = (each(1..=4), each(1..=6))
  var cuts = List<(u8, Percent)>()
  for age in 5..100 by gap { cuts.push((u8(age), percent)) }

  expect_fair_sample(cuts)
}

test "the sample follows a measurement, whether it finds more dead trees or fewer" {
  plan = example_with([(30, 10), (40, 20), (55, 30)]).with_harvest_at(100)
  expect_fair_to(measured(plan, each(40, 60), each(1, 10, 25, 30), 18.0))
}

fn expect_fair_sample(cuts: [(u8, Percent)]) {
  var schedule = Schedule(100)
  for (age, percent) in cuts { schedule = schedule.with_cut(Cut { age, percent }) }

  expect_fair_to(Plan { ..Plan.example(), schedule })
}

fn expect_fair_to(plan: Plan) {
  years = plan.forecast().years
  for age in 0..=100 by 10 {
    trees = sample(years[..=age], 3000)
    year = years[age]
    expect trees.size == sample_size
    for (fate, count) in [
      (Fate.standing, year.standing.count),
      (Fate.felled, year.total_felled),
      (Fate.dead, year.total_dead),
    ] {
      shown = trees.count(tree => tree.fate == fate)
      expect (shown * 30 - count).abs() < 60
      if count == 0 { expect shown == 0 }
    }
  }
}
