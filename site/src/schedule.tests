import ./helpers { schedule_of }

fn two_cuts() -> Schedule {
  Schedule(60).with_cut(Cut { age: 40, percent: 20 }).with_cut(Cut { age: 25, percent: 30 })
}

fn ages(schedule: Schedule) -> List<Int> { schedule.cuts.map(cut => cut.age) }

test "cuts are kept in order of age, whichever came first" {
  expect ages(two_cuts()) == [25, 40]
  expect [24, 25, 40].map(age => two_cuts().percent_at(age)) == [0, 30, 20]
  expect ages(two_cuts().without_cut(0)) == [40]
}

test "no cut is added to a year that has one, to seedlings, or from the final harvest on" {
  expect two_cuts().with_cut(Cut { age: each(25, 4, 60, 61), percent: 10 }) == two_cuts()
}

test "a moved cut stops a year short of its neighbors" {
  expect ages(two_cuts().with_cut_moved(0, Cut { age: 31, percent: 30 })) == [31, 40]
  expect ages(two_cuts().with_cut_moved(0, Cut { age: 99, percent: 30 })) == [39, 40]
  expect ages(two_cuts().with_cut_moved(0, Cut { age: -3, percent: 30 })) == [5, 40]
  expect ages(two_cuts().with_cut_moved(1, Cut { age: 10, percent: 30 })) == [25, 26]
  expect ages(two_cuts().with_cut_moved(1, Cut { age: 99, percent: 30 })) == [25, 59]
}

test "the final harvest stays after the last cut, and within the height curve" {
  expect [0, 55, 500].map(age => two_cuts().with_harvest_at(age).harvest_age) == [41, 55, 100]
  expect Schedule(60).with_harvest_at(0).harvest_age == 20
}

fn close_among(cut_ages: [Int]) -> List<Int> {
  schedule_of(cut_ages.map(age => (age, 30)), 60).close_ages()
}

test "thinnings are too close under three years apart, and the final harvest isn't one" {
  expect close_among([]).is_empty() and close_among([16]).is_empty()
  expect close_among([16, 19]).is_empty() and close_among([16, 22, 59]).is_empty()
  expect close_among([16, 18]) == [16, 18]
  expect close_among([59, 5, 30, 58, 6]) == [5, 6, 58, 59]
}
