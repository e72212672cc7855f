import ./growth { Trees }

fn year_of(felled: Size, left: Size, height: F64 = 16.0) -> Year {
  Year {
    age: 30,
    height,
    is_measured: false,
    is_crowded: false,
    died: 0,
    before_cut: Trees { count: felled + left, diameter: 20.0 },
    cut: Trees { count: felled, diameter: 17.0 },
    standing: Trees { count: left, diameter: 22.0 },
    total_felled: felled,
    total_dead: 0,
  }
}

test "a cut of exactly the chosen share passes, and one more tree is flagged" {
  limits = Limits { share: 35 }
  expect not limits.is_too_heavy(year_of(350, 650))
  expect limits.is_too_heavy(year_of(351, 649))
  expect felled_percent(year_of(351, 649)) == 36
}

test "trunks are slender only over the limit, as they stood before the cut" {
  limits = Limits { slenderness: 80 }
  expect not limits.is_too_slender(year_of(30, 70, height: 16.0))
  expect limits.is_too_slender(year_of(30, 70, height: 16.2))
}

test "marked ages are joined into periods, up to both ends" {
  expect periods([]).is_empty() and periods([false, false]).is_empty()
  found = periods([true, false, true, true, false, false, true])
  expect found.map(period => (period.first, period.last)) == [(0, 0), (2, 3), (6, 6)]
}
