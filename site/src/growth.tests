const site = Site {
  planted: 6000,
  hectares: 2.0,
  heights: List.filled(101, 1.0),
  assumptions: Assumptions {},
}

test "trunks twice as thick leave room for about a third as many trees" {
  expect site.room_at(25.0) == 2400
  expect site.room_at(50.0) == 788
  expect site.crowding(Trees { count: 1800, diameter: 25.0 }) == 0.75
}

test "crowding slows thickening" {
  // Half a meter of height brings 0.85 + 0.25 cm in the open.
  expect site.thickened(Trees { count: 0, diameter: 25.0 }, 0.5).is_near(26.1, 1e-9)
  expect site.thickened(Trees { count: 2400, diameter: 25.0 }, 0.5).is_near(25.0 + 1.1 / 3.0, 1e-9)
}

test "timber is the usable part of a tapering trunk" {
  // 100 trees × 0.0314 m² × 10 m × 0.48 × 75%
  expect site.timber(Trees { count: 100, diameter: 20.0 }, 10.0).is_near(11.31, 0.005)
}

expect Trees { count: 1, diameter: 25.0 }.slenderness(20.0) == 80
expect Trees { count: 1, diameter: 25.0 }.slenderness(20.15) == 81

test "a thinning takes thinner trees, and neither makes nor loses wood" (
  felled: u8,
  assumptions: Assumptions,
) {
  ground = Site { ..site, assumptions }
  stand = Trees { count: 300, diameter: 24.0 }
  (cut, left) = ground.split_diameters(stand, felled)
  expect cut <= 24.0 <= left + 1e-9

  cut_timber = ground.timber(Trees { count: felled, diameter: cut }, 18.0)
  left_timber = ground.timber(Trees { count: 300 - Int(felled), diameter: left }, 18.0)
  expect (cut_timber + left_timber).is_near(ground.timber(stand, 18.0), 1e-9)
}
