test "a raised point lifts the later ones in its way, and a lowered one presses down the earlier" {
  curve = HeightCurve(:average)
  expect curve.with_point(2, 260).points == [55, 115, 260, 260, 278, 300]
  expect curve.with_point(2, 100).points == [55, 100, 100, 245, 278, 300]
}

test "between its points, the curve bows above the straight line as growth slows" {
  heights = HeightCurve(:average).by_age()
  expect heights[0] == 0.3
  expect heights[30].is_near(15.93, 0.005)
  expect heights[50].is_near(22.27, 0.005)
}

test "any curve passes through its points and never falls" (moves: List<(PointIndex, Decimeters)>) {
  var curve = HeightCurve(:average)
  for (index, height) in moves { curve = curve.with_point(index, height) }

  heights = curve.by_age()
  expect heights.size == oldest_age + 1
  for i, age in point_ages {
    expect heights[age].is_near(F64(curve.points[i]) / 10.0, 1e-9)
  }

  for age in 1..=oldest_age { expect heights[age] >= heights[age - 1] - 1e-9 }
}
