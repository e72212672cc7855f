expect Axis.linear(5.7, 37.5, 8).ticks == [5.0, 10.0, 15.0, 20.0, 25.0, 30.0, 35.0, 40.0]
expect Axis.linear(0.0, 761.0, 4).ticks == [0.0, 200.0, 400.0, 600.0, 800.0]
expect Axis.log(423.0, 3750.0).ticks == [400.0, 500.0, 700.0, 1000.0, 1500.0, 2000.0, 3000.0]
expect Axis.log(2.0, 3750.0).ticks == [1.0, 10.0, 100.0, 1000.0]

test "a spot is measured from the top left, and gives back the values that it was made from" {
  frame = Frame { x: Axis.linear(10.0, 50.0, 4), y: Axis.log(10.0, 100_000.0) }
  spot = frame.spot(20.0, 100.0)
  expect points([spot]) == "25.00,75.00"
  (x, y) = frame.values(spot)
  expect x.is_near(20.0, 1e-9) and y.is_near(100.0, 1e-9)
}
