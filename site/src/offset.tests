const three_four = Offset { sideways: 300, vertical: 400 }

expect three_four.true_offset() == 500
expect three_four.travel(30.00) == 1000 and three_four.advance(30.00) == 866
expect three_four.travel(90.00) == 500 and three_four.advance(90.00) == 0

test "a meter of offset gives the multipliers in a pipe fitter's handbook" {
  meter = Offset { sideways: 600, vertical: 800 }
  angles: List<Angle> = [11.25, 22.50, 45.00, 60.00]
  expect angles.map(angle => meter.travel(angle)) == [5126, 2613, 1414, 1155]
  expect angles.map(angle => meter.advance(angle)) == [5027, 2414, 1000, 577]
}

test "the true offset isn't rounded before it's multiplied" {
  // The true offset is 141.42, and 141 would give a travel of 723.
  expect Offset { sideways: 100, vertical: 100 }.travel(11.25) == 725
}

test "the largest offset can be solved with the shallowest elbow" {
  expect Offset { sideways: max_length, vertical: max_length }.travel(1.00) == 8_103_258
}

test "the roll is measured from straight up" {
  expect three_four.roll().to_fixed(1) == "36.9"
  expect Offset { ..three_four, is_left: true }.roll().to_fixed(1) == "36.9"
  expect Offset { ..three_four, is_down: true }.roll().to_fixed(1) == "143.1"
  expect Offset { sideways: 0, vertical: 50 }.roll() == 0.0
  expect Offset { sideways: 50, vertical: 0, is_down: true }.roll() == 90.0
  expect Offset { sideways: 0, vertical: 50, is_down: true }.roll() == 180.0
}

test "the miss for each millimeter comes from the true offset as shown, and a half goes up" {
  expect three_four.miss_per_millimeter(80) == 13 and three_four.miss_per_millimeter(81) == 12

  // The true offset of 141.42 is shown as 141, and would otherwise give 283.
  expect Offset { sideways: 100, vertical: 100 }.miss_per_millimeter(1) == 282
}

test "the sides agree with a pocket calculator" (offset: Offset, bend: Angle) {
  true_offset = F64(offset.sideways).hypot(F64(offset.vertical))
  expect F64(offset.true_offset()).is_near(true_offset, 0.501)
  expect F64(offset.travel(bend)).is_near(true_offset / angle.radians(bend).sin(), 0.501)
  expect F64(offset.advance(bend)).is_near(true_offset / angle.radians(bend).tan(), 0.501)
}
