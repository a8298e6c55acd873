expect sine(30.00) == trillion / 2 and cosine(60.00) == trillion / 2
expect sine(90.00) == trillion and cosine(90.00) == 0
expect sine(45.00) == 707_106_781_187 and cosine(45.00) == 707_106_781_187

expect angle_text(45.00) == "45"
expect angle_text(22.50) == "22.5"
expect angle_text(11.25) == "11.25"
expect angle_text(5.05) == "5.05"

// Sums the Taylor series of the sine or the cosine, given its first term and that term's power.
fn series(x: F64, first_term: F64, first_power: Int) -> F64 {
  var total = 0.0, term = first_term
  for power in first_power..30 by 2 {
    total += term
    term *= -x * x / F64((power + 1) * (power + 2))
  }

  total * 1e12
}

test "every angle's sine and cosine are right to a trillionth" {
  for hundredths in 100..=9000 {
    angle = Angle.of(Degrees.units(hundredths)) else panic("not an angle")
    x = F64(hundredths) * 3.141592653589793 / 18_000.0
    expect F64(sine(angle)).is_near(series(x, x, 1), 1.0)
    expect F64(cosine(angle)).is_near(series(x, 1.0, 0), 1.0)
  }
}
