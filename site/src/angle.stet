// The angle through which an elbow turns the pipe.

pub type Degrees = Decimal(2)
pub type Angle = Degrees where 1.00 <= it <= 90.00

// A sine or a cosine is a whole number of trillionths, so that claims about lengths can be exact.
pub const trillion = 1_000_000_000_000

// The sine of the smallest angle is a little over a hundredth.
pub type Sine = Int where trillion / 100 <= it <= trillion
pub type Cosine = Int where 0 <= it <= trillion

pub fn radians(angle: Angle) -> F64 { (F64(angle.units) / 100.0).to_radians() }

pub fn sine(angle: Angle) -> Sine {
  Sine.of(in_trillionths(radians(angle).sin())) else panic("an angle's sine is out of range")
}

pub fn cosine(angle: Angle) -> Cosine {
  Cosine.of(in_trillionths(radians(angle).cos())) else panic("an angle's cosine is out of range")
}

fn in_trillionths(ratio: F64) -> Int {
  (ratio * F64(trillion)).round().to_int() else panic("a ratio isn't finite")
}

// Writes an angle as it's stamped on a fitting, with no trailing zeros.
pub fn angle_text(angle: Angle) -> Text {
  (whole, hundredths) = (angle.units / 100, angle.units % 100)
  if hundredths == 0 { return "{whole}" }
  if hundredths % 10 == 0 {
    "{whole}.{hundredths / 10}"
  } else {
    "{whole}.{hundredths.zero_pad(2)}"
  }
}
