// The two right triangles that solve a rolling offset.
//
// The first lies across the run. Its legs are the sideways and the vertical offset, and its long
// side is the *true offset*. The second lies along the run. Its legs are the true offset and the
// *advance*, and its long side is the *travel*, from one elbow's center to the other's.
import math
import ./angle { Angle, cosine, sine, trillion }
import ./length { Diameter, Length, Position, max_length }

// Where the far pipe is, for someone who stands at the near one and looks along the run.
pub data Offset { sideways: Length, vertical: Length, is_left: Bool = false, is_down: Bool = false }

pub type Roll = F64 where 0.0 <= it <= 180.0

// Says that `length` is √square × top ÷ bottom, to the nearest millimeter, without taking a root.
spec fn is_nearest(length: Int, square: Int, top: Int, bottom: Int) -> Bool {
  (below, above) = (2 * length - 1, 2 * length + 1)
  length >= 0
    and (length == 0 or below * below * (bottom * bottom) <= 4 * square * (top * top))
    and 4 * square * (top * top) < above * above * (bottom * bottom)
}

spec fn Offset.pythagoras(self) -> Int { @sideways * @sideways + @vertical * @vertical }

pub fn Offset.is_zero(self) -> Bool { @sideways == 0 and @vertical == 0 }

pub fn Offset.true_offset(self) -> Size {
  claim is_nearest(result, @pythagoras(), trillion, trillion)

  @scaled(trillion, trillion)
}

pub fn Offset.travel(self, angle: Angle) -> Size {
  claim is_nearest(result, @pythagoras(), trillion, sine(angle))

  @scaled(trillion, sine(angle))
}

pub fn Offset.advance(self, angle: Angle) -> Size {
  claim is_nearest(result, @pythagoras(), cosine(angle), sine(angle))

  @scaled(cosine(angle), sine(angle))
}

// Returns the true offset × top ÷ bottom. It rounds only once, since a shallow elbow would multiply
// the error of a true offset that had been rounded first.
fn Offset.scaled(self, top: angle.Cosine, bottom: angle.Sine) -> Size {
  claim is_nearest(result, @pythagoras(), top, bottom)

  square = @sideways * @sideways + @vertical * @vertical
  doubled = Int(4 * i128(square) * (i128(top) * top) / (i128(bottom) * bottom)).isqrt()
  (doubled + 1) / 2
}

// How far to rotate the first elbow from pointing straight up, toward the far pipe's side. It's in
// degrees.
pub fn Offset.roll(self) -> Roll {
  Roll.of(F64(@sideways).atan2(F64(@upward())).to_degrees()) else panic("the roll is out of range")
}

// The same turn, as a distance around the outside of a pipe.
pub fn Offset.roll_around(self, diameter: Diameter) -> F64 {
  claim is_mark_for(result, @roll(), diameter)

  arc(@roll(), diameter)
}

// Says that `mark` is within a quarter of a millimeter of the turn. The billionth is for the
// rounding of floats.
spec fn is_mark_for(mark: F64, turn: Roll, diameter: Diameter) -> Bool {
  (mark - math.pi * F64(diameter) * turn / 360.0).abs() <= 0.25 + 1e-9
}

// It's to the nearest half millimeter, since no tape does better.
fn arc(turn: Roll, diameter: Diameter) -> F64 {
  claim is_mark_for(result, turn, diameter)

  exact = turn.to_radians() * F64(diameter) / 2.0
  (2.0 * exact).round() / 2.0
}

// How far the second elbow moves for each millimeter that a mark around the pipe is off.
pub fn Offset.miss_per_millimeter(self, diameter: Diameter) -> Int {
  // It's twice the true offset over the diameter, to the nearest millimeter, and a half goes up.
  claim (2 * result - 1) * diameter <= 4 * @true_offset() < (2 * result + 1) * diameter

  (4 * @true_offset() + diameter) / (2 * diameter)
}

pub fn Offset.rightward(self) -> Position {
  if @is_left { -@sideways } else { @sideways }
}

pub fn Offset.upward(self) -> Position {
  if @is_down { -@vertical } else { @vertical }
}
