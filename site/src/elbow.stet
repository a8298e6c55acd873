// A stock elbow, as it's measured with a tape.
import json { Json }
import ./angle { Angle }
import ./length { Length }

// The elbow's center is where the center lines of its two pipes meet. `socket` is how far a pipe
// goes in, and `center_to_mouth` is measured to the rim of either socket.
pub data Elbow { angle: Angle, socket: Length, center_to_mouth: Length }
  where 1 <= socket <= center_to_mouth

pub Elbow is Json

// How far short of the elbow's center a pipe stops when it's pushed fully home.
pub fn Elbow.allowance(self) -> Length {
  claim result + @socket == @center_to_mouth

  @center_to_mouth - @socket
}
