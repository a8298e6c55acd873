// Reads what's typed. The forms keep their text as it is, so that a half-typed number is never
// mistaken for the one that was there before.
import json { Json }
import unicode
import ./angle { Angle, Degrees, angle_text }
import ./elbow { Elbow }
import ./length { Diameter, Length }
import ./obstacle { Obstacle }
import ./offset { Offset }
import ./route { Job }
import ./zone { Zone }

pub type Field = sideways | vertical | room | end_socket | bare_pipe | diameter | clearance

pub data JobForm {
  sideways: Text = "200",
  vertical: Text = "150",
  is_left: Bool = true,
  is_down: Bool = false,
  room: Text = "700",
  end_socket: Text = "22",
  bare_pipe: Text = "0",
  diameter: Text = "32",
  clearance: Text = "10",
}

pub JobForm is Json

pub fn JobForm.text(self, field: Field) -> edit Text {
  match field {
    :sideways => @sideways
    :vertical => @vertical
    :room => @room
    :end_socket => @end_socket
    :bare_pipe => @bare_pipe
    :diameter => @diameter
    :clearance => @clearance
  }
}

// Returns none unless every field can be read. With no obstacles, no cut depends on the diameter or
// the clearance, so those needn't be.
pub fn JobForm.job(self, obstacles: [Obstacle]) -> Job? {
  claim if result is some(job) { job.zones.map(zone => zone.obstacle) == obstacles }

  var zones = List<Zone>()
  for obstacle in obstacles {
    zones.push(Zone {
      obstacle,
      clearance: try read_length(@clearance),
      diameter: try @pipe_diameter(),
    })
  }

  offset = Offset {
    sideways: try read_length(@sideways),
    vertical: try read_length(@vertical),
    is_left: @is_left,
    is_down: @is_down,
  }

  Job {
    offset,
    room: try read_length(@room),
    end_socket: try read_length(@end_socket),
    bare_pipe: try read_length(@bare_pipe),
    zones,
  }
}

pub fn JobForm.pipe_diameter(self) -> Diameter? { Diameter.of(try read_length(@diameter)) }

pub data ElbowForm { angle: Text = "", socket: Text = "", center_to_mouth: Text = "" }

pub fn ElbowForm.of(elbow: Elbow) -> ElbowForm {
  ElbowForm {
    angle: angle_text(elbow.angle),
    socket: "{elbow.socket}",
    center_to_mouth: "{elbow.center_to_mouth}",
  }
}

pub fn ElbowForm.elbow(self) -> Elbow? {
  (socket, center_to_mouth) = (try read_socket(@socket), try read_length(@center_to_mouth))
  if center_to_mouth < socket { return none }
  Elbow { angle: try read_angle(@angle), socket, center_to_mouth }
}

// No angle has thousands, so a comma can only be a decimal mark.
pub fn read_angle(typed: Str) -> Angle? {
  text = in_ascii(typed).replace(",", ".").replace("،", ".").replace("٫", ".")
  Angle.of(try Degrees.read(text.strip_suffix("°") else text))
}

pub fn read_socket(typed: Str) -> Length? {
  depth = try read_length(typed)
  if depth > 0 { depth } else { none }
}

// Only digits are accepted, since "1.200" and "1,200" could each be either of two lengths.
pub fn read_length(typed: Str) -> Length? { Length.of(try in_ascii(typed).parse_digits(10)) }

// Arabic and Persian keyboards each have digits of their own, though most of them look alike.
const arabic_digits = ["٠", "١", "٢", "٣", "٤", "٥", "٦", "٧", "٨", "٩"]
const persian_digits = ["۰", "۱", "۲", "۳", "۴", "۵", "۶", "۷", "۸", "۹"]

fn in_ascii(typed: Str) -> Text {
  var text: Text = unicode.trim(typed)
  for digit in 0..10 {
    text = text.replace(arabic_digits[digit], "{digit}").replace(persian_digits[digit], "{digit}")
  }

  text
}
