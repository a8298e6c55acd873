// Reads what's typed. The forms keep their text as it is, so that a half-typed number is never
// mistaken for the one that was there before.
import json { Json }
import unicode
import ./angle { Angle, Degrees, angle_text }
import ./elbow { Elbow }
import ./length { Diameter, Length, Position }
import ./obstacle { Faces, Obstacle, are_in_order, is_name }
import ./offcut { Offcut, Straight }
import ./offset { Offset }
import ./route { Job }
import ./zone { Zone }

pub type Field = sideways | vertical | room | end_socket | bare_pipe | diameter | clearance

// It starts as the example. A side is none while she has yet to choose it again, after damage.
pub data JobForm {
  sideways: Text = "200",
  vertical: Text = "150",
  is_left: Bool? = true,
  is_down: Bool? = false,
  room: Text = "700",
  end_socket: Text = "22",
  bare_pipe: Text = "0",
  diameter: Text = "32",
  clearance: Text = "10",
}

pub JobForm is Json

pub fn JobForm.text(self, field: Field) -> edit Text {
  match field {
    :sideways => @sideways
    :vertical => @vertical
    :room => @room
    :end_socket => @end_socket
    :bare_pipe => @bare_pipe
    :diameter => @diameter
    :clearance => @clearance
  }
}

// Returns none unless both sides are chosen, and every field can be read. With no obstacles, no cut
// depends on the diameter or the clearance, so those needn't be.
pub fn JobForm.job(self, obstacles: [Obstacle]) -> Job? {
  claim if result is some(job) { job.zones.map(zone => zone.obstacle) == obstacles }
  claim if result is some(job) {
    @is_left == job.offset.is_left and @is_down == job.offset.is_down
  }

  var zones = List<Zone>()
  for obstacle in obstacles {
    zones.push(Zone {
      obstacle,
      clearance: try read_length(@clearance),
      diameter: try @pipe_diameter(),
    })
  }

  offset = Offset {
    sideways: try read_length(@sideways),
    vertical: try read_length(@vertical),
    is_left: try @is_left,
    is_down: try @is_down,
  }

  Job {
    offset,
    room: try read_length(@room),
    end_socket: try read_length(@end_socket),
    bare_pipe: try read_length(@bare_pipe),
    zones,
  }
}

pub fn JobForm.pipe_diameter(self) -> Diameter? { Diameter.of(try read_length(@diameter)) }

pub data OffcutForm { length: Text = "", piece: Straight = :first }
pub OffcutForm is Json

pub fn OffcutForm.is_unreadable(self) -> Bool { is_bad_length(@length) }

pub fn OffcutForm.offcut(self) -> Offcut? {
  Offcut { piece: @piece, length: try read_length(@length) }
}

pub data ElbowForm { angle: Text = "", socket: Text = "", center_to_mouth: Text = "" }

pub fn ElbowForm.of(elbow: Elbow) -> ElbowForm {
  ElbowForm {
    angle: angle_text(elbow.angle),
    socket: "{elbow.socket}",
    center_to_mouth: "{elbow.center_to_mouth}",
  }
}

pub fn ElbowForm.elbow(self) -> Elbow? {
  (socket, center_to_mouth) = (try read_socket(@socket), try read_length(@center_to_mouth))
  if center_to_mouth < socket { return none }
  Elbow { angle: try read_angle(@angle), socket, center_to_mouth }
}

// A face's distance from A's center line. Its side is chosen, so that she never types a minus sign.
pub data FaceForm { distance: Text = "", is_left_or_down: Bool = false }

fn FaceForm.of(position: Position?, is_usually_left_or_down: Bool) -> FaceForm {
  is_left_or_down = match position {
    none | some(0) => is_usually_left_or_down
    some(at) => at < 0
  }

  FaceForm { distance: position.map(at => "{at.abs()}") else "", is_left_or_down }
}

pub fn FaceForm.is_unreadable(self) -> Bool { is_bad_length(@distance) }

fn FaceForm.position(self) -> Position? {
  distance = try read_length(@distance)
  if @is_left_or_down { -distance } else { distance }
}

pub data FacesForm { low: FaceForm, high: FaceForm }

fn FacesForm.of(faces: Faces, has_sides: Bool) -> FacesForm {
  FacesForm { low: FaceForm.of(faces.low, has_sides), high: FaceForm.of(faces.high, false) }
}

pub fn FacesForm.are_out_of_order(self) -> Bool {
  not are_in_order(@low.position(), @high.position())
}

fn FacesForm.faces(self) -> Faces? {
  if @low.is_unreadable() or @high.is_unreadable() or @are_out_of_order() { return none }
  Faces { low: @low.position(), high: @high.position() }
}

pub data ObstacleForm { name: Text, along: FacesForm, rightward: FacesForm, upward: FacesForm }

// With no obstacle, the form is blank.
pub fn ObstacleForm.of(obstacle: Obstacle?) -> ObstacleForm {
  ObstacleForm {
    name: obstacle?.name else "",
    along: FacesForm.of(obstacle?.along else Faces {}, false),
    rightward: FacesForm.of(obstacle?.rightward else Faces {}, true),
    upward: FacesForm.of(obstacle?.upward else Faces {}, true),
  }
}

pub fn ObstacleForm.has_no_faces(self) -> Bool {
  [@along, @rightward, @upward].all(pair => pair.faces() == Faces {})
}

pub fn ObstacleForm.obstacle(self) -> Obstacle? {
  name = unicode.trim(@name)
  if not is_name(name) or @has_no_faces() { return none }
  Obstacle {
    name,
    along: try @along.faces(),
    rightward: try @rightward.faces(),
    upward: try @upward.faces(),
  }
}

// No angle has thousands, so a comma can only be a decimal mark.
pub fn read_angle(typed: Str) -> Angle? {
  text = in_ascii(typed).replace(",", ".").replace("،", ".").replace("٫", ".")
  Angle.of(try Degrees.read(text.strip_suffix("°") else text))
}

pub fn read_socket(typed: Str) -> Length? {
  depth = try read_length(typed)
  if depth > 0 { depth } else { none }
}

// Only digits are accepted, since "1.200" and "1,200" could each be either of two lengths.
pub fn read_length(typed: Str) -> Length? { Length.of(try in_ascii(typed).parse_digits(10)) }

// This is for a field that may be left blank.
fn is_bad_length(typed: Str) -> Bool {
  not in_ascii(typed).is_empty() and read_length(typed) is none
}

// Arabic and Persian keyboards each have digits of their own, though most of them look alike.
const arabic_digits = ["٠", "١", "٢", "٣", "٤", "٥", "٦", "٧", "٨", "٩"]
const persian_digits = ["۰", "۱", "۲", "۳", "۴", "۵", "۶", "۷", "۸", "۹"]

fn in_ascii(typed: Str) -> Text {
  var text: Text = unicode.trim(typed)
  for digit in 0..10 {
    text = text.replace(arabic_digits[digit], "{digit}").replace(persian_digits[digit], "{digit}")
  }

  text
}
