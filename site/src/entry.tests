import ./helpers { duct, step }

expect read_length(" 250 ") == 250
expect read_length("٠١٢٣٤") == 1234 and read_length("٥٦٧٨٩") == 56_789
expect read_length("0") == 0 and read_length("100000") == 100_000

test "anything but a whole number of millimeters is refused" {
  for typed in ["", " ", "-5", "12.5", "1,200", "1 200", "20cm", "100001", "9".repeat(30)] {
    expect read_length(typed) is none
  }
}

test "a form gives a job only if all that the cuts depend on can be read" {
  offset = Offset { sideways: 200, vertical: 150, is_left: true, is_down: true }
  expect JobForm { is_down: true }.job([]) == Job { offset, room: 700, end_socket: 22 }
  for field in Field.all {
    var form = JobForm {}
    form.text(field) = "x"
    expect (form.job([]) is none) == (field is not :diameter | :clearance)
    expect form.job([step]) is none
  }
}

test "each obstacle is given the clearance and the diameter" {
  expect JobForm { clearance: "0", diameter: "25" }.job([step])?.zones
    == [Zone { obstacle: step, clearance: 0, diameter: 25 }].list()
  expect JobForm { diameter: "0" }.job([step]) is none
}

test "an angle is read with any decimal mark" {
  for typed in ["22.5", "22,50", "٢٢٫٥", " 22.5° "] { expect read_angle(typed) == 22.50 }
  for typed in ["", "0", "0.99", "90.01", "135", "-45", "22.505", "1,2,3"] {
    expect read_angle(typed) is none
  }
}

test "an elbow's form reads back as that elbow" (elbow: Elbow) {
  expect ElbowForm.of(elbow).elbow() == elbow
}

expect ElbowForm { angle: "45", socket: "0", center_to_mouth: "9" }.elbow() is none
expect ElbowForm { angle: "45", socket: "10", center_to_mouth: "9" }.elbow() is none

test "an obstacle's form reads back as that obstacle" (obstacle: Obstacle) {
  expect ObstacleForm.of(obstacle).obstacle()
    == Obstacle { ..obstacle, name: unicode.trim(obstacle.name) }
}

// Taken for a blank, it would leave the box with no end that way.
test "a face that can't be read is refused, and one that's only spaces is blank" {
  var form = ObstacleForm.of(duct)
  for typed in ["-5", "12.5", "100001", "x"] {
    form.upward.high.distance = typed
    expect form.obstacle() is none
  }

  form.upward.high.distance = " "
  expect form.obstacle()?.upward == Faces { low: -100 }
  form.upward.high.distance = "٢٠"
  expect form.obstacle() == duct
}

test "faces are put in order by their sides as well as their distances" {
  var form = ObstacleForm.of(duct)
  form.upward.high.is_left_or_down = true
  expect form.obstacle()?.upward == Faces { low: -100, high: -20 }
  form.upward.low.is_left_or_down = false
  expect form.upward.are_out_of_order() and form.obstacle() is none
}

// Each keyboard's digits run on from its zero.
table Keyboard | zero: Char {
  latin        | '0'
  arabic       | '\u{0660}'
  persian      | '\u{06f0}'
}

fn typed_on(keyboard: Keyboard, text: Str) -> Text {
  var typed = ""
  for letter in text.chars {
    digit = letter.to_digit(10).map(value => Char(Int(keyboard.zero) + value))
    typed.push_char(digit else letter)
  }

  typed
}

const separators = [".", ",", "،", "٫"]

test "every field reads the same from any keyboard" (
  keyboard: Keyboard,
  length: Length,
  elbow: Elbow,
) {
  for field in Field.all {
    var plain = JobForm {}, typed = JobForm {}
    plain.text(field) = "{length}"
    typed.text(field) = typed_on(keyboard, "{length}")
    expect typed.job([]) == plain.job([]) and typed.job([step]) == plain.job([step])
    expect typed.pipe_diameter() == plain.pipe_diameter()
  }

  for separator in separators {
    form = ElbowForm {
      angle: typed_on(keyboard, "{elbow.angle}".replace(".", separator)),
      socket: typed_on(keyboard, "{elbow.socket}"),
      center_to_mouth: typed_on(keyboard, "{elbow.center_to_mouth}"),
    }

    expect form.elbow() == elbow
  }
}

test "a length with any comma or point is refused, from any keyboard" (
  keyboard: Keyboard,
  length: Length,
) {
  digits = "{length}"
  for separator in separators.list() + ["٬"] {
    for at in 0..=digits.size {
      expect read_length(typed_on(keyboard, "{digits[..at]}{separator}{digits[at..]}")) is none
    }
  }
}
