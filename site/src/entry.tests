expect read_length(" 250 ") == 250
expect read_length("٠١٢٣٤") == 1234 and read_length("٥٦٧٨٩") == 56_789
expect read_length("0") == 0 and read_length("100000") == 100_000

test "anything but a whole number of millimeters is refused" {
  for typed in ["", " ", "-5", "12.5", "1,200", "1 200", "20cm", "100001", "9".repeat(30)] {
    expect read_length(typed) is none
  }
}

test "a form gives a job only if all that the cuts depend on can be read" {
  offset = Offset { sideways: 200, vertical: 150, is_left: true, is_down: true }
  expect JobForm { is_down: true }.job() == Job { offset, room: 700, end_socket: 22 }
  for field in Field.all {
    var form = JobForm {}
    form.text(field) = "x"
    expect (form.job() is none) == (field != :diameter)
  }
}

test "an angle is read with any decimal mark" {
  for typed in ["22.5", "22,50", "٢٢٫٥", " 22.5° "] { expect read_angle(typed) == 22.50 }
  for typed in ["", "0", "0.99", "90.01", "135", "-45", "22.505", "1,2,3"] {
    expect read_angle(typed) is none
  }
}

test "an elbow's form reads back as that elbow" (elbow: Elbow) {
  expect ElbowForm.of(elbow).elbow() == elbow
}

expect ElbowForm { angle: "45", socket: "0", center_to_mouth: "9" }.elbow() is none
expect ElbowForm { angle: "45", socket: "10", center_to_mouth: "9" }.elbow() is none
