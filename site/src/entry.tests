expect read_length(" 250 ") == 250
expect read_length("٠١٢٣٤") == 1234 and read_length("٥٦٧٨٩") == 56_789
expect read_length("0") == 0 and read_length("100000") == 100_000

test "anything but a whole number of millimeters is refused" {
  for typed in ["", " ", "-5", "12.5", "1,200", "1 200", "20cm", "100001", "9".repeat(30)] {
    expect read_length(typed) is none
  }
}

test "a form gives a job only if all that the cuts depend on can be read" {
  offset = Offset { sideways: 200, vertical: 150, is_left: true, is_down: true }
  expect JobForm { is_down: true }.job() == Job { offset, room: 700, end_socket: 22 }
  for field in Field.all {
    var form = JobForm {}
    form.text(field) = "x"
    expect (form.job() is none) == (field != :diameter)
  }
}
