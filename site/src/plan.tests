import ./length { Length }
import ./offset { Offset }
import ./stock { example_stock }

const gentle = Elbow { angle: 30.00, socket: 22, center_to_mouth: 28 }

fn cuts(room: Length, choice: Choice) -> (Int, Int, Int)? {
  job = Job { offset: Offset { sideways: 200, vertical: 150 }, room, end_socket: 22 }
  found = try planned_route(job, example_stock, choice)
  (found.first.cut, found.middle.cut, found.last.cut)
}

// At 30° the advance is 433, the travel is 500 and each allowance is 6. At 45° they're 250, 354
// and 8.
test cuts {
  700, Choice {}                                => (217, 338, 217)
  700, Choice { elbow: gentle }                 => (127, 488, 128)
  700, Choice { elbow: gentle, first_cut: 200 } => (200, 488, 55)
  700, Choice { elbow: gentle, first_cut: 390 } => (211, 488, 44)
  700, Choice { elbow: gentle, first_cut: -5 }  => (44, 488, 211)
  532, Choice { elbow: gentle, first_cut: 200 } => (200, 338, 66)
  121, Choice { elbow: gentle, first_cut: 200 } => none
}

expect planned_route(none, example_stock, Choice {}) is none
