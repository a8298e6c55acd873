import ./angle { Angle }
import ./length { Length }
import ./offset { Offset }

fn job_with(room: Length) -> Job {
  Job { offset: Offset { sideways: 200, vertical: 150 }, room, end_socket: 22 }
}

fn elbow_of(angle: Angle) -> Elbow { Elbow { angle, socket: 22, center_to_mouth: 28 } }

fn chosen_angle(stock: Stock, room: Length, wanted: Elbow?) -> Angle? {
  stock.choose(job_with(room), wanted).map(found => found.elbow.angle)
}

test "the wanted elbow is used for as long as it works" {
  expect chosen_angle(example_stock, 700, elbow_of(30.00)) == 30.00
  expect chosen_angle(example_stock, 500, elbow_of(30.00)) == 45.00
  expect chosen_angle(example_stock, 300, elbow_of(30.00)) == 90.00
  expect chosen_angle(example_stock, 100, elbow_of(30.00)) is none
}

test "an elbow that isn't in stock isn't used" {
  expect chosen_angle(example_stock, 700, elbow_of(60.00)) == 45.00
  expect chosen_angle(Stock { elbows: [] }, 700, elbow_of(60.00)) is none
}

test "of two elbows that are equally near to 45°, the gentler is used" {
  expect chosen_angle(Stock { elbows: [elbow_of(30.00), elbow_of(60.00)] }, 700, none) == 30.00
}

test "the stock is in order, with each kind once" {
  var stock = Stock { elbows: [] }
  for elbow in [elbow_of(60.00), elbow_of(15.00), elbow_of(60.00), elbow_of(45.00)] {
    stock.add(elbow)
  }

  expect stock.elbows == [elbow_of(15.00), elbow_of(45.00), elbow_of(60.00)]
  stock.remove(elbow_of(45.00))
  expect stock.elbows == [elbow_of(15.00), elbow_of(60.00)]
}
