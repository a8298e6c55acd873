import ./angle { Angle }
import ./length { Length }
import ./offset { Offset }

fn job_with(room: Length) -> Job {
  Job { offset: Offset { sideways: 200, vertical: 150 }, room, end_socket: 22 }
}

fn elbow_of(angle: Angle) -> Elbow { Elbow { angle, socket: 22, center_to_mouth: 28 } }

fn chosen_angle(stock: Stock, room: Length, wanted: Elbow?) -> Angle? {
  stock.choose(job_with(room), wanted).map(found => found.elbow.angle)
}

test "the wanted elbow is used for as long as it works" {
  expect chosen_angle(example_stock, 700, elbow_of(30.00)) == 30.00
  expect chosen_angle(example_stock, 500, elbow_of(30.00)) == 45.00
  expect chosen_angle(example_stock, 300, elbow_of(30.00)) == 90.00
  expect chosen_angle(example_stock, 100, elbow_of(30.00)) is none
}

test "an elbow that isn't in stock isn't used" {
  expect chosen_angle(example_stock, 700, elbow_of(60.00)) == 45.00
  expect chosen_angle(Stock([]), 700, elbow_of(60.00)) is none
}

test "of two elbows that are equally near to 45°, the gentler is used" {
  expect chosen_angle(Stock([elbow_of(30.00), elbow_of(60.00)]), 700, none) == 30.00
  expect chosen_angle(Stock([elbow_of(60.00), elbow_of(30.00)]), 700, none) == 30.00
}

test "a sharper elbow is used if it's nearer to 45°, even by a hundredth of a degree" {
  expect chosen_angle(Stock([elbow_of(30.00), elbow_of(59.99)]), 700, none) == 59.99
}

test "the stock is in order, with each kind once" {
  var stock = Stock([])
  for elbow in [elbow_of(60.00), elbow_of(15.00), elbow_of(60.00), elbow_of(45.00)] {
    stock.add(elbow)
  }

  expect stock.elbows == [elbow_of(15.00), elbow_of(45.00), elbow_of(60.00)]
  stock.remove(elbow_of(45.00))
  expect stock.elbows == [elbow_of(15.00), elbow_of(60.00)]
}

test "elbows with one angle go by their sockets, and then by their mouths" {
  elbows = [(22, 40), (22, 30), (18, 50)].map(((socket, center_to_mouth)) => Elbow {
    angle: 45.00,
    socket,
    center_to_mouth,
  })

  expect Stock(elbows).elbows == elbows.reversed()
}

test "a stock is saved just as it was before it had a stand-in" {
  saved = `{"elbows":[{"angle":22.50,"socket":22,"center_to_mouth":28}]}`
  expect json.encode(Stock([elbow_of(22.50)])) == saved
  expect json.decode_saved<Stock>(saved).elbows == [elbow_of(22.50)]
}

test "reading a saved stock loses no elbow, whatever their order" (elbows: List<Elbow>) {
  stock = json.decode_saved<Stock>(json.encode(SavedStock { elbows: elbows + elbows }))
  expect elbows.all(elbow => stock.elbows.count(other => other == elbow) == 1)
  expect stock.elbows.all(elbow => elbows.has(elbow))
  expect stock == Stock(elbows.reversed())
}
