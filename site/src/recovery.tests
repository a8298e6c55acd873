import ./helpers { Damage }

type Entry = whole(Elbow) | damaged(Damage)

test "she gets just the elbows that were saved whole" (entries: List<Entry>) {
  var texts = List<Text>(), expected = Set<Elbow>()
  for entry in entries {
    match entry {
      :whole(elbow) => {
        texts.push(json.encode(elbow))
        expected.add(elbow)
      }
      :damaged(damage) => texts.push(damage.entry)
    }
  }

  elbows = recover_stock(`{"elbows":[` + texts.join(",") + "]}").elbows
  expect elbows.size == expected.size and elbows.all(elbow => expected.has(elbow))
}
