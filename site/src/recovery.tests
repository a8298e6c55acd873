import ./helpers { Damage, riser, step }

type Entry = whole(Elbow) | damaged(Damage)

test "she gets just the elbows that were saved whole" (entries: List<Entry>) {
  var texts = List<Text>(), expected = Set<Elbow>()
  for entry in entries {
    match entry {
      :whole(elbow) => {
        texts.push(json.encode(elbow))
        expected.add(elbow)
      }
      :damaged(damage) => texts.push(damage.entry)
    }
  }

  elbows = recover_stock(`{"elbows":[` + texts.join(",") + "]}").elbows
  expect elbows.size == expected.size and elbows.all(elbow => expected.has(elbow))
}

test "an obstacle that can't be read counts as damage, and doesn't take the others with it" {
  for entry in [
    `null`,
    `{"name":"Beam"}`,
    `{"name":" ","along":{"low":50},"rightward":{},"upward":{}}`,
    `{"name":"step","along":{"low":50},"rightward":{},"upward":{}}`,
    `{"name":"Beam","along":{},"rightward":{},"upward":{}}`,
    `{"name":"Beam","along":{"low":-50},"rightward":{},"upward":{}}`,
    `{"name":"Beam","along":{"low":"x"},"rightward":{},"upward":{"low":50}}`,
    `{"name":"Beam","along":{"low":50.5},"rightward":{},"upward":{}}`,
    `{"name":"Beam","along":{},"rightward":{"low":100001},"upward":{}}`,
    `{"name":"Beam","along":{},"rightward":{},"upward":{"low":5,"high":4}}`,
  ] {
    saved = `{"obstacles":[` + "{json.encode(step)},{entry},{json.encode(riser)}]}"
    expect json.try_decode<Obstacles>(saved) is none
    expect recover_obstacles(saved).all == [step, riser]
  }
}

test "obstacles that were saved whole are read back whole" (obstacles: [Obstacle; 3]) {
  kept = Obstacles(obstacles)
  expect json.try_decode<Obstacles>(json.encode(kept)) == kept
  expect recover_obstacles(json.encode(kept)) == kept
}
