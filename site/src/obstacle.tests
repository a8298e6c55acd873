import ./helpers { beam, riser, step }

fn names(obstacles: Obstacles) -> List<Text> { obstacles.all.map(obstacle => obstacle.name) }

fn three() -> Obstacles { Obstacles([step, beam, riser]) }

test "obstacles stay in the order they were added, through an edit and a removal" {
  var obstacles = three()
  expect obstacles.put(Obstacle { ..step, name: "Wall" }, "Step")
  expect names(obstacles) == ["Wall", "Beam", "Riser"]
  obstacles.remove("Beam")
  expect obstacles.put(step, none)
  expect names(obstacles) == ["Wall", "Riser", "Step"]
}

test "a name can't be used twice, even in other capitals" {
  var obstacles = three()
  for name in ["Step", "STEP", " step "] {
    expect not obstacles.put(Obstacle { ..beam, name }, none)
    expect not obstacles.put(Obstacle { ..beam, name }, "Beam")
  }

  expect obstacles == three()
  expect obstacles.put(Obstacle { ..step, name: "STEP" }, "Step")
  expect names(obstacles) == ["STEP", "Beam", "Riser"]
}

test "an edit to an obstacle that has gone adds it again" {
  var obstacles = three()
  obstacles.remove("Step")
  expect obstacles.put(step, "Step")
  expect names(obstacles) == ["Beam", "Riser", "Step"]
}
