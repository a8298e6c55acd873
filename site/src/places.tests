import ./helpers { beam, duct, riser, step }
import ./obstacle { Faces, Obstacle }

// The example job, with 45° elbows.
fn places_with(obstacles: [Obstacle]) -> Places {
  Places {
    shortest: 44,
    longest: 390,
    allowance: 8,
    line: Line { room: 700, advance: 250, rightward: -200, upward: 150 },
    zones: obstacles.map(obstacle => Zone { obstacle, clearance: 10, diameter: 32 }),
  }
}

fn names(zones: [Zone]) -> List<Text> { zones.map(zone => zone.obstacle.name) }

test "the nearest clear place is taken, and the one toward A on a tie" {
  // Riser blocks 114 to 320.
  places = places_with([duct, riser])
  expect [44, 113, 114, 217, 218, 320, 321].map(aim => places.nearest_clear(aim) else 0)
    == [44, 113, 113, 113, 321, 321, 321]
  expect names(places.hit_at(217)) == ["Riser"] and places.hit_at(113).is_empty()
}

test "stretches that overlap are passed together, in whatever order they were added" {
  for obstacles in [[riser, step], [step, riser]] {
    expect places_with(obstacles).nearest_clear(390) == 113
    expect places_with(obstacles).clear_from(114) is none
  }
}

test "an obstacle that blocks every place by itself is named without the others" {
  expect places_with([step, duct, beam]).nearest_clear(217) is none
  expect names(places_with([step, duct, beam]).blockers()) == ["Step", "Beam"]
  wall = Obstacle { ..step, name: "Wall", upward: Faces {} }
  expect names(places_with([step, wall, beam]).blockers()) == ["Wall"]
}

test "blocked stretches are in order, and are joined unless there's a clear place between" {
  // Riser blocks 114 to 320. A copy that's further along blocks as many, further along.
  for (shift, expected) in [
    (50, [(114, 370)].list()),
    (207, [(114, 390)].list()),
    (208, [(114, 320), (322, 390)].list()),
  ] {
    other = Obstacle {
      ..riser,
      name: "Other",
      along: Faces { low: 330 + shift, high: 370 + shift },
    }

    expect places_with([other, duct, riser]).blocked().map(it => (it.from, it.to)) == expected
  }
}
