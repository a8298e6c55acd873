import messages
import vectors { vec2 }
import ../angle { Angle }
import ../elbow { Elbow }
import ../offset { Offset }
import ../route { Job, judge }
import ./camera { from_corner, from_side, from_top }
import ./labels { label_height }
import ./picture { Picture }

with Intl = messages.English {}

fn model_of(offset: Offset, angle: Angle) -> Model? {
  elbow = Elbow { angle, socket: 22, center_to_mouth: 30 }
  :offered(found) = judge(Job { offset, room: 100_000, end_socket: 22 }, elbow) else return none
  Model(found)
}

test "the triangles are right-angled, and join the two elbows" (offset: Offset, angle: Angle) {
  model = model_of(offset, angle) else return
  for triangle in triangles(model) {
    expect (triangle.start - triangle.corner).dot(triangle.end - triangle.corner) == 0.0
  }

  (across, slope) = (model.across_triangle(), model.along_triangle())
  expect slope.start == model.first and slope.end == model.second
  expect [across.start, across.end].has(slope.start)
    and [across.start, across.end].has(slope.corner)
}

test "each side is as long as its label says" (offset: Offset, angle: Angle) {
  model = model_of(offset, angle) else return
  for label in corner_scene(model).labels[5..] {
    length = (label.text.cut_last(' ').1 else "").to_float() else panic("the label has no number")
    expect (label.to - label.from).length().is_near(length, 1.0)
  }
}

test "the same cuts are drawn the same, whatever bare pipe was asked for" {
  elbow = Elbow { angle: 45.00, socket: 22, center_to_mouth: 30 }
  job = Job {
    offset: Offset { sideways: 300, vertical: 400 },
    room: each(2100, 50_000),
    end_socket: 22,
  }

  :offered(without) = judge(job, elbow) else panic("the elbow was rejected")
  :offered(asked) = judge(Job { ..job, bare_pipe: 600 }, elbow) else panic("the elbow was rejected")
  expect Model(asked).solids() == Model(without).solids()
}

test "names and rulers are on the parts that they're about" {
  elbow = Elbow { angle: 45.00, socket: 22, center_to_mouth: 30 }
  job = Job { offset: Offset { sideways: 300, vertical: 400 }, room: 1000, end_socket: 22 }
  :offered(centered) = judge(job, elbow) else panic("the elbow was rejected")
  model = Model(centered.with_first_cut(92))

  expect spans(top_scene(model))[2..] == [
    "1: 0 to 100",
    "2: 100 to 600",
    "3: 600 to 1000",
    "sideways 300: 100 to 100",
    "100 to center: 0 to 100",
    "advance 500: 100 to 600",
    "400 to center: 600 to 1000",
  ]
  expect spans(side_scene(model)).last() == "room 1000: 0 to 1000"
  expect spans(along_scene(model)).first() == "45°: 500 to 500"
  expect names(model)[0].from.x < 0.0 and names(model)[1].from.x > 1000.0
}

// Each label, with where its line starts and ends along the run.
fn spans(scene: Scene) -> List<Text> {
  scene.labels.map(it => "{it.text}: {it.from.x.to_fixed(0)} to {it.to.x.to_fixed(0)}")
}

test "even on a phone, labels stay in the frame and off each other" (offset: Offset, angle: Angle) {
  model = model_of(offset, angle) else return
  frame = vec2(320.0, 215.0)
  for picture in [
    Picture(corner_scene(model), from_corner(offset), frame),
    Picture(top_scene(model), from_top, frame),
    Picture(side_scene(model), from_side, frame),
  ] {
    for i, label in picture.labels {
      expect label.width / 2.0 <= label.center.x <= frame.x - label.width / 2.0
      expect label_height / 2.0 <= label.center.y <= frame.y - label_height / 2.0
      expect not picture.labels[..i].any(other => other.overlaps(label))
    }
  }
}
