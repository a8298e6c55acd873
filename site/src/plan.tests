import ./angle { Angle }
import ./helpers { beam, duct, offset_to, riser, step }
import ./length { Length }
import ./obstacle { Faces, Obstacle }
import ./offcut { Offcut, Straight }
import ./offset { Offset }
import ./route { judge }
import ./slow_model
import ./stock { example_stock }
import ./zone { Zone }

const gentle = Elbow { angle: 30.00, socket: 22, center_to_mouth: 28 }

fn cuts(room: Length, choice: Choice) -> (Int, Int, Int)? {
  job = Job { offset: Offset { sideways: 200, vertical: 150 }, room, end_socket: 22 }
  found = try planned_route(job, example_stock, choice)
  (found.first.cut, found.middle.cut, found.last.cut)
}

// At 30° the advance is 433, the travel is 500 and each allowance is 6. At 45° they're 250, 354
// and 8.
test cuts {
  700, Choice {}                                => (217, 338, 217)
  700, Choice { elbow: gentle }                 => (127, 488, 128)
  700, Choice { elbow: gentle, first_cut: 200 } => (200, 488, 55)
  700, Choice { elbow: gentle, first_cut: 390 } => (211, 488, 44)
  700, Choice { elbow: gentle, first_cut: -5 }  => (44, 488, 211)
  532, Choice { elbow: gentle, first_cut: 200 } => (200, 338, 66)
  121, Choice { elbow: gentle, first_cut: 200 } => none
}

expect planned_route(none, example_stock, Choice {}) is none

fn example_with(obstacles: [Obstacle]) -> Job {
  Job {
    offset: Offset { sideways: 200, vertical: 150, is_left: true },
    room: 700,
    end_socket: 22,
    zones: obstacles.map(obstacle => Zone { obstacle, clearance: 10, diameter: 32 }),
  }
}

fn cuts_around(obstacles: List<Obstacle>, first_cut: Int?) -> (Int, Int, Int)? {
  found = try planned_route(example_with(obstacles), example_stock, Choice { first_cut })
  (found.first.cut, found.middle.cut, found.last.cut)
}

test cuts_around {
  [step], none       => (156, 338, 278)
  [step], 100        => (100, 338, 334)
  [step], 9000       => (156, 338, 278)
  [beam], none       => (228, 338, 206)
  [step, beam], none => (333, 216, 333)
  [step, beam], 0    => (259, 216, 407)
  [step, beam], 9000 => (357, 216, 309)
  [riser], none      => (113, 338, 321)
  [duct], none       => (217, 338, 217)
}

// The straight cuts, and which of them is marked.
fn with_offcut(
  obstacles: List<Obstacle>,
  first_cut: Int?,
  length: Str,
  piece: Straight,
) -> (Int, Int, Straight?)? {
  choice = Choice { first_cut, offcut: OffcutForm { length, piece } }
  found = try planned_route(example_with(obstacles), example_stock, choice)
  (found.first.cut, found.last.cut, found.offcut?.piece)
}

// The places are from 44 to 390, and the riser blocks those from 114 to 320.
test with_offcut {
  [], none, "300", :first      => (300, 134, some(:first))
  [], 100, " ٣٠٠ ", :last      => (134, 300, some(:last))
  [], 100, "", :last           => (100, 334, none)
  [], 100, "12.5", :first      => (100, 334, none)
  [], 100, "0", :first         => (100, 334, none)
  [], none, "391", :last       => (217, 217, none)
  [riser], none, "321", :first => (321, 113, some(:first))
  [riser], none, "320", :first => (113, 321, none)
  [riser], 390, "321", :last   => (113, 321, some(:last))
  [riser], 390, "320", :last   => (390, 44, none)
}

type Across = Int where -60 <= it <= 60
type Along = Int where 0 <= it <= 200
type Few = Int where 0 <= it <= 20
type Steep = Angle where it >= 20.00

// A box that's often in the way, since it starts near a point that's `share` twentieths of the way
// across the offset. Its faces are numbered from 0 to 5, and those in `blank` are left out.
data BoxInTheWay { near: Along, share: Few, shifts: [Few; 2], sizes: [Few; 3], blank: [Few; 2] }

fn BoxInTheWay.obstacle(self, name: Str, offset: Offset) -> Obstacle {
  left = offset.rightward() * @share / 20 + 5 - @shifts[0]
  bottom = offset.upward() * @share / 20 + 5 - @shifts[1]
  faces = List.filled_by(3, axis => {
    low = [@near, left, bottom][axis]
    Faces {
      low: if @blank.has(5 - axis) { none } else { low },
      high: if @blank.has(2 - axis) { none } else { low + @sizes[axis] },
    }
  })

  Obstacle { name, along: faces[0], rightward: faces[1], upward: faces[2] }
}

// This tries every place in turn.
test "an elbow is offered, placed or blocked just as the slow model says" (
  rightward: Across,
  upward: Across,
  bend: Steep,
  boxes: [BoxInTheWay; 3],
  clearance: Few,
  slid: Along?,
  leftover: Along,
  piece: Straight,
) {
  elbow = Elbow { angle: bend, socket: 3, center_to_mouth: 5 }
  offset = offset_to(rightward, upward)
  var zones = List<Zone>()
  for i, box in boxes {
    zones.push(Zone {
      obstacle: box.obstacle("{i}", offset),
      clearance: clearance / 4,
      diameter: 5,
    })
  }

  open_job = Job { offset, room: 200, end_socket: 2 }
  (job, choice) = (Job { ..open_job, zones }, Choice { first_cut: slid.map(it => it) })
  found = planned_route(job, Stock([elbow]), choice)
  today = planned_route(open_job, Stock([elbow]), choice) else {
    expect found is none and judge(job, elbow) == judge(open_job, elbow)
    return
  }

  all = List.filled_by(200 - today.advance - 13, i => 5 + i)
  hit = all.map(
    cut => zones.filter(
      zone => slow_model.hits(
        zone.obstacle,
        zone.clearance,
        5,
        cut + 2,
        today.advance,
        200,
        rightward,
        upward,
      )
    )
  )
  clear = all.filter(cut => hit[cut - 5].is_empty())
  expect found?.first.cut == clear.min_by(cut => ((cut - today.first.cut).abs(), cut))
  if found is some(route) {
    expect route.places.hit_at(route.aim) == hit[today.first.cut - 5]
    stretches = route.places.blocked()
    expect stretches.flat_map(it => List.filled_by(it.to - it.from + 1, i => it.from + i))
      == all.filter(cut => not clear.has(cut))
    for i in 1..stretches.size { expect stretches[i - 1].to + 1 < stretches[i].from }

    // An offcut is used if a clear place makes its piece that long, and otherwise changes nothing.
    typed = Choice { ..choice, offcut: OffcutForm { length: "{leftover}", piece } }
    reused = planned_route(job, Stock([elbow]), typed)
    place = clear.first_where(
      cut => leftover == if piece == :first { cut } else { 196 - today.advance - cut }
    )
    if place is none {
      expect reused == route
    } else {
      expect reused?.first.cut == place and reused?.offcut == Offcut { piece, length: leftover }
    }

    return
  }

  alone = zones.filter(zone => hit.all(there => there.has(zone)))
  blamed = if alone.is_empty() {
    zones.filter(zone => hit.any(there => there.has(zone)))
  } else {
    alone
  }

  expect judge(job, elbow) == :rejected([:blocked(blamed)])
}
