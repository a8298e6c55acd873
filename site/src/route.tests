import ./angle

const elbow_45 = Elbow { angle: 45.00, socket: 18, center_to_mouth: 27 }

fn job_of(sideways: Length, vertical: Length, room: Length) -> Job {
  Job { offset: Offset { sideways, vertical }, room, end_socket: 20 }
}

fn offered(job: Job) -> Route {
  :offered(route) = judge(job, elbow_45) else panic("the elbow was rejected")
  route
}

fn cuts(route: Route) -> List<Int> { [route.first.cut, route.middle.cut, route.last.cut] }

test "an odd millimeter goes to the last piece" {
  // The advance is 500 and the travel 707, and each allowance is 9.
  route = offered(job_of(300, 400, 1001))
  expect cuts(route) == [241, 689, 242]
  expect route.total_cut() == 1172
}

test "an elbow fits down to the last millimeter of room" {
  // It needs the advance, and 27 for an elbow and 20 for a coupling at each end.
  expect cuts(offered(job_of(300, 400, 594))) == [38, 689, 38]
  expect judge(job_of(300, 400, 593), elbow_45) == :rejected([:too_long(594)])
}

test "two elbows may touch, but not overlap" {
  // The travels are 53.7 and 52.3.
  expect offered(job_of(0, 38, 1000)).middle.cut == 36
  expect judge(job_of(0, 37, 1000), elbow_45) == :rejected([:too_tight(34, 36)])
}

test "an elbow that fails in both ways gets both reasons" {
  expect judge(job_of(3, 4, 0), elbow_45) == :rejected([:too_long(99), :too_tight(-11, 36)])
}

expect judge(job_of(0, 0, 1000), elbow_45) == :rejected([:in_line])

test "the offset slides along the run until a piece just fills its sockets" {
  route = offered(job_of(300, 400, 1000))
  expect cuts(route.with_first_cut(100)) == [100, 689, 382]
  expect cuts(route.with_first_cut(Int.min_value())) == [38, 689, 444]
  expect cuts(route.with_first_cut(Int.max_value())) == [444, 689, 38]
}

test "the bare pipe is needed on each straight piece, with or without couplings" {
  job = Job { ..job_of(300, 400, 608), bare_pipe: 7 }
  expect cuts(offered(job)) == [45, 689, 45]
  expect judge(Job { ..job, room: 607 }, elbow_45) == :rejected([:too_long(608)])
  expect cuts(offered(Job { ..job, room: 568, end_socket: 0 })) == [25, 689, 25]
  expect judge(Job { ..job, room: 567, end_socket: 0 }, elbow_45) == :rejected([:too_long(568)])
}

test "the bare pipe is needed once between the elbows" {
  // The travel is 70.7.
  job = Job { ..job_of(0, 50, 1000), bare_pipe: 17 }
  expect offered(job).middle.cut == 53
  expect judge(Job { ..job, bare_pipe: 18 }, elbow_45) == :rejected([:too_tight(53, 54)])
}

test "the offset can't be slid over the bare pipe" {
  route = offered(Job { ..job_of(300, 400, 1000), bare_pipe: 7 })
  expect cuts(route.with_first_cut(44)) == [45, 689, 437]
  expect cuts(route.with_first_cut(438)) == [437, 689, 45]
}

test "an offcut is used whole, as long as both straight pieces show their bare pipe" {
  route = offered(Job { ..job_of(300, 400, 1001), bare_pipe: 7 })
  for (length, other) in [(45, 438), (300, 183), (438, 45)] {
    exact = Length(length)
    expect route.with_offcut(Offcut { piece: :first, length: exact }).map(cuts)
      == [length, 689, other].list()
    expect route.with_offcut(Offcut { piece: :last, length: exact }).map(cuts)
      == [other, 689, length].list()
  }
}

test "an offcut that's a millimeter too short or too long isn't used, and has its reason" {
  route = offered(Job { ..job_of(300, 400, 1001), bare_pipe: 7 })
  straight = each(Straight.all)
  (short, long) = (Offcut { piece: straight, length: 44 }, Offcut { piece: straight, length: 439 })
  expect route.with_offcut(short) is none and route.misfit(short) == :too_short(45)
  expect route.with_offcut(long) is none and route.misfit(long) == :too_long(438)
}

test "only the offcut's piece is marked, and a slide takes the mark away" {
  offcut = Offcut { piece: :last, length: 241 }
  route = offered(job_of(300, 400, 1000)).with_offcut(offcut) else panic("the offcut wasn't used")
  expect cuts(route) == [241, 689, 241] and route.is_offcut(:last) and not route.is_offcut(:first)
  expect not route.with_first_cut(241).is_offcut(:last)
}

type Small = Int where 0 <= it <= 1000

// This follows the cut list as a plumber would, and doesn't use the triangles.
test "the pieces, once put together, arrive at B" (
  sideways: Small,
  vertical: Small,
  is_left: Bool,
  is_down: Bool,
  bend: angle.Angle,
  wanted: Small,
) {
  offset = Offset { sideways, vertical, is_left, is_down }
  elbow = Elbow { ..elbow_45, angle: bend }
  :offered(centered) = judge(Job { offset, room: 100_000, end_socket: 20 }, elbow) else return
  route = centered.with_first_cut(wanted)

  diagonal = F64(27 - 18 + route.middle.cut + 27 - 18)
  along = F64(route.first.cut + 9 + 9 + route.last.cut) + diagonal * angle.radians(bend).cos()
  across = diagonal * angle.radians(bend).sin()
  roll = offset.roll().to_radians() * if is_left { -1.0 } else { 1.0 }
  expect along.is_near(100_000.0, 1.0)
  expect (across * roll.sin()).is_near(F64(offset.rightward()), 0.501)
  expect (across * roll.cos()).is_near(F64(offset.upward()), 0.501)
}
