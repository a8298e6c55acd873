// Decides whether a pair of elbows can make the offset, and what to cut if they can.
//
//                          ┌──── last ──── B
//                        middle
//     A ──── first ────┘
//     ├──────────────── room ──────────────┤
import ./elbow { Elbow }
import ./length { Length }
import ./offcut { Misfit, Offcut, Straight }
import ./offset { Offset }
import ./places { Places }
import ./zone { Line, Point, Zone }

// The new pipe starts at A and ends at B, which are `room` apart along the run. `end_socket` is how
// deep it goes into the coupling at each of them, and is 0 if there are none. `bare_pipe` is how
// much of each piece has to show between its fittings, for her tool to grip. `zones` has one for
// each obstacle, in the order that she added them.
pub data Job {
  offset: Offset,
  room: Length,
  end_socket: Length,
  bare_pipe: Length = 0,
  zones: List<Zone> = [],
}

// One length of pipe, with the allowance for the fitting at each of its ends.
pub data Piece { start_allowance: Int, cut: Int, end_allowance: Int, center_to_center: Int }

// `aim` is the first cut that it would have if nothing were in the way. `offcut` is the one that
// it uses, whose piece needs no cut.
pub type Route {
  pub readonly job: Job,
  pub readonly elbow: Elbow,
  pub readonly advance: Size,
  pub readonly first: Piece,
  pub readonly middle: Piece,
  pub readonly last: Piece,
  pub readonly places: Places,
  pub readonly aim: Length,
  pub readonly offcut: Offcut? = none,
}
  // Each cut length and its allowances add up to the center-to-center distance.
  claim adds_up(@first) and adds_up(@middle) and adds_up(@last)
  // There's an allowance wherever a piece meets an elbow, and none at A or B.
  claim @first.start_allowance == 0 and @last.end_allowance == 0
  claim every allowance in [
    @first.end_allowance,
    @middle.start_allowance,
    @middle.end_allowance,
    @last.start_allowance,
  ] {
    allowance == @elbow.center_to_mouth - @elbow.socket
  }
  // The route makes the offset, and takes up exactly the room that there is.
  claim @middle.center_to_center == @job.offset.travel(@elbow.angle)
  claim @advance == @job.offset.advance(@elbow.angle)
  claim @first.center_to_center + @advance + @last.center_to_center == @job.room
  // Each piece is long enough to fill the sockets at both of its ends, and still show the bare
  // pipe.
  claim @middle.cut >= 2 * @elbow.socket + @job.bare_pipe
  claim @first.cut >= @job.end_socket + @elbow.socket + @job.bare_pipe
  claim @last.cut >= @elbow.socket + @job.end_socket + @job.bare_pipe
  // It's at the clear place that's nearest to its aim.
  claim @places == places_for(@job, @elbow, @advance)
  claim @places.shortest <= @aim <= @places.longest
  claim @places.is_nearest_clear(@first.cut, @aim)
  claim if @job.zones.is_empty() { @first.cut == @aim }
  // A piece that's an offcut is exactly as long as that offcut, and so is never moved.
  claim if @offcut is some(used) {
    used.length == (if used.piece == :first { @first.cut } else { @last.cut })
      and @first.cut == @aim
  }

spec fn adds_up(piece: Piece) -> Bool {
  piece.start_allowance + piece.cut + piece.end_allowance == piece.center_to_center
}

// What must never happen on site, whatever the rules above say.
pub proof fn can_be_built(route: Route) {
  spec mouth = route.elbow.center_to_mouth

  // Nobody is told to cut a piece of no length.
  claim route.first.cut > 0 and route.middle.cut > 0 and route.last.cut > 0

  // The two elbows don't run into each other.
  claim route.middle.center_to_center >= 2 * mouth

  // Neither elbow runs into a coupling, or sticks out past A or B.
  claim route.first.center_to_center - mouth >= route.job.end_socket
  claim route.first.center_to_center + route.advance + mouth
    <= route.job.room - route.job.end_socket

  // Her tool fits between each fitting's mouth and the next.
  spec tool = route.job.bare_pipe
  claim route.first.center_to_center - mouth - route.job.end_socket >= tool
  claim route.middle.center_to_center - 2 * mouth >= tool
  claim route.job.room - route.job.end_socket
    >= route.first.center_to_center + route.advance + mouth + tool
}

// Whoever puts the three cuts together, from A, never comes too near to an obstacle.
pub proof fn hits_nothing(route: Route) {
  spec offset = route.job.offset
  spec allowance = route.elbow.center_to_mouth - route.elbow.socket
  spec a = Point { along: 0, rightward: 0, upward: 0 }
  spec one = Point { ..a, along: route.first.cut + allowance }
  spec other = Point {
    along: one.along + route.advance,
    rightward: if offset.is_left { -offset.sideways } else { offset.sideways },
    upward: if offset.is_down { -offset.vertical } else { offset.vertical },
  }

  spec b = Point { ..other, along: other.along + allowance + route.last.cut }
  claim every zone in route.job.zones {
    not zone.is_entered(a, one)
      and not zone.is_entered(one, other)
      and not zone.is_entered(other, b)
  }

  prove every zone in route.job.zones { not zone.is_hit(route.places.line, one.along) }
}

pub type Reason =
  | in_line
  | too_long(room_needed: Int)
  | too_tight(middle_cut: Int, needed: Int)
  | blocked(List<Zone>)

pub type Verdict = offered(Route) | rejected(List<Reason>)

pub fn Verdict.is_blocked(self) -> Bool {
  self is :rejected(reasons) and reasons.any(reason => reason is :blocked(_))
}

spec fn least_room(job: Job, elbow: Elbow) -> Int {
  job.offset.advance(elbow.angle) + 2 * (elbow.center_to_mouth + job.end_socket + job.bare_pipe)
}

spec fn pipe_between(job: Job, elbow: Elbow) -> Int {
  job.offset.travel(elbow.angle) - 2 * (elbow.center_to_mouth - elbow.socket)
}

spec fn is_in_line(job: Job) -> Bool { job.offset.sideways == 0 and job.offset.vertical == 0 }

// Says that the elbow would work if nothing were in the way.
spec fn fits(job: Job, elbow: Elbow) -> Bool {
  not is_in_line(job)
    and least_room(job, elbow) <= job.room
    and pipe_between(job, elbow) >= 2 * elbow.socket + job.bare_pipe
}

pub spec fn works(job: Job, elbow: Elbow) -> Bool {
  fits(job, elbow) and places_for(job, elbow, job.offset.advance(elbow.angle)).has_clear()
}

// The first cuts that fill the sockets of both straight pieces and show their bare pipe.
fn places_for(job: Job, elbow: Elbow, advance: Size) -> Places {
  spec spare = job.room - advance - 2 * (elbow.center_to_mouth + job.end_socket + job.bare_pipe)
  proved require spare >= 0
  claim result.shortest == elbow.socket + job.end_socket + job.bare_pipe
  claim result.longest == result.shortest + spare

  (offset, allowance) = (job.offset, elbow.allowance())
  shortest = elbow.socket + job.end_socket + job.bare_pipe
  Places {
    shortest,
    longest: job.room - advance - 2 * allowance - shortest,
    allowance,
    line: Line { room: job.room, advance, rightward: offset.rightward(), upward: offset.upward() },
    zones: job.zones,
  }
}

spec fn is_true(reason: Reason, job: Job, elbow: Elbow) -> Bool {
  match reason {
    :in_line => is_in_line(job)
    :too_long(needed) => needed == least_room(job, elbow) and needed > job.room
    :too_tight(cut, needed) =>
      cut == pipe_between(job, elbow) and cut < needed == 2 * elbow.socket + job.bare_pipe
    :blocked(zones) => fits(job, elbow)
      and not works(job, elbow)
      and zones == places_for(job, elbow, job.offset.advance(elbow.angle)).to_blame()
  }
}

// Says that it aims for the middle of the room, and gives an odd millimeter to the last piece.
pub spec fn Route.aims_for_middle(self) -> Bool { 0 <= @first.cut + @last.cut - 2 * @aim <= 1 }

pub fn judge(job: Job, elbow: Elbow) -> Verdict {
  claim (result is :offered(_)) == works(job, elbow)
  claim match result {
    :offered(route) =>
      route.job == job and route.elbow == elbow and route.aims_for_middle() and route.offcut is none
    :rejected(reasons) => reasons.size > 0
  }

  // With no obstacles, an elbow only has to fit.
  claim if job.zones.is_empty() { (result is :offered(_)) == fits(job, elbow) }

  // Each reason that's true is given, once, and no other. Pipes that are in line need no other.
  claim if result is :rejected(reasons) {
    if is_in_line(job) {
      reasons == [:in_line]
    } else {
      reasons.all_distinct(reason => reason)
        and every reason: Reason { reasons.has(reason) == is_true(reason, job, elbow) }
    }
  }

  if job.offset.is_zero() { return :rejected([:in_line]) }

  allowance = elbow.allowance()
  advance = job.offset.advance(elbow.angle)
  middle = piece(job.offset.travel(elbow.angle), allowance, allowance)
  room_needed = room_for(job, elbow, advance)
  shortest_middle = 2 * elbow.socket + job.bare_pipe

  var reasons = List<Reason>()
  if room_needed > job.room { reasons.push(:too_long(room_needed)) }
  if middle.cut < shortest_middle { reasons.push(:too_tight(middle.cut, shortest_middle)) }
  if not reasons.is_empty() { return :rejected(reasons) }

  straight = job.room - advance
  places = places_for(job, elbow, advance)
  aim = straight / 2 - allowance
  cut = places.nearest_clear(aim) else return :rejected([:blocked(places.blockers())])
  first = piece(cut + allowance, 0, allowance)
  last = piece(straight - first.center_to_center, allowance, 0)
  :offered(Route { job, elbow, advance, first, middle, last, places, aim })
}

// Beyond each elbow's mouth, there has to be room for the bare pipe and a coupling's socket.
fn room_for(job: Job, elbow: Elbow, advance: Size) -> Int {
  advance + 2 * (elbow.center_to_mouth + job.end_socket + job.bare_pipe)
}

fn piece(center_to_center: Int, start_allowance: Int, end_allowance: Int) -> Piece {
  cut = center_to_center - start_allowance - end_allowance
  Piece { start_allowance, cut, end_allowance, center_to_center }
}

// The two straight pieces can trade length, which slides the offset along the run. At its shortest,
// a piece shows just the bare pipe that she asked for.
pub fn Route.shortest_straight(self) -> Int {
  spec bare = @first.center_to_center - @elbow.center_to_mouth - @job.end_socket
  claim result == @first.cut - (bare - @job.bare_pipe)

  @places.shortest
}

// At its longest, it also has all of the room that's to spare.
pub fn Route.longest_straight(self) -> Int {
  spec spare = @job.room - least_room(@job, @elbow)
  claim result == @elbow.socket + @job.end_socket + @job.bare_pipe + spare

  @places.longest
}

// Returns the route that aims as near to `wanted` as the sockets and the bare pipe allow.
pub fn Route.with_first_cut(self, wanted: Int) -> Route {
  claim result.job == @job and result.elbow == @elbow and result.offcut is none
  claim result.aim == wanted.clamp(@shortest_straight(), @longest_straight())

  aim = wanted.clamp(@shortest_straight(), @longest_straight())
  cut = @places.nearest_clear(aim) else panic("a route has no clear place")
  shift = cut - @first.cut
  first = piece(@first.center_to_center + shift, 0, @elbow.allowance())
  last = piece(@last.center_to_center - shift, @elbow.allowance(), 0)
  Route { ..self, first, last, aim, offcut: none }
}

// The first cut that would make the offcut's piece just as long as it.
fn Route.place_for(self, offcut: Offcut) -> Int {
  match offcut.piece {
    :first => offcut.length
    :last => @first.cut + @last.cut - offcut.length
  }
}

// Says that some clear place leaves that piece just as long as the offcut.
pub spec fn Route.can_use(self, offcut: Offcut) -> Bool {
  both = @job.room - @advance - 2 * (@elbow.center_to_mouth - @elbow.socket)
  @places.is_clear(if offcut.piece == :first { offcut.length } else { both - offcut.length })
}

// The two straight pieces have the same limits, so these hold for either.
pub fn Route.misfit(self, offcut: Offcut) -> Misfit? {
  spec shortest = @elbow.socket + @job.end_socket + @job.bare_pipe
  spec longest = shortest + @job.room - least_room(@job, @elbow)
  claim (result is none) == @can_use(offcut)
  claim if result is some(misfit) {
    match misfit {
      :too_short(least) => offcut.length < least == shortest
      :too_long(most) => offcut.length > most == longest
      :hits(zones) => shortest <= offcut.length <= longest
        and zones.size > 0
        and zones == @job.zones.filter(zone => @places.hits(zone, @place_for(offcut)))
    }
  }

  if offcut.length < @shortest_straight() { return :too_short(@shortest_straight()) }
  if offcut.length > @longest_straight() { return :too_long(@longest_straight()) }
  zones = @places.hit_at(@place_for(offcut))
  if zones.is_empty() { none } else { :hits(zones) }
}

// An offcut can't be nudged as a slide can, so it's used whole or not at all.
pub fn Route.with_offcut(self, offcut: Offcut) -> Route? {
  claim (result is not none) == @can_use(offcut)
  claim if result is some(found) {
    found.job == @job and found.elbow == @elbow and found.offcut == offcut
  }

  if @misfit(offcut) is not none { return none }
  Route { ..@with_first_cut(@place_for(offcut)), offcut }
}

pub fn Route.is_offcut(self, straight: Straight) -> Bool { @offcut?.piece == straight }

// The least room in which these elbows would still fit.
pub fn Route.room_needed(self) -> Int {
  claim result == least_room(@job, @elbow)

  room_for(@job, @elbow, @advance)
}

pub fn Route.total_cut(self) -> Int {
  // It's the whole center line from A to B, less an allowance at each of the elbows' four sockets.
  spec center_line = @job.room - @advance + @middle.center_to_center
  claim result == center_line - 4 * (@elbow.center_to_mouth - @elbow.socket)

  @first.cut + @middle.cut + @last.cut
}
