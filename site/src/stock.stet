// The elbows that the plumber has, and which of them the page plans with.
import json { Json }
import ./elbow { Elbow }
import ./route { Job, Route, judge, works }

pub type Stock { pub readonly elbows: List<Elbow> }
  // The elbows are in order, with each kind once. A kind is known by its three measurements.
  claim every later in 0..@elbows.size {
    every earlier in 0..later { comes_before(@elbows[earlier], @elbows[later]) }
  }

spec fn comes_before(one: Elbow, other: Elbow) -> Bool {
  if one.angle != other.angle { return one.angle < other.angle }
  if one.socket != other.socket { return one.socket < other.socket }
  one.center_to_mouth < other.center_to_mouth
}

// What's saved may be in any order. It's put right as it's read, since refusing it would lose all
// of her elbows.
pub data SavedStock { elbows: List<Elbow> }
pub SavedStock is Json

pub Stock is StandIn {
  fn stand_in(self) -> SavedStock { SavedStock { elbows: @elbows } }
  fn from_stand_in(take saved: SavedStock) -> Stock? { Stock(saved.elbows) }
}

pub fn Stock.new(elbows: [Elbow]) -> Stock {
  claim every elbow: Elbow { result.elbows.has(elbow) == elbows.has(elbow) }

  var stock = Stock { elbows: [] }
  for elbow in elbows { stock.add(elbow) }
  stock
}

// These are typical of 32 mm plastic pipe.
pub const example_stock = Stock([
  Elbow { angle: 11.25, socket: 22, center_to_mouth: 26 },
  Elbow { angle: 22.50, socket: 22, center_to_mouth: 27 },
  Elbow { angle: 30.00, socket: 22, center_to_mouth: 28 },
  Elbow { angle: 45.00, socket: 22, center_to_mouth: 30 },
  Elbow { angle: 90.00, socket: 22, center_to_mouth: 39 },
])

pub fn Stock.add(edit self, elbow: Elbow) {
  claim every other: Elbow {
    @elbows.has(other) == (other == elbow or (old @elbows).has(other))
  }

  if @elbows.has(elbow) { return }
  @elbows.push(elbow)
  @elbows.sort_by(other => (other.angle.units, other.socket, other.center_to_mouth))
}

// Returns false if she doesn't have it.
pub fn Stock.remove(edit self, elbow: Elbow) -> ignorable Bool {
  claim result == (old @elbows).has(elbow)
  claim every other: Elbow {
    @elbows.has(other) == (other != elbow and (old @elbows).has(other))
  }

  if not @elbows.has(elbow) { return false }
  @elbows.retain(other => other != elbow)
  true
}

// Says which elbow to plan with. It's the one that's wanted, if she has it and it works. Otherwise
// it's the one that's preferred to all the others that work.
pub spec fn Stock.should_use(self, elbow: Elbow, job: Job, wanted: Elbow?) -> Bool {
  if wanted is some(chosen) and @elbows.has(chosen) and works(job, chosen) {
    return elbow == chosen
  }

  @elbows.has(elbow) and works(job, elbow) and every other in @elbows {
    if other != elbow and works(job, other) { is_preferred(elbow, other) }
  }
}

// The nearer to the trade's usual 45° is preferred, and the gentler of two that are equally near.
spec fn is_preferred(one: Elbow, other: Elbow) -> Bool {
  (near, far) = ((one.angle.units - 4500).abs(), (other.angle.units - 4500).abs())
  near < far or (near == far and comes_before(one, other))
}

// The route aims for the middle of the room.
pub fn Stock.choose(self, job: Job, wanted: Elbow?) -> Route? {
  claim (result is none) == every elbow in @elbows { not works(job, elbow) }
  claim if result is some(found) {
    found.job == job and @should_use(found.elbow, job, wanted) and found.aims_for_middle()
  }

  claim result?.offcut is none

  var best: Route? = none
  for at, elbow in @elbows {
    invariant if best is some(found) {
      found.job == job
        and found.aims_for_middle()
        and found.offcut is none
        and works(job, found.elbow)
        and @elbows[..at].has(found.elbow)
    }

    invariant every i in 0..at {
      if works(job, @elbows[i]) {
        wanted != @elbows[i]
          and best is some(found)
          and (found.elbow == @elbows[i] or is_preferred(found.elbow, @elbows[i]))
      }
    }

    :offered(found) = judge(job, elbow) else continue
    if wanted == elbow { return found }
    if best is some(so_far) and distance_from_45(so_far.elbow) <= distance_from_45(elbow) {
      continue
    }

    best = found
  }

  best
}

fn distance_from_45(elbow: Elbow) -> Int { (elbow.angle.units - 4500).abs() }
