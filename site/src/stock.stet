// The elbows that the plumber has, and which of them the page plans with.
import json { Json }
import ./elbow { Elbow }
import ./route { Job, Route, judge, works }

// An elbow is known by its three measurements, so the stock has each kind only once.
pub data Stock { elbows: List<Elbow> }
pub Stock is Json

// These are typical of 32 mm plastic pipe.
pub const example_stock = Stock {
  elbows: [
    Elbow { angle: 11.25, socket: 22, center_to_mouth: 26 },
    Elbow { angle: 22.50, socket: 22, center_to_mouth: 27 },
    Elbow { angle: 30.00, socket: 22, center_to_mouth: 28 },
    Elbow { angle: 45.00, socket: 22, center_to_mouth: 30 },
    Elbow { angle: 90.00, socket: 22, center_to_mouth: 39 },
  ],
}

// Keeps the elbows in order of their angles.
pub fn Stock.add(edit self, elbow: Elbow) {
  claim every other: Elbow {
    @elbows.has(other) == (other == elbow or (old @elbows).has(other))
  }

  if @elbows.has(elbow) { return }
  @elbows.push(elbow)
  @elbows.sort_by(other => other.angle.units)
}

pub fn Stock.remove(edit self, elbow: Elbow) {
  claim every other: Elbow {
    @elbows.has(other) == (other != elbow and (old @elbows).has(other))
  }

  @elbows.retain(other => other != elbow)
}

// Plans with the elbow that's wanted, if it works. Otherwise it takes the one that's nearest to the
// trade's usual 45°, and the gentler of two that are equally near.
pub fn Stock.choose(self, job: Job, wanted: Elbow?) -> Route? {
  claim (result is none) == every elbow in @elbows { not works(job, elbow) }
  claim if result is some(found) { found.job == job and @elbows.has(found.elbow) }
  claim if wanted is some(elbow) and @elbows.has(elbow) and works(job, elbow) {
    result?.elbow == elbow
  }

  var best: Route? = none
  for elbow in @elbows {
    :offered(found) = judge(job, elbow) else continue
    if wanted == elbow { return found }
    if best is some(so_far) and distance_from_45(so_far.elbow) <= distance_from_45(elbow) {
      continue
    }

    best = found
  }

  best
}

fn distance_from_45(elbow: Elbow) -> Int { (elbow.angle.units - 4500).abs() }
