// Joins the job, the stock and the plumber's choices into the one route that the page shows.
import json { Json }
import ./angle
import ./elbow { Elbow }
import ./route { Job, Route, works }
import ./stock { Stock }

// With no `first_cut`, the offset aims for the middle of the room.
pub data Choice { elbow: Elbow? = none, first_cut: Int? = none }
pub Choice is Json

// `measured` is none while a measurement can't be read.
pub fn planned_route(measured: Job?, stock: Stock, choice: Choice) -> Route? {
  // There's a route whenever one of her elbows works, wherever the offset was slid to.
  claim (result is not none)
    == (measured is some(job) and any elbow in stock.elbows { works(job, elbow) })

  // It's for the job that she measured, and has the elbow that it should.
  claim if result is some(found) {
    measured == found.job and stock.should_use(found.elbow, found.job, choice.elbow)
  }

  // It aims as near to where she slid it as the sockets and the bare pipe allow, or else for the
  // middle.
  claim if result is some(found) {
    match choice.first_cut {
      some(cut) => found.aim == cut.clamp(found.shortest_straight(), found.longest_straight())
      none => found.aims_for_middle()
    }
  }

  // With no obstacles, that's just where it is.
  claim if result is some(found) and found.job.zones.is_empty() {
    match choice.first_cut {
      some(cut) => found.first.cut == cut.clamp(found.shortest_straight(), found.longest_straight())
      none => 0 <= found.last.cut - found.first.cut <= 1
    }
  }

  // No length overflows. The sines and cosines are tested instead, for every angle.
  claim never panics except [angle.sine, angle.cosine, angle.in_trillionths]

  centered = try stock.choose(try measured, choice.elbow)
  if choice.first_cut is some(cut) { centered.with_first_cut(cut) } else { centered }
}
