// Joins the job, the stock and the plumber's choices into the one route that the page shows.
import json { Json }
import ./angle
import ./elbow { Elbow }
import ./entry { OffcutForm, read_length }
import ./route { Job, Route, works }
import ./stock { Stock }

// With no `first_cut`, the offset aims for the middle of the room. An offcut that can be used
// overrules either. It's saved with the slide, so that one change can set that and empty it.
pub data Choice { elbow: Elbow? = none, first_cut: Int? = none, offcut: OffcutForm = OffcutForm {} }
pub Choice is Json

// `measured` is none while a measurement can't be read.
pub fn planned_route(measured: Job?, stock: Stock, choice: Choice) -> Route? {
  // There's a route whenever one of her elbows works, wherever the offset was slid to and
  // whatever the offcut.
  claim (result is not none)
    == (measured is some(job) and any elbow in stock.elbows { works(job, elbow) })

  // It's for the job that she measured, and has the elbow that it should.
  claim if result is some(found) {
    measured == found.job and stock.should_use(found.elbow, found.job, choice.elbow)
  }

  // It uses her offcut just when that can be read, and there's a clear place for it.
  claim if result is some(found) {
    match choice.offcut.offcut() {
      some(offcut) if found.can_use(offcut) => found.offcut == offcut
      else => found.offcut is none
    }
  }

  // Otherwise it aims as near to where she slid it as the sockets and the bare pipe allow, or else
  // for the middle.
  claim if result is some(found) and found.offcut is none {
    match choice.first_cut {
      some(cut) => found.aim == cut.clamp(found.shortest_straight(), found.longest_straight())
      none => found.aims_for_middle()
    }
  }

  // With no obstacles, that's just where it is.
  claim if result is some(found) and found.offcut is none and found.job.zones.is_empty() {
    match choice.first_cut {
      some(cut) => found.first.cut == cut.clamp(found.shortest_straight(), found.longest_straight())
      none => 0 <= found.last.cut - found.first.cut <= 1
    }
  }

  // No length overflows. The sines and cosines are tested instead, for every angle.
  claim never panics except [angle.sine, angle.cosine, angle.in_trillionths]

  centered = try stock.choose(try measured, choice.elbow)
  if choice.offcut.offcut() is some(offcut) and centered.with_offcut(offcut) is some(found) {
    return found
  }

  if choice.first_cut is some(cut) { centered.with_first_cut(cut) } else { centered }
}

// She won't measure or cut a piece that's marked, so it has to be the one that she typed.
pub proof fn marks_only_what_was_typed(job: Job, stock: Stock, choice: Choice) {
  spec typed = read_length(choice.offcut.length)
  claim if planned_route(job, stock, choice) is some(found) {
    (if found.is_offcut(:first) { choice.offcut.piece == :first and typed == found.first.cut })
      and (if found.is_offcut(:last) { choice.offcut.piece == :last and typed == found.last.cut })
  }
}

// An offcut never costs her the route, or changes its elbow or its middle piece. If it isn't used,
// it changes no cut at all.
pub proof fn offcut_changes_nothing_else(job: Job, stock: Stock, choice: Choice) {
  spec emptied = Choice { ..choice, offcut: OffcutForm { ..choice.offcut, length: "" } }
  claim if planned_route(job, stock, choice) returns typed {
    if planned_route(job, stock, emptied) returns blank {
      match (typed, blank) {
        (some(found), some(usual)) => usual.offcut is none
          and found.elbow == usual.elbow
          and found.middle == usual.middle
          and if found.offcut is none { found.first == usual.first and found.last == usual.last }
        (none, none) => true
        else => false
      }
    }
  }

  prove read_length("") is none
  prove emptied.offcut.offcut() is none
}
