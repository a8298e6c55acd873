// The things that are in the way. Each is a box that's square to the run.
import json { Json }
import unicode
import ./length { Position }

// Two opposite faces. Where one is none, the box has no end that way.
pub data Faces { low: Position? = none, high: Position? = none } where are_in_order(low, high)

pub fn are_in_order(low: Position?, high: Position?) -> Bool {
  not (low is some(least) and high is some(most) and most < least)
}

pub fn Faces.are_blank(self) -> Bool { @low is none and @high is none }

// `along` is measured from A toward B, `rightward` and `upward` from A's center line.
pub data Obstacle { name: Text, along: Faces, rightward: Faces, upward: Faces }
  where is_name(name)
    and not (along.are_blank() and rightward.are_blank() and upward.are_blank())
    and (along.low else 0) >= 0
    and (along.high else 0) >= 0

pub Obstacle is Json

pub fn is_name(text: Str) -> Bool { not unicode.trim(text).is_empty() }

// They're in the order that she added them.
pub type Obstacles { pub readonly all: List<Obstacle> }
  claim every later in 0..@all.size {
    every earlier in 0..later { not is_same_name(@all[earlier].name, @all[later].name) }
  }

pub data SavedObstacles { obstacles: List<Obstacle> }
pub SavedObstacles is Json

// A save that repeats a name counts as damaged, so that she's told of the obstacle that's left out.
pub Obstacles is StandIn {
  fn stand_in(self) -> SavedObstacles { SavedObstacles { obstacles: @all } }
  fn from_stand_in(take saved: SavedObstacles) -> Obstacles? {
    kept = Obstacles(saved.obstacles)
    if kept.all.size == saved.obstacles.size { kept } else { none }
  }
}

// Of two with one name, this keeps the first.
pub fn Obstacles.new(obstacles: [Obstacle]) -> Obstacles {
  var kept = Obstacles { all: [] }
  for obstacle in obstacles { kept.put(obstacle, none) }
  kept
}

// "Step" and "step" would be the same thing to anyone who was told of them.
fn is_same_name(one: Str, other: Str) -> Bool { unicode.name_key(one) == unicode.name_key(other) }

// Says whether any obstacle has this name, apart from the one that's named `replaced`.
pub fn Obstacles.is_taken(self, name: Str, replaced: Text?) -> Bool {
  @all.any(other => replaced != other.name and is_same_name(other.name, name))
}

// Puts the obstacle in place of the one that's named `replaced`, or at the end if there's none.
// Returns false, and changes nothing, if its name is taken.
pub fn Obstacles.put(edit self, obstacle: Obstacle, replaced: Text?) -> ignorable Bool {
  claim result == not old @is_taken(obstacle.name, replaced)
  claim if result { @all.has(obstacle) } else { identical(self, old self) }

  // No other obstacle is lost, or changes its place in the list.
  claim (old @all).size <= @all.size <= (old @all).size + 1
  claim every at, other in old @all { replaced == other.name or @all[at] == other }

  if @is_taken(obstacle.name, replaced) { return false }
  match @all.find_where(other => replaced == other.name) {
    some(at) => @all[at] = obstacle
    none => @all.push(obstacle)
  }

  true
}

pub fn Obstacles.remove(edit self, name: Str) {
  claim @all == (old @all).filter(other => other.name != name)

  @all.retain(other => other.name != name)
}
