// A length of pipe that she already has, to use whole as one of the straight pieces.
import json { Json }
import ./length { Length }
import ./zone { Zone }

pub type Straight = first | last
pub Straight is Json

pub data Offcut { piece: Straight, length: Length }

// Why a route can't use an offcut.
pub type Misfit = too_short(least: Int) | too_long(most: Int) | hits(List<Zone>)
