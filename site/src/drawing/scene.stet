// What a drawing has in it, in millimeters and in three dimensions.
import ./camera { Point }

pub type Material = existing | pipe | fitting

// A round tube that follows the points of its spine.
pub data Solid { material: Material, spine: List<Point>, radius: F64 }

pub data Scene { solids: List<Solid> = [], guides: List<List<Point>> = [] }
