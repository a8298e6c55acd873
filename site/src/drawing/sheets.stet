// Chooses what goes in each of the page's drawings.
import ./model { Model }
import ./scene { Scene }

pub fn corner_scene(model: Model) -> Scene { Scene { solids: model.solids(), guides: model.box() } }
pub fn top_scene(model: Model) -> Scene { Scene { solids: model.solids() } }
pub fn side_scene(model: Model) -> Scene { Scene { solids: model.solids() } }
