// Makes what it can of a saved text. The examples are only for someone who has saved nothing, since
// anyone else would take their cuts for her own.
import json { Json }
import ./elbow { Elbow }
import ./entry { JobForm }
import ./obstacle { Obstacle, Obstacles }
import ./plan { Choice }
import ./stock { Stock, example_stock }

data StockEntries { elbows: List<json.RawJson> }
StockEntries is Json

data ObstacleEntries { obstacles: List<json.RawJson> }
ObstacleEntries is Json

pub fn recover_stock(saved: Text?) -> Stock {
  text = saved else return example_stock
  Stock(readable<Elbow>(json.try_decode<StockEntries>(text)?.elbows))
}

pub fn recover_obstacles(saved: Text?) -> Obstacles {
  text = saved else return Obstacles([])
  Obstacles(readable<Obstacle>(json.try_decode<ObstacleEntries>(text)?.obstacles))
}

// Each entry is read by itself, so that a damaged one doesn't take the others with it. `entries` is
// none if even the list can't be read.
fn readable<T: Json + Owned>(entries: List<json.RawJson>?) -> List<T> {
  (entries else []).filter_map(entry => json.try_decode<T>(entry.text()))
}

const first_names: List<Text> = [
  "sideways", "vertical", "is_left", "is_down", "room", "end_socket", "diameter",
]

// The names that each version of the page has saved in a job.
const names_by_version: List<List<Text>> = [
  first_names,
  first_names + ["bare_pipe"],
  first_names + ["bare_pipe", "clearance"],
]

// Decoding alone would skip a damaged name, and take the example's value for the one that's
// missing.
pub fn read_form(text: Str) -> JobForm? {
  members = try json.try_decode<Map<Text, json.RawJson>>(text)
  if not names_by_version.any(names => names.sorted() == members.keys().sorted()) { return none }
  json.try_decode<JobForm>(text)
}

pub fn recover_form(saved: Text?) -> JobForm {
  text = saved else return JobForm {}
  read_form(text) else JobForm {
    sideways: "",
    vertical: "",
    is_left: none,
    is_down: none,
    room: "",
    end_socket: "",
    bare_pipe: "",
    diameter: "",
    clearance: "",
  }
}

// Without her choice the cuts are still right, for the elbow that the page names.
pub fn recover_choice(saved: Text?) -> Choice {
  json.try_decode<Choice>(saved else return Choice {}) else Choice {}
}
