// What's saved comes back as she left it, or else the page says that it hasn't.
import json
import test_tabs { BrowserTab, css, open_blank_tab }

with test_tabs

fn open_with(key: Str, saved: Str) -> BrowserTab {
  tab = open_blank_tab()
  tab.store(:local, key, saved)
  tab.visit("/")
  tab
}

table Damage    | entry: Str {
  flat          | `{"angle":0,"socket":20,"center_to_mouth":33}`
  too_sharp     | `{"angle":135,"socket":20,"center_to_mouth":33}`
  no_socket     | `{"angle":60,"socket":0,"center_to_mouth":33}`
  mouth_inside  | `{"angle":60,"socket":20,"center_to_mouth":19}`
  field_missing | `{"angle":60,"socket":20}`
  no_record     | `null`
}

type Entry = whole(Elbow) | damaged(Damage)

test "she gets just the elbows that were saved whole, and is told if any wasn't" (
  entries: [Entry; 3],
) {
  set_time_limit(120s)
  var texts = List<Text>(), expected = Set<Text>()
  for entry in entries {
    match entry {
      :whole(elbow) => {
        texts.push(json.encode(elbow))
        sizes = "Socket {elbow.socket} · center to mouth {elbow.center_to_mouth}"
        expected.add("{angle_text(elbow.angle)}° elbow {sizes}")
      }
      :damaged(damage) => texts.push(damage.entry)
    }
  }

  tab = open_with("pipe-corner.stock", `{"elbows":[` + texts.join(",") + "]}")
  listed = tab.texts(css(".choice :is(strong, small)")).chunks(2).map(pair => pair.join(" "))
  expect listed.size == expected.size and listed.all(row => expected.has(row))
  expect tab.is_visible(css(".elbows .alert")) == entries.any(entry => entry is :damaged(_))
}

test "an example never passes for something that she saved" {
  saved = each("", "null", "[]", `{"elbows":[{"angle":45,"soc`, `{"elbows":7,"room":7}`)
  (key, panel) = each(("pipe-corner.stock", ".elbows"), ("pipe-corner.job", ".measurements"))
  tab = open_with(key, saved)
  expect tab.count(css(".alert")) == 1 and tab.is_visible(css("{panel} .alert"))
  expect tab.count(css(".cut-list")) == 0
}
