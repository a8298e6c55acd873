import test_tabs { BrowserTab, css }

pub fn measure(tab: BrowserTab, sideways: Int, vertical: Int, room: Int) {
  tab.type("Sideways offset", "{sideways}")
  tab.type("Vertical offset", "{vertical}")
  tab.type("Room along the run", "{room}")
}

pub fn choose(tab: BrowserTab, angle: Str) {
  tab.click(css(".choice strong", text: "{angle}° elbow"))
}

pub fn chosen(tab: BrowserTab) -> List<Text> { tab.texts(css(".choice[aria-pressed=true] strong")) }

pub fn cuts(tab: BrowserTab) -> List<Text> { tab.texts(css(".cut-list .length b")) }

// Reads back the corners of a polyline or a polygon.
pub fn points_of(tab: BrowserTab, selector: Str) -> List<(F64, F64)> {
  points = tab.attribute(css(selector), "points") else panic("the shape has no points")
  points.split(' ').list().map(pair => {
    numbers = pair.split(',').list().filter_map(number => number.to_float())
    (numbers[0], numbers[1])
  })
}
