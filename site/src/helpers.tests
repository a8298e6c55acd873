import test_tabs { BrowserTab, css }

pub fn measure(tab: BrowserTab, sideways: Int, vertical: Int, room: Int) {
  tab.type("Sideways offset", "{sideways}")
  tab.type("Vertical offset", "{vertical}")
  tab.type("Room along the run", "{room}")
}

pub fn choose(tab: BrowserTab, angle: Str) {
  tab.click(css(".choice strong", text: "{angle}° elbow"))
}

pub fn chosen(tab: BrowserTab) -> List<Text> { tab.texts(css(".choice[aria-pressed=true] strong")) }

pub fn cuts(tab: BrowserTab) -> List<Text> { tab.texts(css(".cut-list .length b")) }
