import test_tabs { BrowserTab, css, open_tab }
import ../helpers { add_elbow, choose, measure }

test "the table shows each cut and its allowances adding up" with test_tabs {
  tab = open_tab("/")
  measure(tab, 300, 400, 1201)
  choose(tab, "30")
  expect tab.texts(css(".sums th"))
    == ["Piece", "Start allowance", "Cut", "End allowance", "Center to center"]
  expect tab.texts(css(".sums td")) == [
    "1. A to the first elbow", "0", "+ 161", "+ 6", "= 167",
    "2. Between the elbows", "6", "+ 988", "+ 6", "= 1000",
    "3. Second elbow to B", "6", "+ 162", "+ 0", "= 168",
  ]
  expect tab.texts(css(".sums .hint")) == [
    "A pipe stops 6 mm short of an elbow’s center: that’s 28 from the center to the mouth, less 22 of socket.",
    "Along the run, 167 + 866 of advance + 168 make the 1201 mm of room.",
  ]
}

fn expect_every_cell_in_view(tab: BrowserTab) {
  panel = tab.bounding_box(css(".sums"))
  cells = tab.bounding_boxes(css(".sums td"))
  expect cells.size == 15
  for cell in cells {
    expect panel.x <= cell.x and cell.x + cell.width <= panel.x + panel.width
  }

  expect not tab.overflows_horizontally(css("html"))
}

test "the sums can be seen without scrolling sideways" with test_tabs {
  tab = open_tab("/")
  if each(false, true) { tab.click("العربية") }
  for width in [360, 900, 1100] {
    tab.resize(width, 800)
    expect tab.texts(css(".sums td:last-child")) == ["= 225", "= 354", "= 225"]
    expect_every_cell_in_view(tab)
  }
}

test "at any width from 360 px, every column shows lengths of four digits whole" with test_tabs {
  set_time_limit(120s)
  tab = open_tab("/")
  measure(tab, 6000, 7997, 9999)
  add_elbow(tab, "89", "20", "1020")
  expect tab.texts(css(".sums td"))[6..10] == ["1000", "+ 7999", "+ 1000", "= 9999"]
  if each(false, true) { tab.click("العربية") }

  // The page is rearranged just past 800 px, where the table is at its narrowest.
  var widths: List<Int> = [801, 1920]
  for width in 360..=1300 by 20 { widths.push(width) }
  for width in widths {
    tab.resize(width, 800)
    expect_every_cell_in_view(tab)
    expect not tab.overflows_horizontally(css(".sums, .sums :is(div, th, td)"))
  }
}
