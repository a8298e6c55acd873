import test_tabs { css, open_tab }
import ../helpers { choose, chosen, cuts, measure }

with test_tabs

const verdict_on_45 = ".elbows li:nth-child(4) .verdict"

test "each elbow is offered, or says why it isn't" {
  tab = open_tab("/")
  expect tab.texts(css(".verdict")) == [
    "Too long: needs 1353 mm of room, 653 more than you have.",
    "Too long: needs 702 mm of room, 2 more than you have.",
    "Fits: needs 533 of the 700 mm.",
    "Fits: needs 354 of the 700 mm.",
    "Fits: needs 122 of the 700 mm.",
  ]
  expect tab.texts(css(".chosen small")) == ["Socket 22 · center to mouth 30"]
  expect tab.texts(css(".choice:disabled strong")) == ["11.25° elbow", "22.5° elbow"]
  expect chosen(tab) == ["45° elbow"]
}

test "a small offset is too tight for the sharp elbows" {
  tab = open_tab("/")
  measure(tab, 18, 24, 700)
  expect tab.texts(css(".rejected .verdict")) == [
    "Too tight: the middle piece would be 26 mm, and its two sockets need 44.",
    "Too tight: there would be no pipe between the elbows, and their two sockets need 44 mm.",
  ]
  expect chosen(tab) == ["30° elbow"]
}

test "an elbow can be both too long and too tight" {
  tab = open_tab("/")
  measure(tab, 18, 24, 130)
  expect tab.texts(css(verdict_on_45)) == [
    "Too long: needs 134 mm of room, 4 more than you have.",
    "Too tight: the middle piece would be 26 mm, and its two sockets need 44.",
  ]
}

test "the room that an elbow needs counts the bare pipe" {
  tab = open_tab("/")
  tab.type("Bare pipe", "10")
  expect tab.texts(css(verdict_on_45)) == ["Fits: needs 374 of the 700 mm."]
  expect cuts(tab) == ["217", "338", "217"]
  tab.type("Room along the run", "374")
  expect cuts(tab) == ["54", "338", "54"]
  tab.type("Room along the run", "373")
  expect tab.texts(css(verdict_on_45)) == ["Too long: needs 374 mm of room, 1 more than you have."]
  expect chosen(tab) == ["90° elbow"] and cuts(tab) == ["169", "216", "170"]
}

test "an elbow is too tight if the bare pipe wouldn't show between the two" {
  tab = open_tab("/")
  measure(tab, 0, 50, 700)
  tab.type("Bare pipe", "11")
  expect cuts(tab) == ["317", "55", "317"]
  tab.type("Bare pipe", "12")
  expect tab.texts(css(verdict_on_45)) == [
    "Too tight: the middle piece would be 55 mm, and its two sockets and the bare pipe need 56.",
  ]
  expect chosen(tab) == ["30° elbow"] and cuts(tab) == ["300", "88", "301"]
  tab.type("Vertical offset", "10")
  expect tab.texts(css(verdict_on_45)) == [
    "Too tight: there would be no pipe between the elbows, and their two sockets and the bare pipe need 56 mm.",
  ]
}

test "a choice gives way while it doesn't fit, and comes back when it does" {
  tab = open_tab("/")
  choose(tab, "30")
  tab.type("Room along the run", "532")
  expect chosen(tab) == ["45° elbow"]
  tab.type("Room along the run", "533")
  expect chosen(tab) == ["30° elbow"]
  tab.reload()
  expect chosen(tab) == ["30° elbow"]
}

test "no elbow is offered for pipes that are in line, or for half a form" {
  tab = open_tab("/")
  measure(tab, 0, 0, 700)
  expect tab.texts(css(".verdict")) == List.filled(5, "Not needed: the pipes are already in line.")
  tab.type("Sideways offset", "")
  expect tab.count(css(".verdict")) == 0 and tab.count(css(".choice:disabled")) == 5
}
