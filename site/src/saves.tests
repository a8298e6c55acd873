// What's saved comes back as she left it, or else the page says that it hasn't.
import test_tabs { BrowserTab, TabStorageArea, css, open_blank_tab, open_tab }
import ./helpers {
  Damage, add_elbow, add_obstacle, choose, chosen, cuts, duct, listed_obstacles, marked, measure,
  problems, saved_step, slider,
}

with test_tabs

fn open_with_save(key: Str, saved: Str) -> BrowserTab {
  tab = open_tab("/")
  tab.store(:unsent, key, saved)
  tab.reload()
  tab
}

// Early versions saved in `:local`.
fn open_with_early_save(key: Str, saved: Str) -> BrowserTab {
  tab = open_blank_tab()
  tab.store(:local, key, saved)
  tab.visit("/")
  tab
}

test "the measurements are still there after a reload" {
  tab = open_tab("/")
  tab.type("Clearance", "25")
  tab.type("Sideways offset", "310")
  tab.click("Right")
  tab.click("Down")
  tab.reload()
  expect tab.value("Sideways offset") == "310" and tab.value("Clearance") == "25"
  expect tab.texts(css(".segmented [aria-pressed=true]")) == ["Right", "Down", "First piece"]
}

test "the page still takes measurements when the browser can't save them" {
  tab = open_tab("/")
  tab.set_storage_full(true)
  tab.type("Sideways offset", "310")
  tab.type("Vertical offset", "20")
  expect tab.value("Sideways offset") == "310" and tab.value("Vertical offset") == "20"
}

test "she's told of any kind of damage to an elbow" {
  whole = `{"angle":45,"socket":25,"center_to_mouth":40}`
  tab = open_with_save(stock_key, `{"elbows":[` + "{each(Damage.all).entry},{whole}]}")
  expect tab.texts(css(".choice small")) == ["Socket 25 · center to mouth 40"]
  expect tab.is_visible(css(".elbows .alert"))
}

test "a saved elbow that's impossible is never planned with" {
  tab = open_tab("/")
  saved = `{"elbows":[{"angle":"45.00","socket":22,"center_to_mouth":MOUTH}]}`
  tab.store(:unsent, stock_key, saved.replace("MOUTH", "40"))
  tab.reload()
  expect cuts(tab) == ["207", "318", "207"]
  tab.store(:unsent, stock_key, saved.replace("MOUTH", "10"))
  tab.reload()
  expect tab.count(css(".choice")) == 0 and cuts(tab).is_empty()
}

test "one impossible elbow in a saved stock doesn't cost her the others" {
  tab = open_tab("/")
  good = `{"angle":45.00,"socket":25,"center_to_mouth":40}`
  impossible = `{"angle":60.00,"socket":25,"center_to_mouth":10}`
  tab.store(:unsent, stock_key, "\{\"elbows\":[{good},{impossible}]}")
  tab.reload()
  expect tab.texts(css(".choice small")) == ["Socket 25 · center to mouth 40"]
  expect cuts(tab) == ["210", "324", "210"]
  expect tab.texts(css(".alert"))
    == ["Some of your saved elbows couldn’t be read. Add any that are missing."]
}

test "a stock that was saved out of order, or with an elbow twice, is put right and not lost" {
  tab = open_tab("/")
  entries = [60, 30, 60].map(
    angle => `{"angle":ANGLE,"socket":20,"center_to_mouth":33}`.replace("ANGLE", "{angle}")
  )
  tab.store(:unsent, stock_key, `{"elbows":[ALL]}`.replace("ALL", entries.join(",")))
  tab.reload()
  expect tab.texts(css(".choice strong")) == ["30° elbow", "60° elbow"]
  expect chosen(tab) == ["30° elbow"]
}

test "an example never passes for something that she saved" {
  saved = each("", "null", "[]", `{}`, `{"elbows":[{"angle":45,"soc`, `{"elbows":7,"room":7}`)
  (key, panel) = each((stock_key, ".elbows"), (form_key, ".measurements"))
  tab = open_with_save(key, saved)
  expect tab.count(css(".alert")) == 1 and tab.is_visible(css("{panel} .alert"))
  expect tab.count(css(".cut-list")) == 0
}

const unread_job = "Your saved measurements couldn’t be read. Enter them again."
const first_job = `{"sideways":"200","vertical":"150","is_left":false,"is_down":true,"room":"900","end_socket":"22","diameter":"32"}`

fn expect_job_to_be_asked_for(tab: BrowserTab) {
  expect tab.texts(css(".alert")) == [unread_job] and cuts(tab).is_empty()
  expect sides(tab).is_empty()
  for label in tab.texts(css(".measurements label")) { expect tab.value(label) == "" }
}

test "a job with a damaged name, or with nothing in it, has to be entered again" {
  set_time_limit(120s)
  tab = open_tab("/")
  tab.type("Room along the run", "900")
  tab.type("Bare pipe", "40")
  saved = tab.stored(:unsent, form_key) else panic("the job wasn't saved")
  for damaged in [
    saved.replace("room", "rooM"),
    saved.replace("is_left", "is_lefT"),
    saved.replace("is_down", "is_dowN"),
    saved.replace("bare_pipe", "bare_pipE"),
    `{}`,
  ] {
    tab.store(:unsent, form_key, damaged)
    tab.reload()
    expect_job_to_be_asked_for(tab)
  }
}

test "the first version's job opens as it did, unless it's cut short" {
  tab = open_with_early_save(form_key, first_job)
  expect cuts(tab) == ["317", "338", "317"] and tab.texts(css(".turn")) == ["126.9° clockwise"]
  expect tab.value("Bare pipe") == "0" and tab.value("Clearance") == "10"
  expect tab.count(css(".alert, .problem")) == 0

  tab.store(:local, form_key, first_job[..60])
  tab.reload()
  expect_job_to_be_asked_for(tab)
}

test "a damaged save that comes while the example is showing takes it away" {
  tab = open_tab("/")
  tab.store(:unsent, stock_key, `{"elbows":[{"ang`)
  expect tab.count(css(".choice")) == 0 and tab.is_visible(css(".elbows .alert"))
  tab.store(:unsent, stock_key, none)
  tab.store(:unsent, form_key, `{"sideways":"2`)
  expect_job_to_be_asked_for(tab)
}

fn sides(tab: BrowserTab) -> List<Text> { tab.texts(css(".measurements [aria-pressed=true]")) }

fn enter_lengths(tab: BrowserTab, sideways: Int, vertical: Int) {
  measure(tab, sideways, vertical, 900)
  tab.type("Coupling socket", "22")
  tab.type("Bare pipe", "0")
  tab.type("Clearance", "10")
  tab.type("Pipe’s outside diameter", "32")
}

test "after a damaged job, there's no route until she has chosen both sides again" {
  tab = open_tab("/")
  expect sides(tab) == ["Left", "Up"] and problems(tab).is_empty()
  tab.click("Right")
  tab.click("Down")
  tab.store(:unsent, form_key, (tab.stored(:unsent, form_key) else panic("it wasn't saved"))[..60])
  tab.reload()
  enter_lengths(tab, 200, 150)
  for _ in 0..2 {
    expect cuts(tab).is_empty() and sides(tab).is_empty()
    expect problems(tab) == ["Choose one.", "Choose one."]
    tab.reload()
  }

  tab.click("Right")
  expect cuts(tab).is_empty() and sides(tab) == ["Right"] and problems(tab) == ["Choose one."]
  tab.click("Down")
  expect cuts(tab) == ["317", "338", "317"] and tab.texts(css(".turn")) == ["126.9° clockwise"]
  expect problems(tab).is_empty()
}

test "a side has to be chosen even for an offset of 0, and is asked for in Arabic too" {
  tab = open_with_save(form_key, `{}`)
  enter_lengths(tab, 0, 150)
  tab.click("Down")
  expect cuts(tab).is_empty() and problems(tab) == ["Choose one."]
  tab.click("العربية")
  expect cuts(tab).is_empty() and problems(tab) == ["اختاري أحدهما."]
  tab.click("يسار")
  expect cuts(tab) == ["367", "196", "367"]
}

test "a side that's saved as null is asked for, with no warning" {
  tab = open_with_save(
    form_key,
    `{"sideways":"200","vertical":"150","is_left":null,"is_down":true,"room":"900","end_socket":"22","bare_pipe":"0","diameter":"32","clearance":"10"}`,
  )

  expect tab.count(css(".alert")) == 0 and cuts(tab).is_empty() and sides(tab) == ["Down"]
  expect problems(tab) == ["Choose one."]
  expect problems(tab, inside: "[aria-label='Which side B is on'] +") == ["Choose one."]
  tab.click("Right")
  expect cuts(tab) == ["317", "338", "317"] and tab.texts(css(".turn")) == ["126.9° clockwise"]
}

test "after damage, the bare pipe has to be entered again like the other measurements" {
  tab = open_with_save(form_key, `{"bare_pipe":"10","room":7`)
  measure(tab, 200, 150, 700)
  tab.type("Coupling socket", "22")
  tab.click("Left")
  tab.click("Up")
  expect tab.value("Bare pipe") == "" and cuts(tab).is_empty() and tab.value("Clearance") == ""
  tab.type("Bare pipe", "10")
  expect cuts(tab) == ["217", "338", "217"]
}

test "a job that was saved before there was bare pipe has none, and no warning" {
  tab = open_tab("/")
  offset = `"sideways":"200","vertical":"150","is_left":true,"is_down":false`
  saved = "\{{offset}," + `"room":"354","end_socket":"22","diameter":"32"}`
  tab.store(each(TabStorageArea.unsent, TabStorageArea.local), form_key, saved)
  tab.reload()
  expect tab.value("Bare pipe") == "0" and cuts(tab) == ["44", "338", "44"]
  expect tab.value("Clearance") == "10" and listed_obstacles(tab).is_empty()
  expect tab.count(css(".alert, .problem")) == 0
}

test "the elbows that were recovered are saved with her next change, which ends the warning" {
  tab = open_with_save(stock_key, `{"elbows":[{"angle":45,"socket":25,"center_to_mouth":40},null]}`)
  add_elbow(tab, "60", "20", "33")
  tab.reload()
  expect tab.texts(css(".choice strong")) == ["45° elbow", "60° elbow"]
  expect tab.count(css(".alert")) == 0
}

const unread_elbows = "Some of your saved elbows couldn’t be read. Add any that are missing."
const first_stock = `{"elbows":[{"angle":45.00,"socket":22,"center_to_mouth":30},{"angle":90.00,"socket":22,"center_to_mouth":39}]}`

test "she's told of a damaged elbow in the first version's save" {
  tab = open_with_early_save(stock_key, first_stock)
  expect cuts(tab) == ["217", "338", "217"] and tab.count(css(".alert")) == 0

  tab.store(:local, stock_key, first_stock.replace("30", "3"))
  tab.reload()
  expect cuts(tab) == ["333", "216", "333"] and tab.texts(css(".alert")) == [unread_elbows]

  tab.store(:local, stock_key, first_stock[..70])
  tab.reload()
  expect tab.count(css(".choice")) == 0 and tab.texts(css(".alert")) == [unread_elbows]
}

test "today's stock counts in place of an early version's, whichever of them is damaged" {
  damaged = first_stock.replace("30", "3")
  sound = `{"elbows":[{"angle":30.00,"socket":22,"center_to_mouth":28}]}`
  tab = open_with_early_save(stock_key, damaged)
  tab.store(:unsent, stock_key, sound)
  tab.reload()
  expect tab.texts(css(".choice strong")) == ["30° elbow"] and cuts(tab) == ["127", "488", "128"]
  expect tab.count(css(".alert")) == 0

  tab.store(:local, stock_key, sound)
  tab.store(:unsent, stock_key, damaged)
  tab.reload()
  expect tab.texts(css(".choice strong")) == ["90° elbow"] and cuts(tab) == ["333", "216", "333"]
  expect tab.texts(css(".alert")) == [unread_elbows]
}

test "a save gives the same page, warnings and all, whichever version's area it's in" {
  set_time_limit(120s)
  (early, late) = (open_tab("/", browser: "early"), open_tab("/", browser: "late"))
  (key, sound) = each((stock_key, first_stock), (form_key, first_job))
  saves: List<Text> = [sound, sound[..70], sound.replace("socket", "sockeT"), "", `{}`]
  with_bad_elbow = Damage.all.map(damage => sound.replace("]", ",{damage.entry}]"))
  for saved in saves + with_bad_elbow.filter(text => text != sound) {
    early.store(:local, key, saved)
    late.store(:unsent, key, saved)
    for tab in [early, late] { tab.reload() }
    expect early.screen() == late.screen()
    expect early.count(css(".alert")) == if saved == sound { 0 } else { 1 }
  }
}

test "the warning of a lost elbow lasts until she next changes her elbows, in either area" {
  set_time_limit(120s)
  damaged = first_stock.replace("30", "3")
  tab = if each(false, true) {
    open_with_early_save(stock_key, damaged)
  } else {
    open_with_save(stock_key, damaged)
  }

  tab.type("Room along the run", "900")
  choose(tab, "90")
  for way_out in ["Cancel", "Save"] {
    tab.click("Edit the 90° elbow")
    tab.click(way_out)
  }

  tab.reload()
  expect tab.texts(css(".alert")) == [unread_elbows]

  tab.click("Edit the 90° elbow")
  tab.type("Socket depth", "20")
  tab.click(each("Save", "Remove"))
  for _ in 0..2 {
    expect tab.count(css(".alert")) == 0
    tab.reload()
  }
}

// A test can't kill its browser. Of the areas that last, only `:unsent` survives that.
test "all that she enters is saved where a killed browser won't lose it" {
  tab = open_tab("/")
  tab.click("Edit the 30° elbow")
  tab.type("Socket depth", "18")
  tab.click("Save")
  choose(tab, "30")
  measure(tab, 300, 400, 1201)
  expect tab.stored_keys(:local).is_empty()
  tab.reload()
  expect cuts(tab) == ["157", "980", "158"]
}

test "what an earlier version saved is carried on with" {
  tab = open_blank_tab()
  elbow = `{"angle":30.00,"socket":18,"center_to_mouth":28}`
  usual = `{"angle":45.00,"socket":22,"center_to_mouth":30}`
  offset = `"sideways":"300","vertical":"400","is_left":true,"is_down":false`
  sizes = `"room":"1201","end_socket":"22","diameter":"32"`
  tab.store(:local, "pipe-corner.job", "\{{offset},{sizes}}")
  tab.store(:local, "pipe-corner.stock", `{"elbows":[` + "{elbow},{usual}]}")
  tab.store(:local, "pipe-corner.choice", `{"first_cut":100,"elbow":` + "{elbow}}")
  tab.visit("/")
  expect cuts(tab) == ["100", "980", "215"]

  // A change to one part of each leaves the rest, and is what she finds next time.
  tab.type("Room along the run", "1301")
  tab.click("Center it")
  tab.click("Edit the 45° elbow")
  tab.click("Remove")
  tab.reload()
  expect cuts(tab) == ["207", "980", "208"] and tab.texts(css(".choice strong")) == ["30° elbow"]
}

test "a job that was saved before there were obstacles has none, and no warning" {
  offset = `"sideways":"300","vertical":"400","is_left":true,"is_down":false`
  sizes = `"room":"1201","end_socket":"22","bare_pipe":"5","diameter":""`
  tab = open_with_save(form_key, "\{{offset},{sizes}}")
  expect cuts(tab) == ["342", "691", "343"] and tab.value("Clearance") == "10"
  expect listed_obstacles(tab).is_empty() and tab.count(css(".alert")) == 0
}

test "a slide that was saved before there were offcuts has none, and no warning" {
  tab = open_with_save(choice_key, `{"first_cut":100}`)
  expect cuts(tab) == ["100", "338", "334"] and tab.value("Offcut") == ""
  expect marked(tab).is_empty() and tab.count(css(".alert, .problem")) == 0
}

test "a damaged choice is dropped without a word, with its offcut" {
  tab = open_tab("/")
  choose(tab, "90")
  tab.type("Offcut", "300")
  expect cuts(tab) == ["300", "216", "366"]
  saved = tab.stored(:unsent, choice_key) else panic("the choice wasn't saved")
  tab.store(:unsent, choice_key, saved[..saved.size / 2])
  tab.reload()
  expect cuts(tab) == ["217", "338", "217"] and chosen(tab) == ["45° elbow"]
  expect tab.value("Offcut") == "" and marked(tab).is_empty()
  expect tab.count(css(".alert, .problem")) == 0
}

test "a damaged choice that comes while the page is open doesn't change the cuts" {
  tab = if each(false, true) {
    open_with_early_save(choice_key, `{"first_cut":100}`)
  } else {
    open_with_save(choice_key, `{"first_cut":100}`)
  }

  tab.store(:unsent, choice_key, `{"first_cut":1`)
  expect cuts(tab) == ["100", "338", "334"] and tab.count(css(".alert")) == 0
}

test "two tabs share the offcut, and a slide in either empties it in both" {
  (one, other) = (open_tab("/"), open_tab("/"))
  one.type("Offcut", "300")
  other.click("Last piece")
  for tab in [one, other] {
    expect cuts(tab) == ["134", "338", "300"] and marked(tab) == ["3"]
  }

  other.type(slider, "100")
  expect cuts(one) == ["100", "338", "334"] and one.value("Offcut") == "" and marked(one).is_empty()
}

const broken_beam = `{"name":"Beam","along":{"low":250,"high":50},"rightward":{},"upward":{}}`
const lost = "Some of your saved obstacles couldn’t be read, so the pipe may hit them. Add any that are missing before you cut."

test "she's warned of an obstacle that can't be read, until she next changes the obstacles" {
  tab = open_with_save(obstacles_key, `{"obstacles":[` + "{saved_step},{broken_beam}]}")
  expect cuts(tab) == ["156", "338", "278"] and tab.texts(css(".cut-list .alert")) == [lost]

  // None of these changes the obstacles.
  tab.type("Room along the run", "")
  expect tab.texts(css(".notice .alert")) == [lost]
  tab.type("Room along the run", "700")
  tab.type("Clearance", "10")
  tab.click("Edit Step")
  tab.click("Save")
  tab.reload()
  expect cuts(tab) == ["156", "338", "278"] and tab.texts(css(".cut-list .alert")) == [lost]
  tab.click("Copy the list")
  expect (tab.copied() else "").lines()[2] == lost
  tab.set_printing(true)
  expect tab.is_visible(lost)
  tab.set_printing(false)

  add_obstacle(tab, duct)
  expect not tab.is_visible(lost)
  tab.reload()
  expect listed_obstacles(tab) == ["Step", "Duct"] and not tab.is_visible(lost)
}

test "she's warned even if no obstacle is left, or a name was saved twice" {
  tab = open_tab("/")
  for (saved, kept) in [
    ("", 0),
    (`{}`, 0),
    (`{"obstacles":null}`, 0),
    (`{"obstacles":[{"name":"St`, 0),
    (`{"obstacles":[` + "{saved_step},{saved_step}]}", 1),
  ] {
    tab.store(:unsent, obstacles_key, saved)
    tab.click("Copy the list")
    expect listed_obstacles(tab).size == kept and tab.texts(css(".cut-list .alert")) == [lost]
    expect (tab.copied() else "").contains(lost)
  }
}
