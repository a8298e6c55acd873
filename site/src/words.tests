// Reads the page in Arabic. Within a line, the numbers all differ, so that two can't change places.
import messages
import test_tabs { BrowserTab, css, open_tab }
import ./helpers { add_obstacle, choose, duct, measure, moved, problems, riser, step }

with test_tabs

fn in_arabic(sideways: Int, vertical: Int, room: Int) -> BrowserTab {
  tab = open_tab("/")
  choose(tab, "30")
  measure(tab, sideways, vertical, room)
  tab.click("العربية")
  tab
}

test "in Arabic, each elbow is offered, or says why it isn't" {
  tab = in_arabic(18, 24, 160)
  expect tab.texts(css(".verdict")) == [
    "المسار طويل: يحتاج 247 مم، أي أكثر من المتاح بمقدار 87.",
    "المسار طويل: يحتاج 170 مم، أي أكثر من المتاح بمقدار 10.",
    "مناسب: يحتاج 152 من أصل 160 مم.",
    "المسار ضيّق: طول القطعة الوسطى 26 مم، وتجويفاها يحتاجان 44.",
    "المسار ضيّق: لا يبقى مكان لماسورة بين الكوعين، وتجويفاهما يحتاجان 44 مم.",
  ]
  expect tab.texts(css(".chosen :is(strong, small)"))
    == ["كوع 30°", "التجويف 22 · من المركز إلى الفوهة 28"]

  tab.type("الإزاحة الجانبية", "٠")
  tab.type("الإزاحة الرأسية", "٠")
  expect tab.texts(css(".verdict")) == List.filled(5, "لا حاجة إليه: الماسورتان على استقامة واحدة.")
  expect tab.texts(css(".notice"))
    == ["الماسورتان على استقامة واحدة، فلا حاجة إلى أكواع. المسافة بينهما 160 مم."]
}

test "in Arabic, the reasons and the copied list count the bare pipe" {
  tab = in_arabic(18, 24, 700)
  tab.type("الجزء المكشوف", "٣")
  expect tab.texts(css(".rejected .verdict")) == [
    "المسار ضيّق: طول القطعة الوسطى 26 مم، وتجويفاها مع الجزء المكشوف يحتاجان 47.",
    "المسار ضيّق: لا يبقى مكان لماسورة بين الكوعين، وتجويفاهما مع الجزء المكشوف يحتاجان 47 مم.",
  ]
  tab.click("نسخ الأطوال")
  expect (tab.copied() else "").lines()[2] == "الجزء المكشوف: 3 مم على الأقل من كل قطعة"
}

// Without this mark, a number after "B:" is laid out left to right with it, and so is read before
// it.
const right_to_left = "\u{200f}"

test "in Arabic, the list is copied with each number in its place" {
  tab = in_arabic(300, 400, 1201)
  tab.click("أسفل")
  tab.click("نسخ الأطوال")
  expect (tab.copied() else "").lines() == [
    "يسار 300 مم، أسفل 400 مم، والمسافة المتاحة 1201 مم",
    "لكوعين بزاوية 30° (التجويف 22 · من المركز إلى الفوهة 28)",
    "1. من A إلى الكوع الأول{right_to_left}: 161 مم",
    "2. بين الكوعين{right_to_left}: 988 مم",
    "3. من الكوع الثاني إلى B{right_to_left}: 162 مم",
    "أديري الكوع الأول من الأعلى، وأنتِ تنظرين من A{right_to_left}: 143.1° عكس عقارب الساعة",
    "علامة شريط القياس: 40 مم حول الماسورة بدءًا من أعلاها، لقطر خارجي 32 مم",
  ]
}

test "in Arabic, the first elbow turns toward the side that she pressed" {
  tab = in_arabic(300, 400, 1201)
  for (button, turn) in [
    ("يمين", "36.9° مع عقارب الساعة"),
    ("أسفل", "143.1° مع عقارب الساعة"),
    ("يسار", "143.1° عكس عقارب الساعة"),
    ("أعلى", "36.9° عكس عقارب الساعة"),
  ] {
    tab.click(button)
    expect tab.texts(css(".turn")) == [turn]
  }

  expect tab.texts(css(".mark")) == ["بشريط القياس: 10.5 مم حول الماسورة بدءًا من أعلاها."]
  expect tab.texts(css(".miss")) == [
    "كل مليمتر من الخطأ في العلامة يزيح الكوع الثاني بمقدار 31 مم، فتحقّقي من المحاذاة مع B قبل تثبيت الوصلة.",
  ]
  expect tab.bounding_box("يسار").x < tab.bounding_box("يمين").x
  tab.type("الإزاحة الجانبية", "0")
  expect tab.texts(css(".turn")) == ["0.0° إلى الأعلى تمامًا"]
  tab.click("أسفل")
  expect tab.texts(css(".turn")) == ["180.0° إلى الأسفل تمامًا"]
}

test "in Arabic, the drawings and the sums name each length rightly" {
  tab = in_arabic(300, 400, 1201)
  expect tab.texts(css(".corner .tag"))[5..]
    == ["جانبيًا 300", "للأعلى 400", "الإزاحة الفعلية 500", "التقدّم 866", "المائل 1000"]
  tab.click("أسفل")
  expect tab.texts(css(".side .tag"))[5..] == ["المتاح 1201", "للأسفل 400"]
  expect tab.texts(css("dt")) == ["الإزاحة الفعلية", "الدوران", "المائل", "التقدّم"]
  expect tab.texts(css(".sums th"))
    == ["القطعة", "الخصم عند أولها", "طول القص", "الخصم عند آخرها", "من المركز إلى المركز"]
  expect tab.texts(css(".sums .hint")) == [
    "تقف الماسورة قبل مركز الكوع بمقدار 6 مم: أي 28 من المركز إلى الفوهة، ناقص 22 عمق التجويف.",
    "على طول الخط: 167 + 866 للتقدّم + 168 تساوي المسافة المتاحة، 1201 مم.",
  ]
}

test "in Arabic, an elbow's three measurements go where their labels say" {
  tab = in_arabic(300, 400, 1201)
  tab.click("تعديل كوع 30°")
  expect ["الزاوية", "عمق التجويف", "من المركز إلى الفوهة"].map(field => tab.value(field))
    == ["30", "22", "28"]
}

test "in Arabic, the page says what's blocked, what was moved and where each obstacle is" {
  tab = open_tab("/")
  for obstacle in [step, riser, duct] { add_obstacle(tab, obstacle) }
  tab.click("العربية")
  expect tab.texts(css(".verdict"))[2] == "المسار مسدود بسبب: Step، Riser."
  expect moved(tab) == "أُزيح الكوعان 104 مم نحو A لتفادي Step، Riser."
  expect tab.is_visible("أطوال القطعة الأولى المسدودة: من 114 إلى 390 مم")
  tab.click("نسخ الأطوال")
  expect (tab.copied() else "").replace(right_to_left, "").lines()[7..] == [
    "العوائق، بالمليمتر من A ومن محورها:",
    "Step: القريب 400، الوجه العلوي 100 للأعلى",
    "Riser: القريب 330، البعيد 370، الوجه الأيسر 120 يسارًا، الوجه الأيمن 80 يسارًا",
    "Duct: الوجه الأيسر 200 يسارًا، الوجه الأيمن 150 يسارًا، الوجه السفلي 100 للأسفل، الوجه العلوي 20 للأعلى",
    "الخلوص: 10 مم",
  ]
}

test "in Arabic, an obstacle's faces go where their labels say" {
  tab = open_tab("/")
  tab.resize(390, 800)
  tab.click("العربية")
  tab.click("إضافة عائق")
  tab.type("الاسم", "جسر")
  for i, face in ["القريب", "البعيد", "الأيسر", "الأيمن", "السفلي", "العلوي"] {
    tab.type("الوجه {face}", "٩٠{i}")
  }

  tab.click(css("[aria-label^='الوجه السفلي'] button", text: "أعلى"))
  tab.click("حفظ")
  tab.click("English")
  expect tab.texts(css(".obstacles :is(strong, small)")) == [
    "جسر",
    "near 900, far 901, left face 902 left, right face 903 right, bottom 904 up, top 905 up",
  ]
}

test "in Arabic, an offcut is marked on the piece that she pressed, or says why it isn't used" {
  tab = open_tab("/")
  add_obstacle(tab, riser)
  tab.click("العربية")
  for (typed, why) in [
    ("٤٣", "يجب ألّا يقلّ طول هذه القطعة عن 44 مم."),
    ("٣٩١", "يجب ألّا يزيد طول هذه القطعة على 390 مم."),
    ("٣٠٠", "ستصطدم الماسورة بما يلي: Riser."),
  ] {
    tab.type("فضلة ماسورة", typed)
    expect problems(tab) == ["لم تُستعمل الفضلة: {why}"]
  }

  tab.type("فضلة ماسورة", "٣٥٠")
  expect tab.texts(css(".offcut-mark")) == ["فضلة: لا حاجة إلى القص"]
  tab.click("القطعة الأخيرة")
  tab.click("نسخ الأطوال")
  expect (tab.copied() else "").replace(right_to_left, "").lines()[2..5] == [
    "1. من A إلى الكوع الأول: 84 مم",
    "2. بين الكوعين: 338 مم",
    "3. من الكوع الثاني إلى B: 350 مم (فضلة: لا حاجة إلى القص)",
  ]
}

const english: [u8] = embed "words.stet"
const arabic: [u8] = embed "../catalogs/ar.json"

// A translation is found by its English, so a line that's reworded would silently lose it.
test "every line has its Arabic" {
  catalog = messages.read_catalog(arabic.utf8_lossy())
  source = english.utf8_lossy()
  rows = source.lines().filter(line => line.ends_with("`"))
  expect rows.size > 90
  for row in rows {
    name = row.trim().cut(' ').0.cut('(').0
    key = "site/src/words.Say.{name}: {row.split('`').list()[1]}"
    expect catalog.get(key) is some(translation) and not translation.is_blank()
  }
}
