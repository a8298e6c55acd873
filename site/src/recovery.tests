import ./entry { Field }
import ./helpers { Damage, riser, step }
import ./length { Length }
import ./offset { Offset }

type Entry = whole(Elbow) | damaged(Damage)

test "she gets just the elbows that were saved whole" (entries: List<Entry>) {
  var texts = List<Text>(), expected = Set<Elbow>()
  for entry in entries {
    match entry {
      :whole(elbow) => {
        texts.push(json.encode(elbow))
        expected.add(elbow)
      }
      :damaged(damage) => texts.push(damage.entry)
    }
  }

  elbows = recover_stock(`{"elbows":[` + texts.join(",") + "]}").elbows
  expect elbows.size == expected.size and elbows.all(elbow => expected.has(elbow))
}

test "an obstacle that can't be read counts as damage, and doesn't take the others with it" {
  for entry in [
    `null`,
    `{"name":"Beam"}`,
    `{"name":" ","along":{"low":50},"rightward":{},"upward":{}}`,
    `{"name":"step","along":{"low":50},"rightward":{},"upward":{}}`,
    `{"name":"Beam","along":{},"rightward":{},"upward":{}}`,
    `{"name":"Beam","along":{"low":-50},"rightward":{},"upward":{}}`,
    `{"name":"Beam","along":{"low":"x"},"rightward":{},"upward":{"low":50}}`,
    `{"name":"Beam","along":{"low":50.5},"rightward":{},"upward":{}}`,
    `{"name":"Beam","along":{},"rightward":{"low":100001},"upward":{}}`,
    `{"name":"Beam","along":{},"rightward":{},"upward":{"low":5,"high":4}}`,
  ] {
    saved = `{"obstacles":[` + "{json.encode(step)},{entry},{json.encode(riser)}]}"
    expect json.try_decode<Obstacles>(saved) is none
    expect recover_obstacles(saved).all == [step, riser]
  }
}

test "obstacles that were saved whole are read back whole" (obstacles: [Obstacle; 3]) {
  kept = Obstacles(obstacles)
  expect json.try_decode<Obstacles>(json.encode(kept)) == kept
  expect recover_obstacles(json.encode(kept)) == kept
}

// Each version of the page has saved the first so many of `members_of`.
table Version    | size: Int {
  first          | 7
  with_bare_pipe | 8
  with_clearance | 9
}

fn members_of(form: JobForm) -> List<Text> {
  [
    json.fill(`{"sideways":?}`, form.sideways),
    json.fill(`{"vertical":?}`, form.vertical),
    json.fill(`{"is_left":?}`, form.is_left),
    json.fill(`{"is_down":?}`, form.is_down),
    json.fill(`{"room":?}`, form.room),
    json.fill(`{"end_socket":?}`, form.end_socket),
    json.fill(`{"diameter":?}`, form.diameter),
    json.fill(`{"bare_pipe":?}`, form.bare_pipe),
    json.fill(`{"clearance":?}`, form.clearance),
  ].map(object => "{object[1..object.size - 1]}")
}

fn object_of(members: [Text]) -> Text { `{` + members.join(",") + `}` }

fn is_blank(form: JobForm) -> Bool {
  Field.all.all(field => form.text(field) == "") and form.is_left is none and form.is_down is none
}

test "any version's job is read as it was saved" (form: JobForm, version: Version) {
  expect recover_form(json.encode(form)) == form
  expect recover_form(object_of(members_of(form)[..version.size])) == JobForm {
    ..form,
    bare_pipe: if version == :first { "0" } else { form.bare_pipe },
    clearance: if version == :with_clearance { form.clearance } else { "10" },
  }
}

test "nothing is read from a job whose names no version has saved" (
  form: JobForm,
  version: Version,
) {
  members = members_of(form)[..version.size].list()
  expect is_blank(recover_form(object_of(members + [`"rooms":"900"`])))
  for at, member in members {
    var damaged = copy members
    damaged[at] = member.replace(`":`, `s":`)
    expect is_blank(recover_form(object_of(damaged)))

    // Without its last name, a later version's job is just an earlier one's.
    _ = damaged.remove(at)
    expect is_blank(recover_form(object_of(damaged))) or (at == damaged.size and version != :first)
  }
}

// However much she types, a job needs her sides too, even for an offset of 0.
test "a damaged job gives no job until she has given all of it again" (
  lengths: [Length; 7],
  is_left: Bool,
  is_down: Bool,
) {
  var form = recover_form(`{"sideways":"2`)
  for at, field in Field.all { form.text(field) = "{lengths[at]}" }
  for partial in [form, JobForm { ..form, is_left }, JobForm { ..form, is_down }] {
    expect partial.job([]) is none and recover_form(json.encode(partial)) == partial
  }

  expect JobForm { ..form, is_left, is_down }.job([])?.offset
    == Offset { sideways: lengths[0], vertical: lengths[1], is_left, is_down }
}

// She has nothing in common with the example, and no one byte can turn her figures into its.
const her_job = JobForm {
  sideways: "345",
  vertical: "678",
  is_left: false,
  is_down: true,
  room: "1989",
  end_socket: "17",
  bare_pipe: "45",
  diameter: "110",
  clearance: "56",
}

test "no byte that's lost or changed brings in a number or a side from the example" {
  (saved, example) = (json.encode(her_job), JobForm {})
  for at in 0..saved.size {
    (before, after) = (saved[..at], saved[at + 1..])
    for damaged in ["", "X", " ", ",", "}", `"`, `\`].map(byte => "{before}{byte}{after}") {
      form = recover_form(damaged)
      expect Field.all.all(field => form.text(field) != example.text(field))
      expect is_blank(form) or (form.is_left == false and form.is_down == true)
    }

    expect is_blank(recover_form(before))
  }
}
