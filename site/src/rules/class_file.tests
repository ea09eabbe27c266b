import ./builder { Target }
import ./gathering { News, bring_in, news_in }
import ./sample_class { add_sample_class }
import ../testing/children { saved_class, saved_sisa }
import ../testing/pencil { hand_in, solve, solve_step, strokes, subtract_wrongly }
import ../testing/releases { as_read_by }

const first_release: [u8] = embed "first_release.json"

// Sisa has solved one problem. In 7459 ÷ 23, she wrote 74 − 69 = 15, mended it, and is at step 2.
fn good_file() -> Text {
  var room = json.decode<Classroom>(saved_class([saved_sisa(solved: 1, name: "Sisa Ñusta")]))
  edit sisa = room.pupils.get(1) else panic("she was saved")
  _ = hand_in(edit sisa, "369r15")
  solve_step(edit sisa)
  _ = hand_in(edit sisa, "247r8")
  sisa.assign(Target { level: :valley, difficulty: :zero, index: 1 }, 1)
  json.encode(save(edit room, "tablet"))
}

test "a file reads back as the class was, and saving it again signs nothing twice" {
  var room = Classroom { layout: :roof, direction: :from_units }
  id = room.enroll("Nina", :summit, 1)
  edit nina = room.pupils.get(id) else panic("she has joined")
  solve(edit nina)
  for stroke in strokes("47") { nina.write(stroke) }

  file = save(edit room, "first")
  expect read_file(json.encode(file)) == file and file.pupils == room.pupils.values()
  expect (file.layout, file.direction) == (Layout.roof, Direction.from_units)
  expect save(edit room, "second").pupils == file.pupils
}

test "the sample class is left out of a file" {
  var room = Classroom {}
  add_sample_class(edit room)
  _ = room.enroll("Nina", :valley, 1)
  expect save(edit room, "tablet").pupils.map(pupil => pupil.name) == ["Nina"]
}

test "a class that the first release saved makes a good file" {
  var room = Classroom { ..json.decode<Classroom>(first_release), sample_ids: [] }
  expect read_file(json.encode(save(edit room, "tablet"))).pupils.size == 2
}

test "a slip keeps the blame that it was given before :tries" {
  var room = json.decode<Classroom>(
    first_release
      .replace(`"zero",{"latest`, `"trial_guess",{"latest`)
      .replace(
        `["trial_guess",{"open_slips":0,"clean_problems_needed":0,"has_been_met":true}],`,
        "",
      )
      .replace(
        `"zero","attempt":{}`,
        `"trial_guess","attempt":{"digit":1,"product":22,"remainder":10}`,
      )
  )

  room.sample_ids = []
  expect read_file(json.encode(save(edit room, "tablet"))).pupils[0].skill(:trial_guess).open_slips
    == 3
}

test "other files aren't taken for a class" {
  for bytes in ["".bytes, "\{}".bytes, [0xff, 0xd8, 0xff, 0xe0], first_release] {
    expect read_file(bytes) fails BadFile.not_a_class
  }
}

test "a file is refused wherever it's cut, even inside a letter" {
  whole = good_file()
  expect read_file(whole) succeeds
  for size in 0..whole.size {
    reason = if size < `{"app":"long-division-step-coach"`.size {
      BadFile.not_a_class
    } else {
      :cut_short
    }

    _ = read_file(whole.bytes[..size]) catch found {
      expect found == reason
      continue
    }

    panic("a part was read")
  }
}

test "a file whose work breaks a rule is refused" {
  (was, now) = each(
    (`"remainder":5,`, `"remainder":6,`),
    (`"is_lone_zero":false`, `"is_lone_zero":true`),
    (`"difficulty":"subtraction","index":1`, `"difficulty":"zero","index":1`),
    (`"remainder":15`, `"remainder":5`),
    (`"product":47`, `"product":46`),
    (`"solved":1,`, `"solved":2,`),
    (`"open_slips":1`, `"open_slips":0`),
    (`"cleared":{}`, `"cleared":{"shares":{"phone-1":1}}`),
    (
      `"slips":{"shares":{"tablet-1":1}},"cleared":{}`,
      `"slips":{"shares":{"tablet-1":2}},"cleared":{"shares":{"phone-1":1}}`,
    ),
    (`"clean_problems_needed":3`, `"clean_problems_needed":4`),
    (`"left":3`, `"left":4`),
    (`"left":3`, `"left":0`),
    (`"number":1`, `"number":2`),
    (`"tablet-1":1`, `"tablet-1":9007199254740991`),
    ("Sisa Ñusta", " "),
  )

  expect good_file().contains(was)
  expect read_file(good_file().replace(was, now)) fails BadFile.breaks_a_rule
}

test "a file is refused if a count is too near its end for the device that saved it to go on" {
  path = `"path":{"shares":{"tablet-1":`
  expect read_file(good_file().replace(path + "1", path + "1000000")) succeeds
  expect read_file(good_file().replace(path + "1", path + "4294967295")) fails BadFile.breaks_a_rule
}

// Sisa has solved the first problem of an assignment.
fn half_done_file() -> Text {
  var room = Classroom {}
  id = room.enroll("Sisa", :valley, 1)
  room.pupils[id].assign(Target { level: :valley, difficulty: :zero, index: 1 }, 1)
  solve(edit room.pupils[id])
  json.encode(save(edit room, "tablet"))
}

test "a file is refused if it counts a problem that wasn't solved, or wasn't given" {
  entry = `{"assignment":{"source":"tablet-1","number":1},"source":"tablet-1","number":1}`
  (was, now) = each((`1},`, `2},`), (`},"source":"tablet-1"`, `},"source":"phone-1"`))
  expect read_file(half_done_file()) succeeds
  expect read_file(
    half_done_file().replace(entry, entry.replace(was, now))
  ) fails BadFile.breaks_a_rule
}

test "a file is refused if a count from before :ledger rests on work that it lacks" {
  var room = Classroom {}
  bring_in(edit room, read_file(as_read_by(:files, half_done_file())), "phone", 1)
  good = json.encode(save(edit room, "phone"))
  (was, now) = each(
    (`"number":1},"done"`, `"number":2},"done"`),
    (`"among":{"shares":{"tablet-1":1}}`, `"among":{"shares":{"tablet-1":2}}`),
  )

  expect read_file(good) succeeds
  expect read_file(good.replace(was, now)) fails BadFile.breaks_a_rule
}

// Sisa's slip in subtraction was explained, and she has made another since.
fn explained_file() -> Text {
  var room = Classroom {}
  bring_in(edit room, read_file(good_file()), "phone", 1)
  room.pupils[1].note_explanation(:subtraction)
  subtract_wrongly(edit room.pupils[1])
  json.encode(save(edit room, "phone"))
}

test "a file is refused if its explanations don't agree with what's cleared" {
  (was, now) = each(
    (`"explained_slips":1`, `"explained_slips":2`),
    (`"cleared_otherwise":{}`, `"cleared_otherwise":{"shares":{"phone-1":1}}`),
    (`"cleared_otherwise":{},`, ""),
    (`"settled":{}`, `"settled":{"shares":{"phone-1":1}}`),
    (`"number":1,"slips":{"shares":{"tablet-1":1`, `"number":1,"slips":{"shares":{"phone-1":1`),
    (`"number":1,"slips"`, `"number":4294967295,"slips"`),
    (`"has_unsigned_put_back":false`, `"has_unsigned_put_back":true`),
  )

  expect read_file(explained_file()) succeeds
  expect read_file(explained_file().replace(was, now)) fails BadFile.breaks_a_rule
}

test "whichever figure of a file is changed, it's refused, or comes in once and can be passed on" {
  good = each(good_file(), half_done_file(), explained_file())
  var taken = 0
  for at in 0..good.size {
    if not good[at].is_digit() { continue }
    for figures in ["0", "2", "9", "-1", "4294967295"] {
      file = read_file(good[..at] + figures + good[at + 1..]) catch _ { continue }
      var room = Classroom {}
      for next in [read_file(good), file] { bring_in(edit room, next, "phone", 1) }
      expect news_in(room, file, "unused") == News {}
      for _ in 0..2 { solve(edit room.pupils[1]) }
      expect read_file(json.encode(save(edit room, "phone"))) succeeds
      taken += 1
    }
  }

  expect taken > 0
}
