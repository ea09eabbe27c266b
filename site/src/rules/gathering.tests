import json
import ./class_file { save }
import ./draft { Direction }
import ./layout { Layout }
import ./sample_class { add_sample_class }
import ../testing/pencil { solve, subtract_wrongly }

fn class_of(children: [(Str, Int)]) -> Classroom {
  var room = Classroom {}
  for (name, solved) in children {
    id = room.enroll(name, :valley, 1)
    for _ in 0..solved { solve(edit room.pupils[id]) }
  }

  room
}

fn roll(room: Classroom) -> List<Text> {
  room.pupils.map((id, pupil) => "{id} {pupil.name} {pupil.solved}")
}

test "children are matched by name, keep this spelling, and join under ids of their own" {
  var phone = class_of([("Inti", 1), ("Ana María", 2), ("Killa", 0)])
  var tablet = class_of([("Nina", 1), ("ANA  maría", 3), ("Killa", 0)])
  file = save(edit tablet, "tablet")
  expect news_in(phone, file, "phone") == News { joining: ["Nina"], changing: ["Ana María"] }
  bring_in(edit phone, file, "phone", 1)
  expect roll(phone) == ["1 Inti 1", "2 Ana María 5", "3 Killa 0", "4 Nina 1"]
  expect phone.pupils[4] == tablet.pupils[1] and news_in(phone, file, "unused") == News {}
}

test "a child who was removed joins again, and her later work adds to what other files have" {
  var phone = class_of([("Nina", 1)])
  first = save(edit phone, "phone")
  solve(edit phone.pupils[1])
  second = save(edit phone, "second")
  phone.remove([1])
  bring_in(edit phone, first, "unused", 1)
  solve(edit phone.pupils[2])
  bring_in(edit phone, second, "unused", 1)
  expect roll(phone) == ["2 Nina 3"]
}

test "look-alikes that the first release let in stay two, out and back" {
  var room = class_of([("Ana María", 1), ("Other", 0)])
  for _ in 0..2 {
    subtract_wrongly(edit room.pupils[2])
    solve(edit room.pupils[2])
  }

  var tablet = json.decode<Classroom>(json.encode(room).replace("Other", "Ana  María"))
  var phone = Classroom {}
  file = save(edit tablet, "tablet")
  bring_in(edit phone, file, "phone", 1)
  expect roll(phone) == ["1 Ana María 1", "2 Ana  María 2"]
  expect phone.groups().map(group => group.ids) == [[2]]
  expect phone.pupils[2].skill(:subtraction).open_slips == 2
  for side in [phone, tablet] { expect news_in(side, file, "unused") == News {} }
  expect news_in(tablet, save(edit phone, "back"), "unused") == News {}
}

type Spelling = plain | wide | shouted | marked | another

table spelled(spelling: Spelling) -> Str {
  :plain   => "Ana María"
  :wide    => "Ana  María"
  :shouted => "ANA MARÍA"
  :marked  => "Ana\u{200b} María"
  :another => "Inti"
}

type Spellings = List<Spelling> where it.size <= 4

// Any names at all, as in a class that was edited by hand. The nth child has solved n problems.
fn class_spelled(spellings: Spellings) -> Classroom {
  var room = Classroom {}
  for index, _ in spellings {
    id = room.enroll("<{index}>", :valley, 1)
    for _ in 0..=index { solve(edit room.pupils[id]) }
  }

  var text = json.encode(room)
  for index, spelling in spellings { text = text.replace("<{index}>", spelled(spelling)) }
  json.decode<Classroom>(text)
}

fn solved_in_all(room: Classroom) -> Int { room.pupils.values().sum(pupil => pupil.solved) }

test "children who are apart on a device stay apart, and their work counts once" (
  here: Spellings,
  there: Spellings,
) {
  var phone = class_spelled(here), tablet = class_spelled(there)
  in_all = solved_in_all(phone) + solved_in_all(tablet)
  for _ in 0..2 {
    bring_in(edit phone, save(edit tablet, "tablet"), "phone", 1)
    bring_in(edit tablet, save(edit phone, "phone"), "tablet", 1)
    for room in [phone, tablet] {
      expect solved_in_all(room) == in_all

      // No record has the work of two children from one device.
      for _, pupil in room.pupils {
        for device in ["phone", "tablet"] {
          expect [1, 2, 3, 4].count(id => pupil.history.solved.share("{device}-{id}") > 0) <= 1
        }
      }
    }
  }
}

test "the layout and the direction are the file's only where there are no children" {
  var tablet = Classroom { ..class_of([("Nina", 0)]), layout: :roof, direction: :from_units }
  file = save(edit tablet, "tablet")
  var empty = Classroom {}, phone = class_of([("Inti", 0)])
  expect news_in(empty, file, "empty").changes_layout
    and not news_in(phone, file, "phone").changes_layout
  bring_in(edit empty, file, "empty", 1)
  bring_in(edit phone, file, "phone", 1)
  expect (empty.layout, empty.direction) == (Layout.roof, Direction.from_units)
  expect (phone.layout, phone.direction) == (Layout.corner, Direction.from_left)
}

test "a file with no children carries a layout, but never undoes one that was picked since" {
  var phone = Classroom { layout: :roof }, tablet = Classroom {}
  file = save(edit phone, "phone")
  expect news_in(tablet, file, "tablet") == News { changes_layout: true }
  bring_in(edit tablet, file, "tablet", 1)
  expect tablet.layout == :roof
  for room in [phone, tablet] {
    expect news_in(Classroom { ..room, layout: :colon }, file, "unused") == News {}
  }
}

test "nothing comes in beside the sample class" {
  var tablet = class_of([("Sisa", 1)]), phone = Classroom {}
  file = save(edit tablet, "tablet")
  add_sample_class(edit phone)
  before = copy phone
  expect news_in(phone, file, "phone") fails SampleClassIsHere {}
  expect bring_in(edit phone, file, "phone", 1) fails SampleClassIsHere {}
  expect phone == before
}
