// Classes and files pass between releases, so their form mustn't change by accident.
import json
import ../builder { Target }
import ../class_file { ClassFile, read_file, save }
import ../classroom { Classroom, Group }
import ../difficulty { Difficulty }
import ../gathering { bring_in }
import ./going_back { caught_up }
import ../../testing/children { saved_class, saved_inti, saved_sisa }
import ../../testing/pencil { hand_in, multiply_wrongly, solve, solve_step, subtract_wrongly }
import ../../testing/releases { as_read_by }

// The release :spare_copy wrote this from `class_and_file`. Don't write it again from later code.
const every_field: [u8] = embed "every_field.json"

const zeros = Target { level: :valley, difficulty: :zero, index: 1 }

fn class_with_every_field() -> Classroom {
  first = json.decode<Classroom>(saved_class([saved_sisa(), saved_inti]))
  var phone = caught_up(Classroom {}, none, first, "unused"), tablet = first
  _ = save(edit phone, "phone")

  // The first problem of Inti's assignment comes in a file that has no ledger.
  for id in [1, 2] { tablet.pupils[id].assign(zeros, 1) }
  solve(edit tablet.pupils[2])
  text = as_read_by(:files, json.encode(save(edit tablet, "tablet")))
  bring_in(edit phone, read_file(text), "unused", 1)
  solve(edit phone.pupils[2])

  // Sisa has two explanations, which the next file signs, and is then put back from one.
  subtract_wrongly(edit phone.pupils[1])
  multiply_wrongly(edit phone.pupils[1])
  for difficulty in [Difficulty.subtraction, :product] {
    phone.note_explanation(Group { difficulty, ids: [1] })
  }

  // That file's new assignment takes the place of one whose problem is begun.
  tablet.pupils[1].assign(Target { ..zeros, index: 2 }, 2)
  bring_in(edit phone, save(edit tablet, "unused"), "unused", 1)
  phone.put_back(1)
  phone.pupils[1].change_level(:summit, 1)
  solve_step(edit phone.pupils[1])
  _ = hand_in(edit phone.pupils[1], "5!11r1")
  phone
}

fn class_and_file() -> Text {
  var room = class_with_every_field()
  before = json.encode(room)
  "[{before},\n{json.encode(save(edit room, "file"))}]\n"
}

test "a class and its file are written byte for byte as they were, and read back whole" {
  expect class_and_file() == every_field.utf8_lossy()

  (room, file) = json.decode<(Classroom, ClassFile)>(every_field)
  var expected = class_with_every_field()
  expect room == expected and file == save(edit expected, "file")
}
