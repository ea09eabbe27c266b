import ./builder { Target }
import ../testing/pencil { multiply_wrongly, solve, solve_step, subtract_wrongly }

// Two children, as the first release saved them. One is partway through a problem.
const first_release: [u8] = embed "first_release.json"

fn slip_twice(edit room: Classroom, id: Int, slip: fn(edit Pupil)) {
  edit pupil = room.pupils.get(id) else panic("there's no such pupil")
  slip(edit pupil)
  solve_step(edit pupil)
  slip(edit pupil)
}

test "the short list groups children by explanation, with the largest group first" {
  var room = Classroom {}
  for name in ["Sisa", "Inti", "Killa", "Wayra"] { _ = room.enroll(name, :summit, 1) }
  expect room.groups().is_empty()

  slip_twice(edit room, 1, subtract_wrongly)
  slip_twice(edit room, 1, multiply_wrongly)
  slip_twice(edit room, 3, multiply_wrongly)
  products = Group { difficulty: :product, ids: [1, 3] }
  subtraction = Group { difficulty: :subtraction, ids: [1] }
  expect room.groups() == [products, subtraction]
  expect json.try_decode<Classroom>(json.encode(room)) == room

  room.note_explanation(products)
  expect room.groups() == [subtraction]
  expect room.pupils.get(3)?.skill(:product).standing() == :practicing
}

test "a name has to tell a child from the others" {
  var room = Classroom {}
  expect room.enroll(" Ñusta ", :valley, 1) == 1
  expect room.enroll("ñusta", :valley, 1) fails BadName.taken
  expect room.enroll("  ", :valley, 1) fails BadName.blank
  expect room.enroll("é".repeat(31), :valley, 1) fails BadName.too_long
  expect room.enroll("é".repeat(30), :valley, 1) == 2
}

test "an extra space doesn't make a second child" {
  var room = Classroom {}
  _ = room.enroll("Ana María", :valley, 1)
  expect room.enroll("Ana  María", :valley, 1) fails BadName.taken
}

type Gap = space | tab | no_break_space
type Unseen = zero_width_space | joiner | soft_hyphen | direction_mark

table typed_gap(gap: Gap) -> Str {
  :space          => " "
  :tab            => "\t"
  :no_break_space => "\u{a0}"
}

table typed_mark(mark: Unseen) -> Str {
  :zero_width_space => "\u{200b}"
  :joiner           => "\u{200d}"
  :soft_hyphen      => "\u{ad}"
  :direction_mark   => "\u{200e}"
}

test "names are told apart by what shows, and by nothing else" (
  gaps: [Gap; 2],
  marks: [Unseen; 2],
) {
  (gap, unseen) = (gaps.map(typed_gap).join(""), marks.map(typed_mark).join(""))
  var room = Classroom {}
  _ = room.enroll("Ana María", :valley, 1)
  for same in ["Ana{gap}María", "A{unseen}na María", "{unseen}{gap}ana {unseen} maría"] {
    expect room.enroll(same, :valley, 1) fails BadName.taken
  }

  expect room.enroll("{unseen}{gap}{unseen}", :valley, 1) fails BadName.blank
  for other in ["Ana{unseen}María", "Ana{gap}Maria", "Ana{gap}{unseen}"] {
    expect room.enroll(other, :valley, 1) succeeds
  }
}

test "a new child never takes over a removed child's id, or anyone's slips" {
  var room = Classroom {}
  for name in ["Sisa", "Inti"] { _ = room.enroll(name, :summit, 1) }
  for id in [1, 2] { slip_twice(edit room, id, subtract_wrongly) }
  room.remove([2])
  expect room.enroll("Inti", :summit, 1) == 3
  expect room.groups() == [Group { difficulty: :subtraction, ids: [1] }]
}

test "a new child takes nobody's place, even in a class that was saved with the wrong next id" {
  var room = Classroom {}
  for name in ["Sisa", "Inti"] { _ = room.enroll(name, :summit, 1) }
  room.next_id = 1
  expect room.enroll("Killa", :summit, 1) == 3
  expect room.pupils.map((_, pupil) => pupil.name) == ["Sisa", "Inti", "Killa"]
}

test "an explanation leaves a child who joined the group after the teacher looked" {
  var room = Classroom {}
  for name in ["Sisa", "Inti", "Killa"] { _ = room.enroll(name, :summit, 1) }
  for id in [1, 2] { slip_twice(edit room, id, subtract_wrongly) }
  seen = room.groups()[0]
  room.remove([1])
  slip_twice(edit room, 3, subtract_wrongly)
  room.note_explanation(seen)
  expect room.groups() == [Group { difficulty: :subtraction, ids: [3] }]
}

test "a class that the first release saved is still read" {
  room = json.decode<Classroom>(first_release.utf8_lossy())
  expect room.groups()
    == [Group { difficulty: :subtraction, ids: [5] }, Group { difficulty: :zero, ids: [1] }]
  expect room.pupils.get(5)?.work.slips.size == 2 and room.note() is none
}

test "removing one made-up child leaves the others marked as made up" {
  var room = json.decode<Classroom>(first_release.utf8_lossy())
  room.remove([1])
  expect room.sample_ids == [5]
}

// Sisa and Inti are listed for products, and Sisa for subtraction too.
fn class_of_two() -> Classroom {
  var room = Classroom {}
  for name in ["Sisa", "Inti"] { _ = room.enroll(name, :summit, 1) }
  slip_twice(edit room, 1, subtract_wrongly)
  for id in [1, 2] { slip_twice(edit room, id, multiply_wrongly) }
  room
}

test "a child who's put back at once is as she was, and nobody else changes" {
  var room = class_of_two()
  before = copy room
  room.note_explanation(room.groups()[0])
  explained = copy room
  expect room.note() == Group { difficulty: :product, ids: [1, 2] }

  // The second press comes from a tab that hadn't heard of the first.
  for _ in 0..2 {
    room.put_back(1)
    expect room.pupils[1] == before.pupils[1] and room.pupils[2] == explained.pupils[2]
    expect room.note() == Group { difficulty: :product, ids: [2] }
  }
}

test "only a child in the note can be put back" {
  var room = class_of_two()
  for group in room.groups() { room.note_explanation(group) }
  expect room.note() == Group { difficulty: :subtraction, ids: [1] }
  before = copy room
  for id in [2, 3] { room.put_back(id) }
  expect room == before
}

test "the third clean problem leaves her nothing to get back, even if she slips again" {
  var room = class_of_two()
  room.note_explanation(room.groups()[0])
  room.pupils[2].assign(Target { level: :summit, difficulty: :product, index: 0 }, 1)

  // She stumbled on the first of these.
  for _ in 0..4 {
    expect room.note()?.ids == [1, 2]
    solve(edit room.pupils[2])
  }

  expect room.note()?.ids == [1]
  multiply_wrongly(edit room.pupils[2])
  room.put_back(2)
  expect room.note()?.ids == [1] and room.pupils[2].skill(:product).open_slips == 1
}
