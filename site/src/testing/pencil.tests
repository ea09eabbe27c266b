// Works problems for a Pupil directly, in tests of the rules.
import ../rules/draft { Direction, Stroke }
import ../rules/marking { Mark }
import ../rules/pupil { Pupil }

// A figure is written, "<" erases, "!" starts over, e is Enter, and d, p and r move to a box.
pub fn strokes(keys: Str, direction: Direction = :from_left) -> List<Stroke> {
  keys.bytes.map(key => match key {
    '<' => Stroke.erase
    '!' => :start_over
    'e' => :enter
    'd' => :move_to(:digit)
    'p' => :move_to(:product)
    'r' => :move_to(:remainder)
    else => :write(Int(key - '0'), direction)
  })
}

pub fn hand_in(edit pupil: Pupil, keys: Str) -> Mark {
  for stroke in strokes("!{keys}") { pupil.write(stroke) }
  pupil.hand_in()
}

pub fn solve_step(edit pupil: Pupil) {
  step = pupil.work.current_step() else panic("the problem is finished")
  expect hand_in(edit pupil, "{step.digit()}{step.product()}r{step.remainder()}") == :right
}

pub fn solve(edit pupil: Pupil) {
  while not pupil.work.is_finished() { solve_step(edit pupil) }
  pupil.go_on(pupil.solved)
}

pub fn subtract_wrongly(edit pupil: Pupil) {
  step = pupil.work.current_step() else panic("the problem is finished")
  keys = "{step.digit()}{step.product()}r{step.remainder() + 1}"
  expect hand_in(edit pupil, keys) == :slip(:subtraction)
}

pub fn multiply_wrongly(edit pupil: Pupil) {
  step = pupil.work.current_step() else panic("the problem is finished")
  expect hand_in(edit pupil, "{step.digit()}{step.product() + 1}r0") == :slip(:product)
}
