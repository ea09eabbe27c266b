import json
import ./pencil { hand_in, solve, solve_step, strokes, subtract_wrongly }
import ./pupil { Pupil }

// One copy of a child, and the name that it signs with.
data Copy { source: Text, pupil: Pupil }

fn sisa(source: Str) -> Copy { Copy { source, pupil: Pupil("Sisa", :highland, 1) } }

fn saved(edit from: Copy) -> Pupil {
  from.pupil.sign(from.source)
  from.pupil
}

// Returns whether anything changed.
fn bring_in(edit to: Copy, filed: Pupil) -> Bool {
  before = saved(edit to)
  to.pupil.merge(filed)
  to.pupil != before
}

fn carry(edit from: Copy, edit to: Copy) { _ = bring_in(edit to, saved(edit from)) }

test "solved problems and own fixes add up, however often they're carried" {
  var phone = sisa("phone"), tablet = sisa("tablet")
  for _ in 0..2 { solve(edit tablet.pupil) }
  for stroke in strokes("0") { phone.pupil.write(stroke) }
  solve(edit phone.pupil)
  for _ in 0..2 {
    carry(edit tablet, edit phone)
    carry(edit phone, edit tablet)
  }

  for side in [phone, tablet] {
    expect (side.pupil.solved, side.pupil.self_corrections) == (3, 1)
  }
}

test "she goes on from a file that carried on from her last marked step" {
  var phone = sisa("phone"), tablet = sisa("tablet")
  solve_step(edit tablet.pupil)
  first = saved(edit tablet)
  expect bring_in(edit phone, first) and phone.pupil.work == tablet.pupil.work

  subtract_wrongly(edit phone.pupil)
  for stroke in strokes("!4") { tablet.pupil.write(stroke) }
  carry(edit phone, edit tablet)
  expect tablet.pupil.work == phone.pupil.work and not bring_in(edit tablet, first)
}

test "writing, handing in half a step or repeating a try isn't a marked step" {
  var phone = sisa("phone"), tablet = sisa("tablet")
  subtract_wrongly(edit tablet.pupil)
  carry(edit tablet, edit phone)
  subtract_wrongly(edit phone.pupil)
  expect hand_in(edit phone.pupil, "1") == :unfinished
  expect not bring_in(edit tablet, saved(edit phone))

  solve_step(edit tablet.pupil)
  carry(edit tablet, edit phone)
  expect phone.pupil.work == tablet.pupil.work
}

test "working on two devices leaves her a problem on each, even if one try was free" {
  var phone = sisa("phone"), tablet = sisa("tablet")
  expect hand_in(edit tablet.pupil, "11r0") == :slip(:product)
  carry(edit tablet, edit phone)
  expect hand_in(edit phone.pupil, "12r0") == :slip(:product)
  kept = copy phone.pupil.work
  for solved in 1..=2 {
    solve(edit tablet.pupil)
    carry(edit tablet, edit phone)
    carry(edit phone, edit tablet)
    expect phone.pupil.work == kept and phone.pupil.solved == solved
    expect tablet.pupil.work.is_untouched()
  }
}

test "the same counts from an earlier release on two devices are different work" {
  text = json.encode(sisa("").pupil).replace(`"solved":0`, `"solved":5`)
  var phone = Copy { source: "phone", pupil: json.decode<Pupil>(text) }
  var tablet = Copy { ..phone, source: "tablet" }
  kept = copy phone.pupil.work
  solve(edit tablet.pupil)
  for _ in 0..2 { carry(edit tablet, edit phone) }
  expect phone.pupil.solved == 11 and phone.pupil.work == kept
}
