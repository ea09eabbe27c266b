import json
import ./assignment { Assignment }
import ./builder { Level, Target }
import ./pupil { Pupil }
import ../testing/pencil { hand_in, solve, solve_step, strokes, subtract_wrongly }
import ../testing/releases { as_saved_by }

// One copy of a child, and the name that it signs with.
data Copy { source: Text, pupil: Pupil }

fn sisa(source: Str) -> Copy { Copy { source, pupil: Pupil("Sisa", :highland, 1) } }

fn saved(edit from: Copy) -> Pupil {
  from.pupil.sign(from.source)
  from.pupil
}

// Returns whether anything changed.
fn bring_in(edit to: Copy, filed: Pupil) -> Bool {
  before = saved(edit to)
  to.pupil.merge(filed, 7)
  to.pupil != before
}

fn carry(edit from: Copy, edit to: Copy) { _ = bring_in(edit to, saved(edit from)) }

test "solved problems and own fixes add up, however often they're carried" {
  var phone = sisa("phone"), tablet = sisa("tablet")
  for _ in 0..2 { solve(edit tablet.pupil) }
  for stroke in strokes("0") { phone.pupil.write(stroke) }
  solve(edit phone.pupil)
  for _ in 0..2 {
    carry(edit tablet, edit phone)
    carry(edit phone, edit tablet)
  }

  for side in [phone, tablet] {
    expect (side.pupil.solved, side.pupil.self_corrections) == (3, 1)
  }
}

test "she goes on from a file that carried on from her last marked step" {
  var phone = sisa("phone"), tablet = sisa("tablet")
  solve_step(edit tablet.pupil)
  first = saved(edit tablet)
  expect bring_in(edit phone, first) and phone.pupil.work == tablet.pupil.work

  subtract_wrongly(edit phone.pupil)
  for stroke in strokes("!4") { tablet.pupil.write(stroke) }
  carry(edit phone, edit tablet)
  expect tablet.pupil.work == phone.pupil.work and not bring_in(edit tablet, first)
}

test "writing, handing in half a step or repeating a try isn't a marked step" {
  var phone = sisa("phone"), tablet = sisa("tablet")
  subtract_wrongly(edit tablet.pupil)
  carry(edit tablet, edit phone)
  subtract_wrongly(edit phone.pupil)
  expect hand_in(edit phone.pupil, "1") == :unfinished
  expect not bring_in(edit tablet, saved(edit phone))

  solve_step(edit tablet.pupil)
  carry(edit tablet, edit phone)
  expect phone.pupil.work == tablet.pupil.work
}

test "working on two devices leaves her a problem on each, even if one try was free" {
  var phone = sisa("phone"), tablet = sisa("tablet")
  expect hand_in(edit tablet.pupil, "11r0") == :slip(:product)
  carry(edit tablet, edit phone)
  expect hand_in(edit phone.pupil, "12r0") == :slip(:product)
  kept = copy phone.pupil.work
  for solved in 1..=2 {
    solve(edit tablet.pupil)
    carry(edit tablet, edit phone)
    carry(edit phone, edit tablet)
    expect phone.pupil.work == kept and phone.pupil.solved == solved
    expect tablet.pupil.work.is_untouched()
  }
}

test "the same counts from before :files on two devices are different work" {
  text = json.encode(sisa("").pupil).replace(`"solved":0`, `"solved":5`)
  var phone = Copy { source: "phone", pupil: json.decode<Pupil>(text) }
  var tablet = Copy { ..phone, source: "tablet" }
  kept = copy phone.pupil.work
  solve(edit tablet.pupil)
  for _ in 0..2 { carry(edit tablet, edit phone) }
  expect phone.pupil.solved == 11 and phone.pupil.work == kept
}

const zeros = Target { level: :valley, difficulty: :zero, index: 1 }
const products = Target { level: :summit, difficulty: :product, index: 0 }

// She has had a step marked on each, so neither will go on from the other.
fn apart(source: Str) -> Copy {
  var side = sisa(source)
  solve_step(edit side.pupil)
  side
}

test "the teacher's choices outlast each file that she goes on from, until it has had them" {
  var phone = sisa("phone"), tablet = sisa("tablet")
  phone.pupil.change_level(:summit, 1)
  phone.pupil.assign(zeros, 1)
  for _ in 0..2 {
    solve_step(edit tablet.pupil)
    carry(edit tablet, edit phone)
    expect phone.pupil.work == tablet.pupil.work and phone.pupil.level == :summit
    expect phone.pupil.assigned_work() == Assignment { target: zeros, left: 3 }
  }

  carry(edit phone, edit tablet)
  for _ in 0..2 { solve(edit tablet.pupil) }
  tablet.pupil.change_level(:valley, 1)
  carry(edit tablet, edit phone)
  expect phone.pupil.level == :valley and phone.pupil.assigned_work()?.left == 2
}

test "an older file doesn't bring back a choice that was replaced or finished" {
  var phone = apart("phone"), tablet = apart("tablet")
  phone.pupil.change_level(:summit, 1)
  phone.pupil.assign(zeros, 1)
  older = saved(edit phone)
  phone.pupil.change_level(:valley, 1)
  is_replaced = each(true, false)
  if is_replaced {
    phone.pupil.assign(products, 1)
  } else {
    for _ in 0..4 { solve(edit phone.pupil) }
  }

  carry(edit phone, edit tablet)
  expect not bring_in(edit tablet, older) and tablet.pupil.level == :valley
  expect tablet.pupil.assigned_work()?.target == (if is_replaced { some(products) } else { none })
}

test "an assignment that's known to be replaced is over on a copy that had it, and isn't passed on" {
  var phone = apart("phone"), tablet = apart("tablet"), third = apart("third")
  phone.pupil.assign(zeros, 1)
  carry(edit phone, edit tablet)
  phone.pupil.assign(products, 1)
  for _ in 0..4 { solve(edit phone.pupil) }
  carry(edit phone, edit tablet)
  carry(edit tablet, edit third)
  expect tablet.pupil.assigned_work() is none and third.pupil.assigned_work() is none
}

test "of two levels that were set apart, the one that's carried first stands on both" {
  var phone = sisa("phone"), tablet = sisa("tablet")
  phone.pupil.change_level(:summit, 1)
  tablet.pupil.change_level(:valley, 1)
  older = saved(edit tablet)
  carry(edit phone, edit tablet)
  carry(edit tablet, edit phone)
  expect not bring_in(edit phone, older)
  expect (phone.pupil.level, tablet.pupil.level) == (Level.summit, Level.summit)
}

test "an assignment that the release :tries left half done travels with what's left, once" {
  var given = sisa("").pupil
  given.assign(zeros, 1)
  solve(edit given)
  var phone = Copy { source: "phone", pupil: as_saved_by(:tries, given) }, tablet = apart("tablet")
  carry(edit phone, edit tablet)
  expect tablet.pupil.assigned_work() == Assignment { target: zeros, left: 2 }
  for _ in 0..2 { solve(edit tablet.pupil) }
  expect not bring_in(edit tablet, saved(edit phone))
}

fn to_do(side: Copy) -> Int { side.pupil.assigned_work()?.left else 0 }

test "a begun problem of the same kind doesn't count toward a new assignment" {
  var phone = sisa("phone"), tablet = apart("tablet")
  phone.pupil.assign(zeros, 1)
  solve_step(edit phone.pupil)
  phone.pupil.assign(zeros, 2)
  expect to_do(phone) == 3

  carry(edit phone, edit tablet)
  for _ in 0..2 { solve(edit tablet.pupil) }
  carry(edit tablet, edit phone)
  for left in [2, 2, 1, 0] {
    expect to_do(phone) == left and (phone.pupil.reason == :teacher) == (left > 0)
    solve(edit phone.pupil)
  }
}

test "files that cross end neither of two assignments, and a begun problem counts toward its own" {
  var phone = sisa("phone"), tablet = apart("tablet")
  phone.pupil.assign(zeros, 1)
  solve_step(edit phone.pupil)
  tablet.pupil.assign(products, 1)
  from_phone = saved(edit phone)
  carry(edit tablet, edit phone)
  _ = bring_in(edit tablet, from_phone)

  // She finishes it on the phone, or on a device that goes on from the phone.
  if each(true, false) {
    solve(edit phone.pupil)
  } else {
    var third = sisa("third")
    carry(edit phone, edit third)
    solve(edit third.pupil)
    carry(edit third, edit phone)
  }

  carry(edit phone, edit tablet)
  carry(edit tablet, edit phone)
  expect phone.pupil.assigned_work() == Assignment { target: products, left: 3 }
  expect tablet.pupil.assigned_work() == Assignment { target: zeros, left: 2 }
}

test "her history doesn't grow with each assignment" {
  var phone = sisa("phone")
  for seed in 0..10 {
    phone.pupil.assign(zeros, seed)
    for _ in 0..3 { solve(edit phone.pupil) }
    expect json.encode(saved(edit phone).history).split_text(`"assignment":`).list().size == 4
  }
}

fn saved_before_ledger(edit side: Copy) -> Pupil {
  side.pupil = as_saved_by(:files, saved(edit side))
  side.pupil
}

test "a file of the release :files says what's left, and that's passed on" {
  var phone = apart("phone"), tablet = sisa("tablet"), third = apart("third")
  tablet.pupil.assign(zeros, 1)
  carry(edit tablet, edit phone)
  carry(edit tablet, edit third)
  done = each(0..=3)
  for _ in 0..done { solve(edit tablet.pupil) }
  file = saved_before_ledger(edit tablet)
  _ = bring_in(edit phone, file)
  carry(edit phone, edit third)
  for side in [phone, tablet, third] { expect to_do(side) == 3 - done }
  expect not bring_in(edit phone, file) and not bring_in(edit tablet, file)
}

test "a problem that the release :files left on two copies counts once, and later ones add to it" {
  var phone = sisa("phone"), tablet = sisa("tablet")
  phone.pupil.assign(zeros, 1)
  solve(edit phone.pupil)
  carry(edit phone, edit tablet)
  first = saved_before_ledger(edit phone)
  _ = saved_before_ledger(edit tablet)
  is_on_both = each(false, true)
  solve(edit phone.pupil)
  if is_on_both { solve(edit tablet.pupil) }

  carry(edit phone, edit tablet)
  carry(edit tablet, edit phone)
  for side in [phone, tablet] {
    expect to_do(side) == (if is_on_both { 0 } else { 1 })
  }

  expect not bring_in(edit phone, first)
}

test "a problem counts once if it comes back from a device that hasn't been updated" {
  var phone = sisa("phone")
  phone.pupil.assign(zeros, 1)
  solve(edit phone.pupil)
  var tablet = Copy { source: "tablet", pupil: saved(edit phone) }
  solve(edit tablet.pupil)
  _ = bring_in(edit phone, saved_before_ledger(edit tablet))
  expect to_do(phone) == 1
}

// As the release :files saved him, once the tablet's three problems had been carried to the phone.
fn inti(source: Str, problem: Str) -> Copy {
  pupil = json.decode<Pupil>(
    `{"name": "Inti", "level": "valley", "solved": 5, `
      + problem
      + `, "history": {`
      + `"solved": {"shares": {"phone": 1, "tablet": 4}}, "path": {"shares": {"`
      + source
      + `": 1}}, "assignments": {"known": {"shares": {"phone": 1}},`
      + `"latest": {"source": "phone", "number": 1}}}}`
  )

  Copy { source, pupil }
}

test "work that the release :files wrongly left to do goes with the next file, but not an old one" {
  target = json.encode(zeros)
  var phone = inti(
    "phone",
    `"work": {"problem": {"dividend": 3208, "divisor": 8}}, "reason": "teacher", "target": `
      + "{target}, \"assignment\": \{\"target\": {target}, \"left\": 2}",
  )

  var tablet =
    inti("tablet", `"work": {"problem": {"dividend": 2416, "divisor": 4}}, "target": ` + target)
  expect not bring_in(edit phone, tablet.pupil) and to_do(phone) == 3
  carry(edit phone, edit tablet)
  carry(edit tablet, edit phone)
  for side in [phone, tablet] { expect to_do(side) == 0 and side.pupil.reason != :teacher }
}
