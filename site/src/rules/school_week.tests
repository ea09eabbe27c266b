// Passes files among three devices, and compares Sisa on each with a plain record, which gives each
// thing that ever happened a number of its own, and keeps them all.
import json
import random
import ./assignment { Assignment }
import ./builder { Level, Target, build }
import ./class_file { read_file, save }
import ./classroom { Classroom }
import ./difficulty { Difficulty }
import ./gathering { News, bring_in, news_in }
import ./pupil { Pupil }
import ./work { Slip, Work }
import ../testing/pencil { hand_in, solve_step }

type Device = phone | tablet | laptop
type Few = Int where 1 <= it <= 3
type Habit = product | subtraction

type Move =
  | stumble(Habit, off_by: Few)
  | do_a_step(has_own_fix: Bool)
  | do_problems(Few)
  | finish_and_stay
  | hear_explanation(Habit)
  | get_put_back(Habit)
  | get_assigned(Target)
  | change_level(Level)

// A device's turn is a move, and then perhaps something with a file.
type Errand = save_it | carry_to(Device) | bring_in_old(u8) | join_again
type Turn = (Device, Move, Errand?)
type Week = List<Turn> where it.size <= 30

data Practice {
  slips: Set<Int> = Set(),
  cleared: Set<Int> = Set(),
  // Each explanation and each recovery, with the slips that were known there and then.
  clearings: Map<Int, Set<Int>> = Map(),
  // The explanations that she was put back from.
  missed: Set<Int> = Set(),
  // The latest explanation on this device, and the slips that she can get back from it.
  explanation: Int = -1,
  to_get_back: Set<Int> = Set(),
  latest: Slip? = none,
  needed: Int = 0,
  is_met: Bool = false,
}

data Orders { had: Set<Int> = Set(), replaced: Set<Int> = Set(), last: Int? = none }

data Given { number: Int, target: Target }
data Solved { own_fixes: Int, part_of: Given? }

data Record {
  solved: Map<Int, Solved> = Map(),
  practice: List<Practice> = List.filled(5, Practice {}),
  marked_steps: List<Int> = [],
  levels: Orders = Orders {},
  assignments: Orders = Orders {},
  assignment: Given? = none,
  // The assignment that the problem in front of her is one of.
  working_on: Given? = none,
}

data Desk { room: Classroom, record: Record = Record {}, files_met: List<Int> = [] }
data Carried { text: Text, sisa: Pupil, record: Record }

fn union(one: Set<Int>, other: Set<Int>) -> Set<Int> {
  var both = one
  for number in other { _ = both.add(number) }
  both
}

fn without(all: Set<Int>, others: Set<Int>) -> Set<Int> {
  var rest = Set<Int>()
  for number in all {
    if not others.has(number) { _ = rest.add(number) }
  }

  rest
}

fn Practice.clear(edit self, number: Int) {
  @clearings[number] = @slips
  @cleared = @slips
}

fn Orders.make(edit self, number: Int) {
  self = Orders { had: union(@had, Set.of([number])), replaced: @had, last: number }
}

fn Orders.hear(edit self, other: Orders, is_unfinished: Bool) -> Bool {
  @replaced = union(@replaced, other.replaced)
  is_due = is_unfinished and other.last is some(last) and not union(@had, @replaced).has(last)
  @had = union(@had, other.had)
  if is_due { @last = other.last }
  is_due
}

// Her assignment is over once three of its problems are solved, or once it's replaced.
fn Record.to_do(self) -> Assignment? {
  given = try @assignment
  done = @solved.count((_, problem) => problem.part_of == given)
  if done >= 3 or @assignments.replaced.has(given.number) { return none }
  Assignment { target: given.target, left: 3 - done }
}

fn Record.start_problem(edit self) {
  @working_on = if @to_do() is none { none } else { @assignment }
}

fn add_up(here: Practice, filed: Practice) -> Practice {
  slips = union(here.slips, filed.slips)
  var both = Practice {
    ..here,
    slips,
    missed: union(here.missed, filed.missed),
    is_met: here.is_met or filed.is_met,
  }

  for number, covered in filed.clearings {
    if both.missed.has(number) or number == here.explanation { continue }
    both.clearings[number] = covered
    both.cleared = union(both.cleared, covered)
    both.to_get_back = without(both.to_get_back, covered)
  }

  if slips != here.slips {
    both.latest = filed.latest
    both.needed = if slips == filed.slips { filed.needed } else { max(here.needed, filed.needed) }
  } else if slips == filed.slips {
    both.needed = min(here.needed, filed.needed)
  }

  both
}

// Also returns the copy that she goes on from, at her new level, and whether its problem gives way.
fn gathered(sisa: Pupil, here: Record, file: Carried) -> (Record, Pupil, Bool) {
  filed = file.record
  carried_on = if here.marked_steps.last() is some(last) {
    filed.marked_steps.has(last) and filed.marked_steps.last() != last
  } else {
    not filed.marked_steps.is_empty()
  }

  var hers = if carried_on { file.sisa } else { sisa }
  var record = if carried_on { filed } else { here }
  other = if carried_on { Carried { ..file, sisa, record: here } } else { copy file }
  for number, problem in other.record.solved { record.solved[number] = problem }
  record.practice = List.filled_by(5, kind => add_up(here.practice[kind], filed.practice[kind]))

  has_new_level = record.levels.hear(other.record.levels, true)
  if has_new_level { hers.change_level(other.sisa.level, 1) }
  if record.assignments.hear(other.record.assignments, other.record.to_do() is not none) {
    record.assignment = other.record.assignment
  }

  if not hers.work.is_untouched() { return (record, hers, false) }
  was_on = copy record.working_on
  record.start_problem()
  (record, hers, record.working_on != was_on or (has_new_level and was_on is none))
}

fn do_a_step(edit sisa: Pupil, edit record: Record, number: Int) {
  solve_step(edit sisa)
  record.marked_steps.push(number)
  if not sisa.work.is_finished() { return }
  record.solved[number] = Solved {
    own_fixes: sisa.work.self_corrections(),
    part_of: record.working_on,
  }

  for difficulty in Difficulty.all {
    if not difficulty.is_in(sisa.work.problem) or sisa.work.has_stumbled_on(difficulty) { continue }
    edit practice = record.practice[Int(difficulty)]
    practice.is_met = true
    practice.needed = max(0, practice.needed - 1)
    if practice.needed > 0 { continue }
    practice.clear(number)
    practice.to_get_back = Set()
  }
}

fn go_on(edit sisa: Pupil, edit record: Record, number: Int) {
  if sisa.work.is_finished() { record.start_problem() }
  sisa.go_on(number)
}

fn finish(edit sisa: Pupil, edit record: Record, number: Int) {
  while not sisa.work.is_finished() {
    do_a_step(edit sisa, edit record, number + sisa.work.lines.size)
  }
}

table kind_of(habit: Habit) -> Difficulty {
  :product     => :product
  :subtraction => :subtraction
}

// A move may use the numbers from `number` up to the next hundred.
fn play(edit sisa: Pupil, edit record: Record, move: Move, number: Int) {
  go_on(edit sisa, edit record, number)
  step = sisa.work.current_step() else panic("she has just gone on")
  match move {
    :stumble(habit, off_by) => {
      (last_try, before) = (copy sisa.work.flagged, sisa.skill(kind_of(habit)).open_slips)
      product = step.product() + (if habit == :product { off_by } else { 0 })
      _ = hand_in(edit sisa, "{step.digit()}{product}r{step.remainder() + off_by}")
      if sisa.work.flagged != last_try { record.marked_steps.push(number) }
      if sisa.skill(kind_of(habit)).open_slips == before { return }
      edit practice = record.practice[Int(kind_of(habit))]
      practice = Practice { ..practice, latest: sisa.work.flagged, needed: 3, is_met: true }
      _ = practice.slips.add(number)
    }
    :do_a_step(has_own_fix) => {
      if has_own_fix { _ = hand_in(edit sisa, "{(step.digit() + 1) % 10}1") }
      do_a_step(edit sisa, edit record, number)
      go_on(edit sisa, edit record, number)
    }
    :do_problems(count) => for nth in 0..count {
      finish(edit sisa, edit record, number + nth * 10)
      go_on(edit sisa, edit record, number + nth * 10)
    }
    :finish_and_stay => finish(edit sisa, edit record, number)
    :hear_explanation(habit) => {
      sisa.note_explanation(kind_of(habit))
      edit practice = record.practice[Int(kind_of(habit))]
      practice.explanation = number
      practice.to_get_back = without(practice.slips, practice.cleared)
      if not practice.to_get_back.is_empty() { practice.clear(number) }
    }
    :get_put_back(habit) => {
      sisa.put_back(kind_of(habit))
      edit practice = record.practice[Int(kind_of(habit))]
      if practice.to_get_back.is_empty() { return }
      _ = practice.missed.add(practice.explanation)
      practice.cleared = without(practice.cleared, practice.to_get_back)
      practice.to_get_back = Set()
    }
    :get_assigned(target) => {
      sisa.assign(target, number)
      record.assignment = Given { number, target }
      record.assignments.make(number)
      if sisa.work.is_untouched() { record.start_problem() }
    }
    :change_level(level) => {
      sisa.change_level(level, number)
      record.levels.make(number)
    }
  }
}

fn Desk.sisa(self) -> edit Pupil { @room.pupils[@room.next_id - 1] }

fn Desk.save(edit self, edit files: List<Carried>) {
  text = json.encode(save(edit @room, "saved-{files.size}"))
  @files_met.push(files.size)
  files.push(Carried { text, sisa: @sisa(), record: @record })
}

fn Desk.bring_in(edit self, files: [Carried], index: Int, new_name: Str) {
  (record, hers, gives_way) = gathered(@sisa(), @record, files[index])
  bring_in(edit @room, read_file(files[index].text), new_name, 1)
  sisa = @sisa()
  expect sisa.level == hers.level
  if not gives_way {
    expect (sisa.work, sisa.reason) == (hers.work, hers.reason)
  } else if record.working_on is some(given) {
    expect sisa.work == Work(build(given.target, 1))
  } else {
    // The coach's own problem is built from her work on both devices.
    var expected = copy sisa
    expected.change_level(hers.level, 1)
    expect sisa.work.is_untouched() and (sisa.work, sisa.reason) == (expected.work, expected.reason)
  }

  @record = record
  @files_met.push(index)
}

fn Desk.check(self) {
  sisa = @sisa()
  expect sisa.solved == @record.solved.size
  expect sisa.self_corrections == @record.solved.values().sum(problem => problem.own_fixes)
  expect sisa.assigned_work() == @record.to_do()
  expect (if sisa.reason == :teacher { some(sisa.target) } else { none })
    == @record.working_on?.target
  for difficulty in Difficulty.all {
    (skill, practice) = (sisa.skill(difficulty), @record.practice[Int(difficulty)])
    expect skill.open_slips == practice.slips.size - practice.cleared.size
    expect skill.explained_slips == practice.to_get_back.size
    expect (skill.clean_problems_needed, skill.latest_slip) == (practice.needed, practice.latest)
    expect skill.has_been_met == practice.is_met
  }
}

fn play_week(week: [Turn]) {
  var desks = List.filled(3, Desk { room: Classroom {} }), files = List<Carried>()
  for edit desk in desks { _ = desk.room.enroll("Sisa", :highland, 1) }
  for turn, (device, move, errand) in week {
    edit desk = desks[Int(device)]
    play(edit desk.room.pupils[desk.room.next_id - 1], edit desk.record, move, turn * 100)
    match errand else continue {
      :save_it => desk.save(edit files)
      :carry_to(other) => {
        desk.save(edit files)
        desks[Int(other)].bring_in(files, files.size - 1, other.name)
      }
      :bring_in_old(pick) => if not files.is_empty() {
        desk.bring_in(files, pick % files.size, device.name)
      }
      :join_again => {
        desk.room.remove([desk.room.next_id - 1])
        _ = desk.room.enroll("Sisa", :highland, turn)
        desk = Desk { room: json.decode<Classroom>(json.encode(desk.room)) }
      }
    }

    for each_desk in desks { each_desk.check() }
  }

  for desk in desks {
    for index in desk.files_met {
      expect news_in(desk.room, read_file(files[index].text), "unused") == News {}
    }
  }
}

test "however files are passed around, each device agrees with a plain record" (week: Week) {
  set_time_limit(120s)
  play_week(week)
}

// A generated week seldom has one assignment under way on several devices, or the same kind twice.
fn busy_week(seed: Size) -> List<Turn> {
  var dice = random.new(seed)
  List.filled_by(24, _ => {
    move: Move = match dice.below(10) {
      0 | 1 => :get_assigned(Target { level: :valley, difficulty: :zero, index: 1 })
      2 => :get_assigned(Target { level: :valley, difficulty: :product, index: 0 })
      3 | 4 => :do_a_step(false)
      5 => :finish_and_stay
      6 => :change_level(Level.all[dice.below(4)])
      else => :do_problems(1)
    }

    errand: Errand = match dice.below(4) {
      0 => :save_it
      1 => :bring_in_old(u8(dice.below(256)))
      else => :carry_to(Device.all[dice.below(3)])
    }

    (Device.all[dice.below(3)], move, some(errand))
  })
}

test "in a week full of assignments, each device shows and gives just what's left" (seed: Size) {
  set_time_limit(120s)
  play_week(busy_week(seed))
}

// Nor does it often have one explanation that travels, is taken back, and meets another.
fn week_of_explanations(seed: Size) -> List<Turn> {
  var dice = random.new(seed), device = Device.phone
  List.filled_by(40, _ => {
    move: Move = match dice.below(16) {
      0..=4 => :stumble(:subtraction, Few(1 + dice.below(3)))
      5..=8 => :hear_explanation(:subtraction)
      9..=12 => :get_put_back(:subtraction)
      13 => :get_assigned(Target { level: :valley, difficulty: :subtraction, index: 0 })
      else => :do_problems(Few(1 + dice.below(3)))
    }

    errand: Errand? = match dice.below(8) {
      0 => some(:save_it)
      1 => some(:bring_in_old(u8(dice.below(256))))
      2..=4 => some(:carry_to(Device.all[dice.below(3)]))
      else => none
    }

    if dice.below(2) == 0 { device = Device.all[dice.below(3)] }
    (device, move, errand)
  })
}

test "in a week of putting back, each slip counts once and no file reopens one" (seed: Size) {
  set_time_limit(120s)
  play_week(week_of_explanations(seed))
}
