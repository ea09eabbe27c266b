// Passes files among three devices, and compares Sisa on each with a plain record, which gives each
// thing that ever happened a number of its own, and keeps them all.
import json
import ./builder { Level, Target }
import ./class_file { read_file, save }
import ./classroom { Classroom }
import ./difficulty { Difficulty }
import ./gathering { News, bring_in, news_in }
import ./pencil { hand_in, solve_step }
import ./pupil { Pupil }
import ./work { Slip }

type Device = phone | tablet | laptop
type Few = Int where 1 <= it <= 3
type Habit = product | subtraction

type Move =
  | stumble(Habit, off_by: Few)
  | do_a_step(has_own_fix: Bool)
  | do_problems(Few)
  | hear_explanation(Habit)
  | get_assigned(Target)
  | change_level(Level)

// A device's turn is a move, and then perhaps something with a file.
type Errand = save_it | carry_to(Device) | bring_in_old(u8) | join_again
type Week = List<(Device, Move, Errand?)> where it.size <= 30

data Practice {
  slips: Set<Int> = Set(),
  cleared: Set<Int> = Set(),
  latest: Slip? = none,
  needed: Int = 0,
  is_met: Bool = false,
}

data Orders { had: Set<Int> = Set(), replaced: Set<Int> = Set(), last: Int? = none }

data Record {
  // The own fixes in each problem that she solved.
  solved: Map<Int, Int> = Map(),
  practice: List<Practice> = List.filled(5, Practice {}),
  marked_steps: List<Int> = [],
  levels: Orders = Orders {},
  assignments: Orders = Orders {},
}

data Desk { room: Classroom, record: Record = Record {}, files_met: List<Int> = [] }
data Carried { text: Text, sisa: Pupil, record: Record }

fn union(one: Set<Int>, other: Set<Int>) -> Set<Int> {
  var both = one
  for number in other { _ = both.add(number) }
  both
}

fn Orders.make(edit self, number: Int) {
  self = Orders { had: union(@had, Set.of([number])), replaced: @had, last: number }
}

fn Orders.hear(edit self, other: Orders, is_unfinished: Bool) -> Bool {
  @replaced = union(@replaced, other.replaced)
  is_due = is_unfinished and other.last is some(last) and not union(@had, @replaced).has(last)
  @had = union(@had, other.had)
  if is_due { @last = other.last }
  is_due
}

fn add_up(here: Practice, filed: Practice) -> Practice {
  slips = union(here.slips, filed.slips)
  var both = Practice {
    ..here,
    slips,
    cleared: union(here.cleared, filed.cleared),
    is_met: here.is_met or filed.is_met,
  }

  if slips != here.slips {
    both.latest = filed.latest
    both.needed = if slips == filed.slips { filed.needed } else { max(here.needed, filed.needed) }
  } else if slips == filed.slips {
    both.needed = min(here.needed, filed.needed)
  }

  both
}

// Also returns the copy that she goes on from, with the choices applied, and whether one was a
// level.
fn gathered(sisa: Pupil, here: Record, file: Carried) -> (Record, Pupil, Bool) {
  filed = file.record
  carried_on = if here.marked_steps.last() is some(last) {
    filed.marked_steps.has(last) and filed.marked_steps.last() != last
  } else {
    not filed.marked_steps.is_empty()
  }

  var hers = if carried_on { file.sisa } else { sisa }
  var record = if carried_on { filed } else { here }
  other = if carried_on { Carried { ..file, sisa, record: here } } else { copy file }
  for number, fixes in other.record.solved { record.solved[number] = fixes }
  record.practice = List.filled_by(5, kind => add_up(here.practice[kind], filed.practice[kind]))

  has_new_level = record.levels.hear(other.record.levels, true)
  if has_new_level { hers.set_level(other.sisa.level, 1) }
  due = other.sisa.assigned_work()
  if record.assignments.hear(other.record.assignments, due is not none) and due is some(given) {
    hers.assign(given.target, 1)
  }

  (record, hers, has_new_level)
}

fn do_a_step(edit sisa: Pupil, edit record: Record, number: Int) {
  solve_step(edit sisa)
  record.marked_steps.push(number)
  if not sisa.work.is_finished() { return }
  record.solved[number] = sisa.work.self_corrections()
  for difficulty in Difficulty.all {
    if not difficulty.is_in(sisa.work.problem) or sisa.work.has_stumbled_on(difficulty) { continue }
    edit practice = record.practice[Int(difficulty)]
    practice.is_met = true
    practice.needed = max(0, practice.needed - 1)
    if practice.needed == 0 { practice.cleared = practice.slips }
  }

  sisa.go_on(number)
}

table kind_of(habit: Habit) -> Difficulty {
  :product     => :product
  :subtraction => :subtraction
}

// A move may use the numbers from `number` up to the next hundred.
fn play(edit sisa: Pupil, edit record: Record, move: Move, number: Int) {
  step = sisa.work.current_step() else panic("she goes on as soon as she has finished")
  match move {
    :stumble(habit, off_by) => {
      (last_try, before) = (copy sisa.work.flagged, sisa.skill(kind_of(habit)).open_slips)
      product = step.product() + (if habit == :product { off_by } else { 0 })
      _ = hand_in(edit sisa, "{step.digit()}{product}r{step.remainder() + off_by}")
      if sisa.work.flagged != last_try { record.marked_steps.push(number) }
      if sisa.skill(kind_of(habit)).open_slips == before { return }
      edit practice = record.practice[Int(kind_of(habit))]
      practice = Practice { ..practice, latest: sisa.work.flagged, needed: 3, is_met: true }
      _ = practice.slips.add(number)
    }
    :do_a_step(has_own_fix) => {
      if has_own_fix { _ = hand_in(edit sisa, "{(step.digit() + 1) % 10}1") }
      do_a_step(edit sisa, edit record, number)
    }
    :do_problems(count) => {
      goal = sisa.solved + count
      for offset in 0..100 {
        if sisa.solved < goal { do_a_step(edit sisa, edit record, number + offset) }
      }
    }
    :hear_explanation(habit) => {
      sisa.note_explanation(kind_of(habit))
      edit practice = record.practice[Int(kind_of(habit))]
      practice.cleared = practice.slips
    }
    :get_assigned(target) => {
      sisa.assign(target, number)
      record.assignments.make(number)
    }
    :change_level(level) => {
      sisa.set_level(level, number)
      record.levels.make(number)
    }
  }
}

fn Desk.sisa(self) -> edit Pupil { @room.pupils[@room.next_id - 1] }

fn Desk.save(edit self, edit files: List<Carried>) {
  text = json.encode(save(edit @room, "saved-{files.size}"))
  @files_met.push(files.size)
  files.push(Carried { text, sisa: @sisa(), record: @record })
}

fn Desk.bring_in(edit self, files: [Carried], index: Int, new_name: Str) {
  (record, hers, has_new_level) = gathered(@sisa(), @record, files[index])
  bring_in(edit @room, read_file(files[index].text), new_name, 1)
  sisa = @sisa()
  expect (sisa.level, sisa.assignment) == (hers.level, hers.assignment)

  // A problem that a new level replaces is built from her work on both devices.
  var expected = copy hers
  if has_new_level and hers.work.is_untouched() and hers.reason != :teacher {
    expect sisa.work.is_untouched() and sisa.reason != :teacher
    expected = copy sisa
    expected.set_level(hers.level, 1)
  }

  expect (sisa.work, sisa.reason) == (expected.work, expected.reason)
  @record = record
  @files_met.push(index)
}

fn Desk.check(self) {
  sisa = @sisa()
  expect sisa.solved == @record.solved.size
  expect sisa.self_corrections == @record.solved.values().sum()
  for difficulty in Difficulty.all {
    (skill, practice) = (sisa.skill(difficulty), @record.practice[Int(difficulty)])
    expect skill.open_slips == practice.slips.size - practice.cleared.size
    expect (skill.clean_problems_needed, skill.latest_slip) == (practice.needed, practice.latest)
    expect skill.has_been_met == practice.is_met
  }
}

test "however files are passed around, each device agrees with a plain record" (week: Week) {
  set_time_limit(120s)
  var desks = List.filled(3, Desk { room: Classroom {} }), files = List<Carried>()
  for edit desk in desks { _ = desk.room.enroll("Sisa", :highland, 1) }
  for turn, (device, move, errand) in week {
    edit desk = desks[Int(device)]
    play(edit desk.room.pupils[desk.room.next_id - 1], edit desk.record, move, turn * 100)
    match errand else continue {
      :save_it => desk.save(edit files)
      :carry_to(other) => {
        desk.save(edit files)
        desks[Int(other)].bring_in(files, files.size - 1, other.name)
      }
      :bring_in_old(pick) => if not files.is_empty() {
        desk.bring_in(files, pick % files.size, device.name)
      }
      :join_again => {
        desk.room.remove([desk.room.next_id - 1])
        _ = desk.room.enroll("Sisa", :highland, turn)
        desk = Desk { room: json.decode<Classroom>(json.encode(desk.room)) }
      }
    }

    for each_desk in desks { each_desk.check() }
  }

  for desk in desks {
    for index in desk.files_met {
      expect news_in(desk.room, read_file(files[index].text), "unused") == News {}
    }
  }
}
