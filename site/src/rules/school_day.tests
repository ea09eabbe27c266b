// Plays a day in a class of two, and compares the teacher's desk with a plain diary of what
// happened.
import json
import ./builder { Level, Target }
import ./classroom { Classroom, Group }
import ./difficulty { Difficulty }
import ./division { Step }
import ./draft { Stroke }
import ./marking { Attempt }
import ./pupil { Pupil }
import ../testing/pencil { hand_in, solve, solve_step }

type Child = sisa | inti

type Move =
  | stumble(Difficulty, tries: Tries)
  | scribble(Stroke)
  | do_a_step
  | do_problems(Few)
  | get_assigned(Target)
  | change_level(Level)
  | get_level_from_teacher(Level)

type Few = Int where 1 <= it <= 3

// How far off each of a run of tries is. With so few choices, she often repeats one.
type Tries = List<Few> where it.size <= 4
type Event = move(Child, Move) | explain(Difficulty) | put_back(Child) | reload
type Day = List<Event> where it.size <= 40

// A wrong try is at a step of a child's nth problem.
type Entry =
  | tried(problem: Int, step: Int, numbers: Attempt)
  | solved_cleanly
  | explained
  | gave_way

type Diary = List<(Child, Difficulty, Entry)>

// Her open slips, and how many clean problems she has done since the last, if there was one.
fn tally(diary: Diary, child: Child, difficulty: Difficulty) -> (Int, Int?) {
  var open = 0, tries = Map<(Int, Int), Int>()
  var clean: Int? = none
  var last_try: Entry? = none
  for (who, kind, entry) in diary {
    if who != child or last_try == entry { continue }
    if entry is :tried(_, _, _) { last_try = entry }
    if kind != difficulty { continue }
    match entry {
      :tried(problem, step, _) => {
        tries.get_or_insert((problem, step), 0) += 1
        if tries.get((problem, step)) != 2 {
          open += 1
          clean = 0
        }
      }
      :solved_cleanly => clean = clean.map(count => count + 1)
      :explained => open = 0
      :gave_way => continue
    }

    if clean == 3 { open = 0 }
  }

  (open, clean)
}

// Putting her back strikes her latest explanation out of the diary.
fn as_if_absent(take diary: Diary, child: Child) -> Diary {
  if diary.find_last_where(((who, _, entry)) => who == child and entry == :explained) is some(at) {
    _ = diary.remove(at)
  }

  diary
}

// Whether she'd have more open slips if she had missed her latest explanation.
fn has_slips_to_get_back(diary: Diary, child: Child, difficulty: Difficulty) -> Bool {
  tally(as_if_absent(diary, child), child, difficulty).0 > tally(diary, child, difficulty).0
}

fn keys_for(difficulty: Difficulty, step: Step, off_by: Few) -> Text {
  (digit, partial, divisor) = (step.digit(), step.partial, step.divisor)
  (high, low) = (min(digit + off_by, 9), max(digit - off_by, 0))
  match difficulty {
    :zero => ""
    :product => "{digit}{digit * divisor + off_by}r0"
    :trial_guess if high > digit => "{high}{high * divisor}r0"
    :large_remainder if low < digit => "{low}{low * divisor}r{partial - low * divisor}"
    else => "{digit}{digit * divisor}r{partial - digit * divisor + off_by}"
  }
}

fn nth_problem(pupil: Pupil, child: Child, diary: Diary) -> Int {
  pupil.solved + diary.count(((who, _, entry)) => who == child and entry == :gave_way)
}

fn finish_problem(edit pupil: Pupil, child: Child, edit diary: Diary) {
  for difficulty in Difficulty.all {
    has_slipped = diary.any(((who, kind, entry)) => {
      :tried(problem, _, _) = entry else return false
      (who, problem, kind) == (child, nth_problem(pupil, child, diary), difficulty)
    })

    if difficulty.is_in(pupil.work.problem) and not has_slipped {
      diary.push((child, difficulty, :solved_cleanly))
    }
  }

  solve(edit pupil)
}

fn play(edit pupil: Pupil, child: Child, move: Move, edit diary: Diary) {
  step = pupil.work.current_step() else panic("she goes on as soon as she has finished")
  (nth, index) = (nth_problem(pupil, child, diary), pupil.work.lines.size)
  match move {
    :stumble(habit, tries) => for off_by in tries {
      verdict = hand_in(edit pupil, keys_for(habit, step, off_by))
      expect verdict != :right
      if verdict is :slip(kind) {
        diary.push((child, kind, :tried(nth, index, pupil.work.draft.attempt())))
      }
    }
    :scribble(stroke) => pupil.write(stroke)
    :do_a_step if pupil.work.problem.has_step(index + 1) => solve_step(edit pupil)
    :do_a_step => finish_problem(edit pupil, child, edit diary)
    :do_problems(count) => for _ in 0..count { finish_problem(edit pupil, child, edit diary) }
    :get_assigned(target) => pupil.assign(target, diary.size)
    :change_level(level) => pupil.change_level(level, diary.size)
    :get_level_from_teacher(level) => {
      if index == 0 and pupil.reason != :teacher and Int(pupil.target.level) > Int(level) {
        diary.push((child, pupil.target.difficulty, :gave_way))
      }

      pupil.set_level_as_teacher(level, diary.size)
    }
  }
}

test "the teacher's desk agrees with a diary of the day" (day: Day, seed: Size) {
  var room = Classroom {}, diary = Diary(), noted = List<Child>(), topic = Difficulty.product
  ids = Child.all.map(child => room.enroll(child.name, :highland, seed))

  // Both children begin on the short list, or a random day would seldom get them there. For the
  // same reason, half of the days go on with an explanation.
  opening = Child.all.flat_map(child => [
    Event.move(child, :stumble(:product, [1])),
    :move(child, :do_a_step),
    :move(child, :stumble(:product, [1])),
  ])
  lesson: List<Event> = if seed % 2 == 0 { [] } else { [:explain(:product)] }
  for event in opening + lesson + day {
    match event {
      :move(child, move) => {
        edit pupil = room.pupils.get(ids[Int(child)]) else panic("nobody leaves")
        play(edit pupil, child, move, edit diary)
      }
      :explain(difficulty) => if room.groups().first_where(it => it.difficulty == difficulty)
          is some(group) {
        room.note_explanation(group)
        topic = difficulty
        noted = Child.all.filter(child => tally(diary, child, difficulty).0 >= 2)
        for child in noted { diary.push((child, difficulty, :explained)) }
      }
      :put_back(child) => {
        room.put_back(ids[Int(child)])
        if noted.has(child) { diary = as_if_absent(diary, child) }
        noted.retain(other => other != child)
      }
      :reload => room = json.decode<Classroom>(json.encode(room))
    }

    noted.retain(child => has_slips_to_get_back(diary, child, topic))
    note = Group { difficulty: topic, ids: noted.map(child => ids[Int(child)]) }
    expect room.note() == if noted.is_empty() { none } else { some(note) }
    for child in Child.all {
      pupil = room.pupils.get(ids[Int(child)]) else panic("nobody leaves")
      for difficulty in Difficulty.all {
        (open, clean) = tally(diary, child, difficulty)
        skill = pupil.skill(difficulty)
        is_listed =
          room.groups().any(it => it.difficulty == difficulty and it.ids.has(ids[Int(child)]))
        expect skill.open_slips == open and is_listed == (open >= 2)
        expect (skill.standing() == :practicing) == (open < 2 and (clean else 3) < 3)
      }
    }
  }
}
