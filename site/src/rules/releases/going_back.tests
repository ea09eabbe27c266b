// One device goes back and forth between releases, while a plain record numbers each solved
// problem.
import json
import random
import ../assignment { Assignment }
import ../builder { Level, Target }
import ../class_file { read_file, save }
import ../difficulty { Difficulty }
import ../gathering { News, bring_in, news_in }
import ../sample_class { add_sample_class }
import ../../testing/pencil { hand_in, solve, solve_step, strokes }
import ../../testing/releases { Earlier, as_read_by, as_saved_by, earlier_releases }

type Child = sisa | inti
type Few = Int where 1 <= it <= 3

// A child joins at her first move.
type Move =
  | work(Child, Few)
  | stumble(Child, off_by: Few)
  | scribble(Child)
  | assign(Child)
  | explain
  | put_back(Child)
  | save_a_file
  | hear_from_the_phone

type Moves = List<Move> where it.size <= 6

// Some moves on today's page, and then some in an earlier release.
type Term = List<(Moves, Earlier, Moves)> where it.size <= 4

data Device {
  saved: Classroom = Classroom {},
  spare: Classroom? = none,
  first: Classroom = Classroom {},
}

data World {
  phone: Classroom = Classroom {},
  // Whose each solved problem is, among those that this device has heard of.
  solved: List<Child> = [],
  // Each file that this device has saved or brought in, and the release that it was in then.
  files: List<(Text, Release?)> = [],
  has_put_back: Bool = false,
}

fn Device.open(edit self) -> Classroom {
  @keep(caught_up(@saved, @spare, @first, "new"))
  @saved
}

fn Device.keep(edit self, room: Classroom) {
  @saved = json.decode<Classroom>(json.encode(room))
  @spare = @saved
}

fn id_of(room: Classroom, child: Child) -> Int? {
  room.pupils.keys().first_where(id => room.pupils[id].name == child.name)
}

fn seated(edit room: Classroom, child: Child) -> Int {
  id_of(room, child) else room.enroll(child.name, :valley, 1)
}

fn as_read(release: Release?, text: Text) -> Text {
  if release is some(earlier) { as_read_by(earlier, text) } else { text }
}

// `release` is none on today's page.
fn World.play(edit self, edit room: Classroom, move: Move, release: Release?) {
  has_files = release is not some(earlier) or earlier.has(:files)
  name = "file-{@files.size}"
  match move {
    :work(child, count) => for _ in 0..count {
      id = seated(edit room, child)
      solve(edit room.pupils[id])
      @solved.push(child)
    }
    :stumble(child, off_by) => for extra in 0..off_by {
      id = seated(edit room, child)
      step = room.pupils[id].work.current_step() else panic("she always goes on")
      wrong = step.remainder() + off_by + extra
      _ = hand_in(edit room.pupils[id], "{step.digit()}{step.product()}r{wrong}")
    }
    :scribble(child) => {
      id = seated(edit room, child)
      room.pupils[id].write(strokes("4")[0])
    }
    :assign(child) => {
      id = seated(edit room, child)
      room.pupils[id].assign(Target { level: :valley, difficulty: :subtraction, index: 0 }, 1)
    }
    :explain => if room.groups().first() is some(group) { room.note_explanation(group) }
    :put_back(child) => if id_of(room, child) is some(id) {
      @has_put_back = @has_put_back or room.note() is not none
      room.put_back(id)
    }
    :save_a_file => if has_files {
      @files.push((as_read(release, json.encode(save(edit room, name))), release))
    }
    :hear_from_the_phone => if has_files {
      id = seated(edit @phone, :sisa)
      solve(edit @phone.pupils[id])
      text = json.encode(save(edit @phone, "phone"))
      bring_in(edit room, read_file(as_read(release, text)), name, 1)
      @solved.push(:sisa)
      @files.push((text, release))
    }
  }
}

fn World.check(self, room: Classroom) {
  var here = copy room, other = Classroom {}
  latest = read_file(json.encode(save(edit here, "latest")))
  for (text, release) in @files {
    if release is none { expect news_in(room, read_file(text), "unused") == News {} }
    bring_in(edit other, read_file(text), "other", 1)
  }

  // A device that's given all of those files ends up with the same counts.
  bring_in(edit other, latest, "other", 1)
  expect room.pupils.size == Child.all.count(child => id_of(room, child) is not none)
  for child in Child.all {
    solved = @solved.count(whose => whose == child)
    for side in [room, other] {
      expect (id_of(side, child).map(id => side.pupils[id].solved) else 0) == solved
    }

    if not @has_put_back { expect open_slips(other, child) == open_slips(room, child) }
  }
}

fn open_slips(room: Classroom, child: Child) -> Int {
  id_of(room, child).map(id => room.pupils[id].skill(:subtraction).open_slips) else 0
}

// What the screens show of each child.
fn shown(room: Classroom) -> List<Text> {
  room.pupils.map((id, pupil) => {
    skills = Difficulty.all
      .map(kind => pupil.skill(kind))
      .map(
        skill => (
          skill.open_slips,
          skill.clean_problems_needed,
          skill.has_been_met,
          skill.latest_slip,
        )
      )
    "{id} {pupil.name} {json.encode((skills, pupil.work.problem, pupil.work.lines))}"
  })
}

fn play_term(term: Term) {
  var device = Device {}, world = World {}
  for (today, release, earlier) in term {
    var room = device.open()
    for move in today { world.play(edit room, move, none) }
    device.keep(room)

    var there = as_saved_by(release, if release == :first { device.first } else { device.saved })
    for move in earlier {
      world.play(edit there, move, release)
      there = as_saved_by(release, there)
    }

    if release == :first { device.first = there } else { device.saved = there }
    back = device.open()
    world.check(back)
    if release != :first { expect shown(back) == shown(there) }

    // Only a later explanation, putting back or practice takes a child out of the note.
    if not earlier.any(move => move is :explain | :put_back(_)) {
      for id in room.note()?.ids else [] {
        has_practiced = earlier.any(move => move is :work(_, _) | :hear_from_the_phone)
        expect has_practiced or (back.note()?.ids else []).has(id)
      }
    }

    if earlier.is_empty() { expect back == room }
  }
}

test "whichever releases open, nothing is lost and nothing counts twice" (term: Term) {
  set_time_limit(120s)
  play_term(term)
}

// A generated term seldom has an explanation to lose.
test "nor is it when there's a note, whether or not a file has it" (has_file: Bool, term: Term) {
  set_time_limit(120s)
  [(_, release, earlier), ..] = term else return
  opening: List<Move> = [:stumble(:sisa, 3), :stumble(:inti, 3), :assign(:sisa), :explain]
  today = opening + (if has_file { [Move.save_a_file] } else { [] })
  play_term([(Moves(today), release, earlier)] + term[1..])
}

fn busy_moves(edit dice: random.Rng) -> Moves {
  Moves(List.filled_by(dice.below(7), _ => {
    child = if dice.below(4) == 0 { Child.inti } else { :sisa }
    match dice.below(12) {
      0..=2 => Move.stumble(child, Few(1 + dice.below(3)))
      3 | 4 => :explain
      5 => :put_back(child)
      6 | 7 => :work(child, Few(1 + dice.below(3)))
      8 => :assign(child)
      9 => :hear_from_the_phone
      else => :save_a_file
    }
  }))
}

test "nor in a term that's full of slips, explanations and files" (seed: Size) {
  set_time_limit(120s)
  var dice = random.new(seed)
  releases = earlier_releases()
  play_term(Term(List.filled_by(4, _ => {
    (busy_moves(edit dice), releases[dice.below(releases.size)], busy_moves(edit dice))
  })))
}

// Sisa has solved one problem, and was explained to. That's in a file, and Inti hasn't joined.
fn device_with_a_note() -> (Device, World) {
  var device = Device {}, world = World {}, room = device.open()
  for move in [Move.work(:sisa, 1), :stumble(:sisa, 3), :explain, :save_a_file] {
    world.play(edit room, move, none)
  }

  device.keep(room)
  (device, world)
}

fn Device.visit(edit self, release: Release, work: fn(edit Classroom)) {
  var there = as_saved_by(release, @saved)
  work(edit there)
  @saved = as_saved_by(release, there)
}

test "two earlier releases may open in a row" {
  (left, known) = device_with_a_note()
  var device = left, world = known
  for release in [each(earlier_releases()[1..]), each(earlier_releases()[1..])] {
    device.visit(release, there => world.play(edit there, :work(:sisa, 1), release))
  }

  back = device.open()
  world.check(back)
  expect back.note()?.ids == [1]
}

test "the note outlasts a file that's saved in an earlier release" {
  (left, known) = device_with_a_note()
  var device = left, world = known
  release = each(Release.files, :ledger, :put_back)
  device.visit(
    release,
    there => for move in [Move.work(:sisa, 1), :stumble(:sisa, 1), :save_a_file] {
      world.play(edit there, move, release)
    },
  )

  var back = device.open()
  back.put_back(1)
  expect open_slips(back, :sisa) == 3
}

test "a child who's removed in an earlier release comes back, with her work if she joined again" {
  (left, known) = device_with_a_note()
  var device = left, world = known
  (release, joins_again) = (each(earlier_releases()[1..]), each(false, true))
  device.visit(release, there => {
    there.remove([1])
    if joins_again { world.play(edit there, :work(:sisa, 2), release) }
  })

  world.check(device.open())
}

test "a real child who joins in place of the sample class isn't taken for a made-up one" {
  var device = Device {}, room = device.open()
  add_sample_class(edit room)
  device.keep(room)
  device.visit(:tries, there => {
    there.remove(room.sample_ids)
    _ = there.enroll("Sisa", :valley, 1)
  })

  var back = device.open()
  back.remove(room.sample_ids)
  expect back.pupils.map((id, pupil) => "{id} {pupil.name} {pupil.solved}") == ["7 Sisa 0"]
}

test "a level, an assignment and a problem from before files travel like any others" {
  var device = device_with_a_note().0, phone = Classroom {}
  bring_in(edit phone, save(edit device.saved, "unused"), "phone", 1)
  target = Target { level: :summit, difficulty: :zero, index: 1 }
  has_a_step = each(false, true)
  device.visit(:tries, there => {
    there.layout = :roof
    there.pupils[1].change_level(:hillside, 1)
    there.pupils[1].assign(target, 1)
    if has_a_step { solve_step(edit there.pupils[1]) }
  })

  var back = device.open()
  bring_in(edit phone, save(edit back, "unused"), "phone", 1)
  sisa = phone.pupils[1]
  expect back.layout == :roof and sisa.level == :hillside
  expect sisa.assigned_work() == Assignment { target, left: 3 } and sisa.work == back.pupils[1].work
}

test "a problem that she finishes in the first release isn't left for her to finish again" {
  var device = Device {}
  _ = device.first.enroll("Sisa", :valley, 1)
  solve_step(edit device.first.pupils[1])
  device.saved = device.first
  _ = device.open()
  solve(edit device.first.pupils[1])
  sisa = device.open().pupils[1]
  expect sisa.solved == 1 and sisa.work.is_untouched()
}
