// Made-up children, so that a visitor can see the teacher's desk in use. They work real problems
// stroke by stroke, so what the desk says about them comes from the same rules as for anyone.
import ./builder { Level, Target }
import ./classroom { Classroom }
import ./difficulty { Difficulty }
import ./division { Step }
import ./draft { Part }
import ./pupil { Pupil }

table Child | called: Str | level: Level | habit: Difficulty | clean: Int | slips: Int {
  sisa      | "Sisa"      | :highland    | :zero             | 6          | 3
  inti      | "Inti"      | :hillside    | :zero             | 3          | 2
  killa     | "Killa"     | :summit      | :trial_guess      | 9          | 2
  mateo     | "Mateo"     | :valley      | :large_remainder  | 2          | 2
  rosa      | "Rosa"      | :highland    | :subtraction      | 5          | 1
  wayra     | "Wayra"     | :summit      | :product          | 12         | 0
}

// Does nothing to a class that has pupils, so that it can't add strangers to a real one.
pub fn add_sample_class(edit room: Classroom) {
  claim if not old room.pupils.is_empty() { identical(room, old room) }
  claim room.next_id >= old room.next_id

  if not room.pupils.is_empty() { return }
  for seed, child in Child.all {
    id = room.enroll(child.called, child.level, seed) catch _ { panic("the names are all good") }
    room.sample_ids.push(id)
    if edit room.pupils.get(id) is some(pupil) { act_out(child, edit pupil, seed * 100) }
  }
}

fn act_out(child: Child, edit pupil: Pupil, seed: Size) {
  for turn in 0..child.clean + child.slips {
    if turn == child.clean { pupil.assign(Target.near(child.level, child.habit, 1), seed) }
    while pupil.work.current_step() is some(step) {
      if pupil.work.lines.size == 1 and turn >= child.clean {
        stumble(edit pupil, step, child.habit)
      }

      if pupil.work.lines.size == 0 and turn % 3 == 0 {
        write(edit pupil, :digit, step.digit() - 1)
      }

      hand_in(edit pupil, step.digit(), step.product(), step.remainder())
    }

    pupil.go_on(seed + turn)
  }
}

fn stumble(edit pupil: Pupil, step: Step, habit: Difficulty) {
  (digit, product, remainder) = (step.digit(), step.product(), step.remainder())
  match habit {
    :trial_guess => hand_in(edit pupil, digit + 1, product + step.divisor, step.divisor - remainder)
    :subtraction => hand_in(edit pupil, digit, product, remainder + 10)
    :zero => _ = pupil.hand_in()
    :large_remainder =>
      hand_in(edit pupil, digit - 1, product - step.divisor, remainder + step.divisor)
    :product => hand_in(edit pupil, digit, product - 2, remainder + 2)
  }
}

fn hand_in(edit pupil: Pupil, digit: Int, product: Int, remainder: Int) {
  write(edit pupil, :digit, digit)
  write(edit pupil, :product, product)
  write(edit pupil, :remainder, remainder)
  _ = pupil.hand_in()
}

fn write(edit pupil: Pupil, part: Part, number: Int) {
  pupil.write(:move_to(part))
  for figure in "{number}".bytes { pupil.write(:write(Int(figure - '0'), :from_left)) }
}
