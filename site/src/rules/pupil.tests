import ../testing/pencil { hand_in, multiply_wrongly, solve, solve_step, strokes, subtract_wrongly }

test "a child who doesn't slip meets each difficulty in turn" {
  var pupil = Pupil("Sisa", :highland, 1)
  for difficulty in Difficulty.all {
    expect (pupil.target.difficulty, pupil.reason) == (difficulty, :variety)
    solve(edit pupil)
  }

  expect pupil.solved == 5
  expect Difficulty.all.all(difficulty => pupil.skill(difficulty).standing() == :steady)
}

test "a slip brings three problems with that difficulty at that step" (seed: Size) {
  var pupil = Pupil("Sisa", :highland, seed)
  solve_step(edit pupil)
  subtract_wrongly(edit pupil)
  for _ in 0..3 {
    solve(edit pupil)
    expect pupil.skill(:subtraction).standing() == :practicing
    expect pupil.target == Target { level: :highland, difficulty: :subtraction, index: 1 }
  }

  solve(edit pupil)
  expect pupil.skill(:subtraction).standing() == :steady and pupil.reason == :variety
}

test "it takes two slips to need an explanation, and the worst comes first" {
  var pupil = Pupil("Sisa", :valley, 1)
  subtract_wrongly(edit pupil)
  multiply_wrongly(edit pupil)
  multiply_wrongly(edit pupil)
  expect pupil.skill(:product).standing() == :practicing
  solve_step(edit pupil)
  multiply_wrongly(edit pupil)
  for _ in 0..3 {
    solve(edit pupil)
    expect pupil.skill(:product).standing() == :needs_explanation
    expect pupil.target.difficulty == :product
  }

  solve(edit pupil)
  expect pupil.skill(:product).standing() == :steady
}

test "a problem only counts for the difficulties that are in it" (seed: Size) {
  var pupil = Pupil("Sisa", :valley, seed)
  has_zero = "{pupil.work.problem.quotient()}".has('0')
  solve(edit pupil)
  expect pupil.skill(:zero).standing() == (if has_zero { :steady } else { :unseen })
}

test "the teacher's three problems wait for one that's begun, and come before her own" {
  var pupil = Pupil("Sisa", :valley, 1)
  subtract_wrongly(edit pupil)
  begun = copy pupil.work
  target = Target { level: :summit, difficulty: :zero, index: 3 }
  pupil.assign(target, 2)
  expect pupil.work == begun
  for _ in 0..3 {
    solve(edit pupil)
    pupil.go_on(9)
    pupil.change_level(:hillside, 9)
    expect (pupil.target, pupil.reason) == (target, :teacher)
  }

  solve(edit pupil)
  expect pupil.reason != :teacher and pupil.target.level == :hillside
}

test "a new level replaces a problem only if it's untouched" {
  var pupil = Pupil("Sisa", :valley, 1)
  pupil.change_level(:summit, 2)
  expect pupil.work.problem.divisor >= 23
  for stroke in strokes("7!") { pupil.write(stroke) }
  pupil.change_level(:valley, 3)
  expect pupil.work.problem.divisor >= 23
  solve(edit pupil)
  expect pupil.work.problem.divisor <= 9
}

test "assigned work counts down as each problem is finished" {
  var pupil = Pupil("Sisa", :valley, 1)
  pupil.assign(Target { level: :valley, difficulty: :zero, index: 1 }, 2)
  for left in reverse 1..=3 {
    expect pupil.assigned_work()?.left == left
    while not pupil.work.is_finished() { solve_step(edit pupil) }
    expect (pupil.assigned_work()?.left else 0) == left - 1
    pupil.go_on(left)
  }

  expect pupil.assigned_work() is none
}

test "a child who rubs out a digit at every step recovers as soon as one who doesn't" (seed: Size) {
  var tidy = Pupil("Sisa", :highland, seed)
  subtract_wrongly(edit tidy)
  solve(edit tidy)
  var messy = copy tidy
  for _ in 0..3 {
    solve(edit tidy)
    while messy.work.current_step() is some(step) {
      for stroke in strokes("{(step.digit() + 1) % 10}99r9") { messy.write(stroke) }
      solve_step(edit messy)
    }

    messy.go_on(messy.solved)
    expect Difficulty.all.all(difficulty => messy.skill(difficulty) == tidy.skill(difficulty))
    expect messy.work == tidy.work and messy.reason == tidy.reason
  }

  expect messy.skill(:subtraction).standing() == :steady
  expect (tidy.self_corrections, messy.self_corrections) == (0, 9)
}

test "a slip at a step that her new level lacks is practiced at its last step" {
  var pupil = Pupil("Sisa", :summit, 1)
  for _ in 0..3 { solve_step(edit pupil) }
  subtract_wrongly(edit pupil)
  pupil.change_level(:valley, 2)
  solve(edit pupil)
  expect pupil.target == Target { level: :valley, difficulty: :subtraction, index: 2 }
}

test "her practice goes back to the step of her slip when her level has it again" {
  var pupil = Pupil("Sisa", :hillside, 1)
  for _ in 0..3 { solve_step(edit pupil) }
  subtract_wrongly(edit pupil)
  solve(edit pupil)

  // The arrow key in the teacher's list of levels passes through one that has only three steps.
  for level in [Level.highland, :summit] { pupil.change_level(level, 2) }
  expect pupil.target == Target { level: :summit, difficulty: :subtraction, index: 3 }
}

fn stumble(edit pupil: Pupil, difficulty: Difficulty) {
  if difficulty == :product { multiply_wrongly(edit pupil) } else { subtract_wrongly(edit pupil) }
}

test "of two difficulties with as many slips, the one that needs more practice comes first" {
  (earlier, later) = each((Difficulty.product, Difficulty.subtraction), (:subtraction, :product))
  var pupil = Pupil("Sisa", :highland, 1)
  stumble(edit pupil, earlier)
  solve(edit pupil)
  stumble(edit pupil, later)
  solve(edit pupil)
  expect pupil.target.difficulty == later
}

// Works a problem, and hands in `keys` wherever a 0 belongs before she writes it.
fn solve_with_zeros_as(edit pupil: Pupil, keys: fn(Int) -> Text) {
  while pupil.work.current_step() is some(step) {
    if step.digit() == 0 { expect hand_in(edit pupil, keys(step.divisor)) != :right }
    solve_step(edit pupil)
  }

  pupil.go_on(pupil.solved)
}

test "a child who has to be told at every zero stays on the list for zeros" {
  var pupil = Pupil("Sisa", :valley, 1)
  zeros = Target { level: :valley, difficulty: :zero, index: 2 }
  pupil.assign(zeros, 1)
  for _ in 0..2 { solve_with_zeros_as(edit pupil, _ => "") }
  expect pupil.skill(:zero).standing() == :needs_explanation

  // She now says that the divisor fits once.
  pupil.assign(zeros, 2)
  for _ in 0..3 { solve_with_zeros_as(edit pupil, divisor => "1{divisor}r0") }
  expect pupil.skill(:zero).standing() == :needs_explanation
}

test "a wrong product at a zero doesn't spoil it, but a wrong digit beside it does" {
  (digit, standing) = each((0, skill.Standing.steady), (9, :practicing))
  var pupil = Pupil("Sisa", :valley, 1)
  pupil.assign(Target { level: :valley, difficulty: :zero, index: 2 }, 1)
  solve_with_zeros_as(edit pupil, _ => "{digit}1r0")
  expect pupil.skill(:zero).standing() == standing
}
