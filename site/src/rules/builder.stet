// Builds a problem backward: first the step that has the difficulty, and then a dividend around it.
import json { Json }
import random { Rng }
import ./difficulty { Difficulty }
import ./division { Divisor, Problem, Step, power_of_ten }

// From the lowest to the highest.
pub table Level | step_count: Int | lowest_divisor: Divisor | highest_divisor: Divisor {
  valley        | 3               | 3                       | 9
  hillside      | 4               | 3                       | 9
  highland      | 3               | 12                      | 39
  summit        | 4               | 23                      | 98
}

pub Level is Json

// A quotient never begins with a zero, so that difficulty can't be at the first step.
pub fn first_step_for(difficulty: Difficulty) -> Int {
  if difficulty == :zero { 1 } else { 0 }
}

pub data Target is Json { level: Level, difficulty: Difficulty, index: Int }
  where first_step_for(difficulty) <= index < level.step_count

// Aims at the step nearest to `index` that can hold the difficulty at this level.
pub fn Target.near(level: Level, difficulty: Difficulty, index: Int) -> Target {
  claim result.level == level and result.difficulty == difficulty
  claim result.index
    == min(max(index, if difficulty == :zero { 1 } else { 0 }), level.step_count - 1)

  Target { level, difficulty, index: index.clamp(first_step_for(difficulty), level.step_count - 1) }
}

// The problem has the difficulty at the chosen step, and is the size that its level calls for.
pub spec fn Target.is_met_by(self, problem: Problem) -> Bool {
  @difficulty.is_at(problem, @index)
    and problem.step_count() == @level.step_count
    and @level.lowest_divisor <= problem.divisor <= @level.highest_divisor
}

pub fn build(target: Target, seed: Int) -> Problem {
  // Each targeted problem really contains its intended difficulty, at the chosen step.
  claim target.difficulty.is_at(result, target.index)

  // It's the size that the target's level calls for.
  claim result.step_count() == target.level.step_count
  claim target.level.lowest_divisor <= result.divisor <= target.level.highest_divisor

  // There's a problem for every target.
  claim never panics
  claim terminates

  var rng = random.new(seed)
  step = choose_step(target, edit rng)
  earlier_digits = number_with_digits(target.index, edit rng)
  steps_after = target.level.step_count - 1 - target.index
  tail = rng.below(power_of_ten(steps_after))

  head = head_ending_in(step, earlier_digits)
  problem = extended(head, steps_after, tail)
  prove problem.step(target.index) == step
  problem
}

// Builds different problems. Repeats are rare, so a few spare tries are enough to get `count`.
pub fn build_several(target: Target, seed: Size, count: u8) -> List<Problem> {
  claim every problem in result { target.is_met_by(problem) }
  claim result.all_distinct(problem => problem)
  claim result.size <= count and (count == 0 or not result.is_empty())

  // It only comes up short if five tries for each problem found no more that were different.
  claim if result.size < count {
    every offset in 0..5 * count { result.has(build(target, seed + offset)) }
  }

  claim never panics

  var problems = List<Problem>()
  for offset in 0..Int(count) * 5 {
    if problems.size == count { break }
    problem = build(target, seed + offset)
    if not problems.has(problem) { problems.push(problem) }
  }

  problems
}

// The shortest problem whose quotient begins with `earlier_digits` and whose last step is `step`.
fn head_ending_in(step: Step, earlier_digits: Int) -> Problem {
  require 0 <= earlier_digits <= 999
  require earlier_digits > 0 or step.digit() > 0
  claim never panics
  claim result.divisor == step.divisor
  claim result.quotient() == earlier_digits * 10 + step.digit()
  claim result.dividend / 10 % step.divisor * 10 + result.dividend % 10 == step.partial

  quotient = earlier_digits * 10 + step.digit()
  Problem { dividend: quotient * step.divisor + step.remainder(), divisor: step.divisor }
}

// Puts the digits of `tail` after the dividend, which adds steps and leaves the earlier ones alone.
fn extended(head: Problem, more_steps: Int, tail: Int) -> Problem {
  require 0 <= more_steps <= 3 and 0 <= tail < power_of_ten(more_steps)
  require head.step_count() + more_steps <= 4
  claim never panics
  claim result.divisor == head.divisor
  claim result.dividend / power_of_ten(more_steps) == head.dividend
  claim result.step_count() == head.step_count() + more_steps

  Problem { ..head, dividend: head.dividend * power_of_ten(more_steps) + tail }
}

fn choose_step(target: Target, edit rng: Rng) -> Step {
  claim target.difficulty.is_in_step(result)
  claim target.level.lowest_divisor <= result.divisor <= target.level.highest_divisor
  claim never panics

  spec known = example_of(target.difficulty, target.level)
  var divisors = List<Divisor>()
  for divisor in target.level.lowest_divisor..=target.level.highest_divisor {
    invariant divisor <= known.divisor or divisors.has(known.divisor)

    divisors.push(divisor)
  }

  rng.shuffle(edit divisors)

  // Shuffling brings in no divisor from outside the level.
  prove every divisor in divisors {
    target.level.lowest_divisor <= divisor <= target.level.highest_divisor
  }

  for tried, divisor in divisors {
    invariant not divisors[..tried].has(known.divisor)

    steps = steps_with(target.difficulty, divisor)
    if not steps.is_empty() { return steps[rng.below(steps.size)] }
  }

  panic("every level has a divisor for every difficulty")
}

// One step that has the difficulty at the level, which shows that the search always finds some.
spec fn example_of(difficulty: Difficulty, level: Level) -> Step {
  claim difficulty.is_in_step(result)
  claim level.lowest_divisor <= result.divisor <= level.highest_divisor

  divisor: Divisor = if level.highest_divisor < 10 { 7 } else { 27 }
  partial = match difficulty {
    :trial_guess => 3 * divisor - 1
    :subtraction => divisor + 3
    :zero => 0
    :large_remainder => 2 * divisor
    :product => 6 * divisor
  }

  Step { partial, divisor }
}

fn steps_with(difficulty: Difficulty, divisor: Divisor) -> List<Step> {
  claim every partial in 0..10 * divisor {
    if difficulty.is_in_step(Step { partial, divisor }) { not result.is_empty() }
  }

  claim every step in result { difficulty.is_in_step(step) and step.divisor == divisor }

  steps = List.filled_by(10 * divisor, partial => Step { partial, divisor })
  steps.filter(step => difficulty.is_in_step(step))
}

fn number_with_digits(count: Int, edit rng: Rng) -> Int {
  require 0 <= count <= 3
  claim never panics

  if count == 0 {
    0
  } else {
    rng.between(power_of_ten(count - 1), power_of_ten(count) - 1)
  }
}
