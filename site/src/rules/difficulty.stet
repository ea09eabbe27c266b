// The five things that a child can stumble on, and what it means for a step to contain one.
import json { Json }
import ./division { Divisor, Problem, Step }

pub type Difficulty = trial_guess | subtraction | zero | large_remainder | product
pub Difficulty is Json

// The last column of README.md's table. It calls none of the code, so a slip there can't change it.
pub spec fn contains(difficulty: Difficulty, partial: Int, divisor: Divisor) -> Bool {
  digit = partial / divisor
  product = digit * divisor
  match difficulty {
    :zero => partial < divisor
    :product => digit >= 6 and divisor % 10 >= 6
    :trial_guess if divisor < 10 => digit != 0 and (digit + 1) * divisor == partial + 1
    :trial_guess => 1 <= digit <= 8 and (digit + 1) * (divisor / 10) <= partial / 10
    // Some column has a smaller figure above than below.
    :subtraction => partial % 10 < product % 10 or partial / 10 % 10 < product / 10 % 10
    :large_remainder => digit >= 2 and 5 * (partial - product) <= divisor
  }
}

pub fn Difficulty.is_in_step(self, step: Step) -> Bool {
  claim result == contains(self, step.partial, step.divisor)

  match self {
    :trial_guess => tempts_a_high_guess(step)
    :subtraction => needs_borrowing(step)
    :zero => step.digit() == 0
    :large_remainder => only_just_fits(step)
    :product => step.digit() >= 6 and step.divisor % 10 >= 6
  }
}

pub fn Difficulty.is_at(self, problem: Problem, index: Int) -> Bool {
  claim result
    == (0 <= index < problem.step_count()
      and contains(self, problem.step(index).partial, problem.divisor))

  problem.has_step(index) and @is_in_step(problem.step(index))
}

pub fn Difficulty.is_in(self, problem: Problem) -> Bool {
  claim result == any index in 0..problem.step_count() { @is_at(problem, index) }

  for index in 0..problem.step_count() {
    if @is_at(problem, index) { return true }
  }

  false
}

// The usual estimate for a divisor of two digits, which covers up the last digit of both numbers.
pub fn first_estimate(step: Step) -> Int {
  require step.divisor >= 10

  min(9, (step.partial / 10) / (step.divisor / 10))
}

// A divisor of one digit has no such estimate, so there the next multiple is just one too many.
fn tempts_a_high_guess(step: Step) -> Bool {
  if step.digit() == 0 { return false }
  if step.divisor < 10 { return step.remainder() == step.divisor - 1 }
  first_estimate(step) > step.digit()
}

fn needs_borrowing(step: Step) -> Bool {
  step.partial % 10 < step.product() % 10 or step.partial % 100 < step.product() % 100
}

// A digit that's one short leaves barely a whole divisor here, which is easy to overlook.
fn only_just_fits(step: Step) -> Bool { step.digit() >= 2 and step.remainder() <= step.divisor / 5 }
