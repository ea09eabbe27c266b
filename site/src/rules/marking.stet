// Marks one written step. The product and the subtraction are judged against the child's own
// numbers, so that one slip isn't blamed on the skills that come after it.
import json { Json }
import ./difficulty { Difficulty }
import ./division { Digit, Problem, Step }

pub type Written = Int where 0 <= it <= 999

// What stands in a step's three boxes. A blank box is none.
pub data Attempt is Json { digit: Digit?, product: Written?, remainder: Written? }

pub type Mark = right | unfinished | slip(Difficulty)

pub fn mark(problem: Problem, index: Int, attempt: Attempt) -> Mark {
  require problem.has_step(index)
  spec asked = problem.step(index)
  claim (result == :right) == is_right(asked, attempt)
  claim if attempt.is_complete() { result != :unfinished }
  claim every difficulty: Difficulty {
    (result == :slip(difficulty)) == is_blamed(difficulty, problem, index, attempt)
  }

  claim if result is :slip(difficulty) { is_fair(difficulty, asked, attempt) }

  // A child who hasn't written the 0 that belongs here is never sent to practice anything else.
  claim if result is :slip(difficulty) and asked.partial < asked.divisor {
    (difficulty == :zero) == (attempt.digit != 0)
  }

  step = problem.step(index)
  if attempt.is_blank() and step.digit() == 0 { return :slip(:zero) }
  (digit, product, remainder) = attempt.in_full(step) else return :unfinished

  if step.digit() == 0 and digit != 0 { return :slip(:zero) }
  if product != digit * step.divisor { return :slip(:product) }
  if product > step.partial { return :slip(:trial_guess) }
  if remainder != step.partial - product { return :slip(:subtraction) }
  if remainder >= step.divisor { return :slip(:large_remainder) }
  :right
}

pub spec fn is_right(step: Step, attempt: Attempt) -> Bool {
  match (attempt.digit, attempt.product, attempt.remainder) {
    (some(0), none, none) => step.partial < step.divisor
    (some(digit), some(product), some(remainder)) => product == digit * step.divisor
      and product + remainder == step.partial
      and remainder < step.divisor
    else => false
  }
}

// The middle column of README.md's table: what has to be on the paper for each kind of slip.
pub spec fn shows(difficulty: Difficulty, problem: Problem, index: Int, attempt: Attempt) -> Bool {
  require problem.has_step(index)

  (partial, divisor) = (problem.step(index).partial, problem.divisor)
  match (attempt.digit, attempt.product, attempt.remainder) {
    (none, none, none) => difficulty == :zero and partial < divisor
    // A 0 by itself leaves the whole number over.
    (some(0), none, none) => difficulty == :large_remainder and partial >= divisor
    (some(digit), some(product), some(remainder)) => match difficulty {
      :zero => partial < divisor and digit != 0
      :product => product != digit * divisor
      :trial_guess => product > partial
      :subtraction => product + remainder != partial
      :large_remainder => remainder >= divisor
    }
    else => false
  }
}

// A step is blamed for the first row of the table that fits.
pub spec fn is_blamed(
  difficulty: Difficulty,
  problem: Problem,
  index: Int,
  attempt: Attempt,
) -> Bool {
  require problem.has_step(index)

  shows(difficulty, problem, index, attempt) and every other: Difficulty {
    row_of(other) >= row_of(difficulty) or not shows(other, problem, index, attempt)
  }
}

spec fn row_of(difficulty: Difficulty) -> Int {
  match difficulty {
    :zero => 1
    :product => 2
    :trial_guess => 3
    :subtraction => 4
    :large_remainder => 5
  }
}

// Whatever the table says, a child mustn't be blamed for a part that she got right, or be sent the
// wrong way from her digit.
pub spec fn is_fair(difficulty: Difficulty, step: Step, attempt: Attempt) -> Bool {
  match (difficulty, attempt.digit, attempt.product, attempt.remainder) {
    (:zero, digit, _, _) => step.digit() == 0 and digit != 0
    (:trial_guess, some(digit), _, _) => digit > step.digit()
    (:large_remainder, some(digit), _, _) => digit < step.digit()
    (:product, some(digit), some(product), _) => product != digit * step.divisor
    (:subtraction, _, some(product), some(remainder)) => product + remainder != step.partial
    else => false
  }
}

pub fn Attempt.is_blank(self) -> Bool { @digit is none and @product is none and @remainder is none }

// Many classes write a zero in the quotient and go straight on, without taking 0 away.
pub fn Attempt.is_lone_zero(self) -> Bool {
  @digit == 0 and @product is none and @remainder is none
}

pub fn Attempt.is_complete(self) -> Bool {
  @is_lone_zero() or (@digit is not none and @product is not none and @remainder is not none)
}

// The digit, the product and the remainder, if the attempt is complete.
pub fn Attempt.in_full(self, step: Step) -> (Digit, Written, Written)? {
  if @is_lone_zero() { return (0, 0, step.partial) }
  (try @digit, try @product, try @remainder)
}
