// The arithmetic of long division. A problem has one step for each digit of its quotient, and the
// steps are counted from 0, starting on the left.
import json { Json }

pub type Digit = Int where 0 <= it <= 9
pub type Divisor = Int where 2 <= it <= 99
pub type Dividend = Int where 2 <= it <= 999_999

pub data Problem is Json { dividend: Dividend, divisor: Divisor } where divisor <= dividend

// One step asks how many times the divisor fits in a part of the dividend.
pub data Step { partial: Int, divisor: Divisor } where 0 <= partial < 10 * divisor

pub fn Step.digit(self) -> Digit { @partial / @divisor }
pub fn Step.product(self) -> Int { @digit() * @divisor }
pub fn Step.remainder(self) -> Int { @partial % @divisor }

pub fn Problem.quotient(self) -> Int { @dividend / @divisor }
pub fn Problem.remainder(self) -> Int { @dividend % @divisor }

pub fn Problem.step_count(self) -> Int {
  claim result == "{@dividend / @divisor}".size

  digit_count(@quotient())
}

pub fn Problem.has_step(self, index: Int) -> Bool { 0 <= index < @step_count() }

// The front of the dividend, as far as the digit that this step brings down.
pub fn Problem.head(self, index: Int) -> Int {
  require @has_step(index)

  @dividend / power_of_ten(@step_count() - 1 - index)
}

pub fn Problem.brought_down(self, index: Int) -> Digit {
  require @has_step(index)

  @head(index) % 10
}

pub fn Problem.step(self, index: Int) -> Step {
  require @has_step(index)

  left_over = @head(index) / 10 % @divisor
  Step { partial: left_over * 10 + @brought_down(index), divisor: @divisor }
}

// `step` jumps straight to any step. This shows that it agrees with the method taught in school.
pub proof fn steps_follow_the_school_method(problem: Problem, index: Int) {
  require problem.has_step(index)

  spec partial = problem.step(index).partial
  claim if index == 0 { partial == problem.head(0) and partial >= problem.divisor }
  claim if index > 0 {
    partial == problem.step(index - 1).remainder() * 10 + problem.brought_down(index)
  }
}

pub spec fn quotient_before(problem: Problem, index: Int) -> Int {
  if problem.has_step(index - 1) { problem.head(index - 1) / problem.divisor } else { 0 }
}

pub proof fn each_step_adds_a_digit(problem: Problem, index: Int) {
  require problem.has_step(index)

  spec before = quotient_before(problem, index)
  claim quotient_before(problem, index + 1) == before * 10 + problem.step(index).digit()
}

// No number on the page has more than six digits.
pub table digit_count(number: Int) -> Int {
  ..=9            => 1
  10..=99         => 2
  100..=999       => 3
  1000..=9999     => 4
  10_000..=99_999 => 5
  else            => 6
}

pub fn power_of_ten(exponent: Int) -> Int {
  require 0 <= exponent <= 5

  [1, 10, 100, 1000, 10_000, 100_000][exponent]
}
