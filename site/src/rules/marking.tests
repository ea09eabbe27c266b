// The second step of 7452 ÷ 23 divides 55.
fn at_55(digit: Digit?, product: Written?, remainder: Written?) -> Mark {
  mark(Problem { dividend: 7452, divisor: 23 }, 1, Attempt { digit, product, remainder })
}

expect at_55(2, 46, 9) == :right
expect at_55(3, 69, 14) == :slip(:trial_guess)
expect at_55(2, 46, 11) == :slip(:subtraction)
expect at_55(1, 23, 32) == :slip(:large_remainder)
expect at_55(0, none, none) == :slip(:large_remainder)

// The subtraction is right for the product that she wrote, so only the product is blamed.
expect at_55(2, 43, 12) == :slip(:product)

// This remainder is too large only because of the subtraction.
expect at_55(2, 46, 29) == :slip(:subtraction)

// She may be about to see that 69 is too much.
expect at_55(3, 69, none) == :unfinished
expect at_55(2, none, none) == :unfinished
expect at_55(none, none, none) == :unfinished

// 7028 ÷ 7 is 1004, and its second step divides 0.
fn at_zero(digit: Digit?, product: Written?, remainder: Written?) -> Mark {
  mark(Problem { dividend: 7028, divisor: 7 }, 1, Attempt { digit, product, remainder })
}

expect at_zero(0, 0, 0) == :right
expect at_zero(0, none, none) == :right
expect at_zero(0, 0, none) == :unfinished
expect at_zero(0, 7, 0) == :slip(:product)
expect at_zero(none, none, none) == :slip(:zero)
expect at_zero(4, 28, 0) == :slip(:zero)
expect at_zero(1, 7, 7) == :slip(:zero)
expect at_zero(1, 7, none) == :unfinished

test "a remainder that equals the divisor is too large" {
  attempt = Attempt { digit: 3, product: 69, remainder: 23 }
  expect mark(Problem { dividend: 7452, divisor: 23 }, 2, attempt) == :slip(:large_remainder)
}

test "any digit but 0 is a skipped zero where the divisor doesn't fit" {
  // 7168 ÷ 7 is 1024, and its second step divides 1.
  problem = Problem { dividend: 7168, divisor: 7 }
  expect mark(problem, 1, Attempt { digit: 2, product: 14, remainder: 2 }) == :slip(:zero)
  expect mark(problem, 1, Attempt { digit: 4, product: 28, remainder: 0 }) == :slip(:zero)

  // 4820 ÷ 23 is 209, and its second step divides 22.
  near_miss = Problem { dividend: 4820, divisor: 23 }
  expect mark(near_miss, 1, Attempt { digit: 1, product: 23, remainder: 1 }) == :slip(:zero)
}

test "a step with several slips is blamed for the first in the table" {
  expect at_zero(4, 27, 9) == :slip(:zero)
  expect at_55(3, 68, 30) == :slip(:product)
  expect at_55(3, 69, 30) == :slip(:trial_guess)
  expect at_55(1, 23, 33) == :slip(:subtraction)
}
