fn found(partial: Int, divisor: Int) -> List<Difficulty> {
  Difficulty.all.filter(difficulty => difficulty.is_in_step(Step { partial, divisor }))
}

expect found(58, 23) == []

// 2 goes into 7 three times, but 27 only goes into 79 twice.
expect found(79, 27) == [:trial_guess]
expect found(27, 7) == [:trial_guess]
expect found(26, 7) == []

// Nobody tries a digit above 9, so 14 ÷ 1 is no trap when the answer is 9.
expect found(149, 15) == []

// 55 − 46 borrows in the units, and 107 − 92 in the tens.
expect found(55, 23) == [:subtraction]
expect found(107, 23) == [:trial_guess, :subtraction]

expect found(22, 23) == [:zero]
expect found(0, 7) == [:zero]
expect found(23, 23) == []

expect found(46, 23) == [:large_remainder]
expect found(96, 23) == [:large_remainder]
expect found(97, 23) == []

expect found(45, 7) == [:product]
expect found(38, 7) == []
expect found(33, 5) == []

test "a difficulty is only at the step that has it" {
  problem = Problem { dividend: 1527, divisor: 5 }
  expect [-1, 0, 1, 2, 3].filter(index => Difficulty.zero.is_at(problem, index)) == [1]
  expect Difficulty.zero.is_in(problem) and not Difficulty.product.is_in(problem)
}
