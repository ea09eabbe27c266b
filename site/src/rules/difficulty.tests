fn found(partial: Int, divisor: Int) -> List<Difficulty> {
  Difficulty.all.filter(difficulty => difficulty.is_in_step(Step { partial, divisor }))
}

expect found(58, 23) == []

// 2 goes into 7 three times, but 27 only goes into 79 twice.
expect found(79, 27) == [:trial_guess]
expect found(27, 7) == [:trial_guess]
expect found(26, 7) == []

// Nobody tries a digit above 9, so 14 ÷ 1 is no trap when the answer is 9.
expect found(149, 15) == []

// 55 − 46 borrows in the units, and 107 − 92 in the tens.
expect found(55, 23) == [:subtraction]
expect found(107, 23) == [:trial_guess, :subtraction]

expect found(22, 23) == [:zero]
expect found(0, 7) == [:zero]
expect found(23, 23) == []

expect found(46, 23) == [:large_remainder]
expect found(96, 23) == [:large_remainder]
expect found(97, 23) == []

expect found(45, 7) == [:product]
expect found(38, 7) == []
expect found(33, 5) == []

test "a difficulty is only at the step that has it" {
  problem = Problem { dividend: 1527, divisor: 5 }
  expect [-1, 0, 1, 2, 3].filter(index => Difficulty.zero.is_at(problem, index)) == [1]
  expect Difficulty.zero.is_in(problem) and not Difficulty.product.is_in(problem)
}

// Reads README.md's table as a child would, by counting up and by looking at the written figures.
fn found_by_hand(partial: Int, divisor: Int) -> List<Difficulty> {
  digit = times_it_fits(divisor, partial)
  product = digit * divisor
  (above, below, by) = (partial.zero_pad(3), product.zero_pad(3), divisor.zero_pad(2))
  is_tempting = if by[0] == '0' {
    product + divisor == partial + 1
  } else {
    times_it_fits(Int(by[0] - '0'), above[..2].to_int() else panic("it's a number")) > digit
  }

  Difficulty.all.filter(difficulty => match difficulty {
    :zero => partial < divisor
    :product => digit >= 6 and by[1] >= '6'
    :trial_guess => digit != 0 and is_tempting
    :subtraction => [0, 1, 2].any(column => above[column] < below[column])
    :large_remainder => digit >= 2 and (partial - product) * 5 <= divisor
  })
}

// Nobody tries a digit above 9.
fn times_it_fits(part: Int, whole: Int) -> Int {
  var times = 0
  while times < 9 and (times + 1) * part <= whole { times += 1 }
  times
}

test "every step that there is contains what the table says" {
  for divisor in 2..=99 {
    for partial in 0..10 * divisor {
      expect (partial, divisor, found(partial, divisor))
        == (partial, divisor, found_by_hand(partial, divisor))
    }
  }
}
