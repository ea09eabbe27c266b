fn working(dividend: Dividend, divisor: Divisor) -> List<(Int, Int, Int, Int)> {
  problem = Problem { dividend, divisor }
  List.filled_by(problem.step_count(), index => {
    step = problem.step(index)
    (step.partial, Int(step.digit()), step.product(), step.remainder())
  })
}

expect working(7452, 23) == [(74, 3, 69, 5), (55, 2, 46, 9), (92, 4, 92, 0)]
expect working(1527, 5) == [(15, 3, 15, 0), (2, 0, 0, 2), (27, 5, 25, 2)]
expect working(99, 99) == [(99, 1, 99, 0)]
expect working(999_999, 2).size == 6

test "the steps are those of dividing one digit at a time" (problem: Problem) {
  var partials = List<Int>(), partial = 0
  for digit in "{problem.dividend}".bytes {
    partial = partial % problem.divisor * 10 + Int(digit - '0')
    if partial >= problem.divisor or not partials.is_empty() { partials.push(partial) }
  }

  expect working(problem.dividend, problem.divisor).map(step => step.0) == partials
}
