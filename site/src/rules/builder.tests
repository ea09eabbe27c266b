test "every level, difficulty and step gives a variety of problems" {
  level = Level.all[each(0..4)]
  target = Target.near(level, Difficulty.all[each(0..5)], each(0..4))
  problems = List.filled_by(20, seed => build(target, seed))

  expect problems.all(problem => target.difficulty.is_at(problem, target.index))
  expect problems.all(problem => "{problem.quotient()}".size == level.step_count)
  expect Set.of(problems).size >= 16
}

test "a zero shows in the written quotient where it was asked for" (level: Level, seed: Int) {
  for index in 1..level.step_count {
    problem = build(Target { level, difficulty: :zero, index }, seed)
    expect "{problem.dividend / problem.divisor}"[index] == '0'
  }
}

test "every target fills a worksheet with different problems" (target: Target, seed: Size) {
  problems = build_several(target, seed, 6)
  expect problems.size == 6 and Set.of(problems).size == 6
  expect problems[0] == build(target, seed)
}

test "a worksheet is still full when a problem comes up twice" {
  target = Target { level: :valley, difficulty: :trial_guess, index: 0 }
  first_tries = List.filled_by(6, offset => build(target, 722 + offset))
  expect Set.of(first_tries).size == 5
  expect Set.of(build_several(target, 722, 6)).size == 6
}

test "even the smallest problems come in as many as can be asked for" {
  target = Target.near(:valley, Difficulty.all[each(0..5)], each(0..3))
  expect Set.of(build_several(target, 0, 255)).size == 255
  expect build_several(target, 0, 0).is_empty()
}

expect Target.near(:valley, :zero, 0).index == 1
expect Target.near(:valley, :product, 0).index == 0
expect Target.near(:valley, :product, 3).index == 2
expect Target.near(:summit, :product, 3).index == 3
