test "every level, difficulty and step gives a variety of problems" {
  level = Level.all[each(0..4)]
  target = Target.near(level, Difficulty.all[each(0..5)], each(0..4))
  problems = List.filled_by(20, seed => build(target, seed))

  expect problems.all(problem => target.difficulty.is_at(problem, target.index))
  expect problems.all(problem => "{problem.quotient()}".size == level.step_count)
  expect Set.of(problems).size >= 16
}

test "a zero shows in the written quotient where it was asked for" (level: Level, seed: Int) {
  for index in 1..level.step_count {
    problem = build(Target { level, difficulty: :zero, index }, seed)
    expect "{problem.dividend / problem.divisor}"[index] == '0'
  }
}

expect Target.near(:valley, :zero, 0).index == 1
expect Target.near(:valley, :product, 0).index == 0
expect Target.near(:valley, :product, 3).index == 2
expect Target.near(:summit, :product, 3).index == 3
