import ./work { model_lines }

fn drawn(paper: Paper) -> List<Text> {
  var rows = List.filled(paper.rows, List.filled(paper.columns, Text(".")))
  for writing in paper.writings {
    var column = writing.at.first()
    for figure in writing.text.chars {
      rows[writing.at.row][column] = "{figure}"
      column += 1
    }
  }

  rows.map(row => row.join(""))
}

const sample = Problem { dividend: 1289, divisor: 23 }

expect drawn(lay_out(:corner, sample, model_lines(sample))).join("\n") == """
  ..1289.23
  .−115..56
  ...139...
  ..−138...
  .....1...
  """

expect drawn(lay_out(:roof, sample, model_lines(sample))).join("\n") == """
  ....56
  231289
  .−115.
  ...139
  ..−138
  .....1
  """

expect drawn(lay_out(:colon, sample, model_lines(sample)[..1])).join("\n") == """
  ..1289:23=5.
  .−115.......
  ...139......
  ............
  ............
  """

test "after a lone zero, the next digit comes down to the same row" {
  problem = Problem { dividend: 1527, divisor: 5 }
  var lines = model_lines(problem)
  lines[1].is_lone_zero = true
  expect drawn(lay_out(:corner, problem, lines))[..5].join("\n") == """
    ..1527.5..
    .−15...305
    ...027....
    ...−25....
    .....2....
    """
}

test "nothing overlaps or leaves the paper" (layout: Layout, problem: Problem) {
  for done in 0..=problem.step_count() {
    paper = lay_out(layout, problem, model_lines(problem)[..done])
    var used = paper.writings.map(writing => writing.at)
    if done < problem.step_count() {
      with_sign = digit_count(problem.divisor) + 2
      used += Part.all.map(part => paper.box(done, part, with_sign))
    }

    var taken = Set<(Int, Int)>()
    for squares in used {
      for column in squares.first()..=squares.last {
        expect 0 <= squares.row < paper.rows and 0 <= column < paper.columns
        expect taken.add((squares.row, column))
      }
    }
  }
}

// The paper is wide enough for a divisor that's longer than the quotient.
expect drawn(lay_out(:corner, Problem { dividend: 10, divisor: 10 }, []))[0] == "..10.10"
