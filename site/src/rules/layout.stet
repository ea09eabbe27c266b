// Places a division on squared paper, in the layout that the class uses.
import json { Json }
import ./division { Problem, digit_count }
import ./draft { Part }
import ./work { Line }

// The quotient goes under the divisor, over the dividend, or after an equals sign.
pub type Layout = corner | roof | colon
pub Layout is Json

// Some squares in one row, where `last` is the column of the one furthest right.
pub data Squares { row: Int, last: Int, width: Int }

pub fn Squares.first(self) -> Int { @last - @width + 1 }

pub type Role = dividend | divisor | sign | quotient | product | remainder | brought_down
pub data Writing { at: Squares, text: Text, role: Role }

pub data Paper {
  rows: Int,
  columns: Int,
  writings: List<Writing>,
  // For each step that has been reached, where the number that it divides stands.
  partials: List<Squares> = [],
  first_quotient_digit: Squares,
}

pub fn lay_out(layout: Layout, problem: Problem, lines: [Line]) -> Paper {
  require lines.size <= problem.step_count()

  var paper = heading(layout, problem)
  var row = dividend_row(layout)
  for index in 0..min(lines.size + 1, problem.step_count()) {
    column = step_column(problem, index)
    if index > 0 {
      paper.write(row, column, "{problem.brought_down(index)}", :brought_down)
    }

    width = digit_count(problem.step(index).partial)
    paper.partials.push(Squares { row, last: column, width })

    line = lines.get(index) else break
    digit_box = paper.box(index, :digit, 1)
    paper.write(digit_box.row, digit_box.last, "{line.digit}", :quotient)
    if line.is_lone_zero { continue }
    paper.write(row + 1, column - width, "−", :sign)

    // The padding makes the line under the product as long as the number above it.
    paper.write(row + 1, column, "{line.product}".pad_start(width), :product)
    paper.write(row + 2, column, "{line.remainder}", :remainder)
    row += 2
  }

  paper
}

// Where one part of a step is written. The step must have been reached.
pub fn Paper.box(self, index: Int, part: Part, width: Int) -> Squares {
  partial = @partials[index]
  match part {
    :digit => Squares { ..@first_quotient_digit, last: @first_quotient_digit.last + index }
    :product => Squares { row: partial.row + 1, last: partial.last, width }
    :remainder => Squares { row: partial.row + 2, last: partial.last, width }
  }
}

// This leaves room for the first step's box and its minus sign, or for a divisor on the left.
const margin = 2

fn dividend_row(layout: Layout) -> Int {
  if layout == :roof { 1 } else { 0 }
}

fn step_column(problem: Problem, index: Int) -> Int {
  margin + digit_count(problem.dividend) - problem.step_count() + index
}

// The problem as it's set, with room for all of its steps.
fn heading(layout: Layout, problem: Problem) -> Paper {
  (row, steps) = (dividend_row(layout), problem.step_count())
  dividend_end = step_column(problem, steps - 1)
  divisor_end = if layout == :roof {
    margin - 1
  } else {
    dividend_end + 1 + digit_count(problem.divisor)
  }

  (quotient_row, quotient_start) = match layout {
    :corner => (1, dividend_end + 2)
    :roof => (0, step_column(problem, 0))
    :colon => (0, divisor_end + 2)
  }

  var paper = Paper {
    rows: row + 1 + 2 * steps,
    columns: max(quotient_start + steps, divisor_end + 1),
    writings: [],
    first_quotient_digit: Squares { row: quotient_row, last: quotient_start, width: 1 },
  }

  paper.write(row, dividend_end, "{problem.dividend}", :dividend)
  paper.write(row, divisor_end, "{problem.divisor}", :divisor)
  if layout == :colon {
    paper.write(row, dividend_end + 1, ":", :sign)
    paper.write(row, divisor_end + 1, "=", :sign)
  }

  paper
}

fn Paper.write(edit self, row: Int, last: Int, text: Str, role: Role) {
  @writings.push(Writing { at: Squares { row, last, width: text.char_count() }, text, role })
}
