// The step that a child is still writing. Nothing here is marked, so she can change her mind
// freely.
import json { Json }
import ./division { Digit }
import ./marking { Attempt, Written }

pub type Part = digit | product | remainder
pub Part is Json

// Some classes work a product or a difference out from the units, and so write it right to left.
pub type Direction = from_left | from_units
pub Direction is Json

// `enter` is an Enter that doesn't hand the step in.
pub type Stroke = write(Digit, Direction) | erase | move_to(Part) | start_over | enter

pub type Key = quotient_digit | enter | other
pub Key is Json

// The figures are kept as they were written, since a child may write a remainder as 05.
pub type Figures = List<Digit> where it.size <= 3

pub data Draft is Json {
  digit: Digit? = none,
  product: Figures = [],
  remainder: Figures = [],
  pencil: Part = :digit,
  // The first figure that's written after moving to a box replaces what was in it.
  has_just_moved: Bool = false,
  rubbed_out: List<Digit> = [],
  // Moving to a box doesn't count as a key.
  last_key: Key = :other,
}

// `width` is how many figures fit in the boxes for the product and the remainder.
pub fn Draft.apply(edit self, stroke: Stroke, width: Int) {
  require 1 <= width <= 3

  // Working that followed from an old number would be marked as a slip beside the new one.
  claim if @digit != old @digit { @product.is_empty() and @remainder.is_empty() }
  claim if @product != old @product { @remainder.is_empty() }

  // She can always take a trial digit back, and write another in its place.
  claim if stroke == :start_over { @digit is none and @pencil == :digit }
  claim if stroke is :write(figure, _) {
    if old @pencil == :digit { @digit == figure } else { @digit == old @digit }
  }

  // Enter never hands in straight after a quotient digit, and only an Enter readies a lone 0 for
  // it.
  claim if stroke is :write(_, _) and old @pencil == :digit { not @is_ready_for_enter() }
  claim if stroke is :move_to(_) { @is_ready_for_enter() == (old self).is_ready_for_enter() }
  claim if @attempt().is_lone_zero() and stroke is not :move_to(_) {
    @is_ready_for_enter() == (stroke == :enter)
  }

  was_at = @pencil
  match stroke {
    :write(figure, direction) => @write(figure, direction, width)
    :erase => @erase()
    // The other boxes depend on the digit, so they wait for it.
    :move_to(part) => if @digit is not none { @pencil = part }
    :start_over => @change_digit(none)
    :enter => if @digit is not none {
      @pencil = if @last_key == :quotient_digit { :product } else { @next_box() }
    }
  }

  @has_just_moved = stroke is :move_to(_) | :enter or @pencil != was_at
  @last_key = match stroke {
    :write(_, _) if was_at == :digit => :quotient_digit
    :enter => :enter
    :move_to(_) => @last_key
    else => :other
  }
}

// Whether Enter would hand the step in. A child who presses it after each box is only on her way to
// the product when she has just written a digit, even if that's a 0.
pub fn Draft.is_ready_for_enter(self) -> Bool {
  claim if result { @attempt().is_complete() }

  if @attempt().is_lone_zero() { return @last_key == :enter }
  @attempt().is_complete() and @last_key != :quotient_digit
}

pub fn Draft.figures(self, part: Part) -> List<Digit> {
  match part {
    :digit => if @digit is some(digit) { [digit] } else { [] }
    :product => @product
    :remainder => @remainder
  }
}

pub fn Draft.attempt(self) -> Attempt {
  // What gets marked is what stands in the boxes, and nothing that was rubbed out.
  claim result.digit == @digit
  claim reads_as(@product, result.product) and reads_as(@remainder, result.remainder)

  Attempt { digit: @digit, product: value_of(@product), remainder: value_of(@remainder) }
}

spec fn reads_as(figures: [Digit], number: Written?) -> Bool {
  if number is some(written) {
    not figures.is_empty() and written == decimal_value(figures)
  } else {
    figures.is_empty()
  }
}

spec fn decimal_value(figures: [Digit]) -> Int {
  units = figures.last() else return 0
  decimal_value(figures[..figures.size - 1]) * 10 + units
}

pub fn Draft.first_blank(self) -> Part? { Part.all.first_where(part => @figures(part).is_empty()) }

pub fn Draft.next_box(self) -> Part {
  @first_blank() else (if @pencil == :digit { :product } else { :remainder })
}

// The trial digits that she gave up for the one that stands now.
pub fn Draft.abandoned_digits(self) -> List<Digit> { @rubbed_out.filter(tried => @digit != tried) }

fn Draft.write(edit self, figure: Digit, direction: Direction, width: Int) {
  if @pencil == :digit { return @change_digit(figure) }

  var figures: List<Digit> = if @has_just_moved { [] } else { @figures(@pencil) }
  if figures.size >= width { return }
  figures.insert(if direction == :from_left { figures.size } else { 0 }, figure)
  @fill_box(figures)
}

// Rubs out the box under the pencil, or the one before it if that's blank already.
fn Draft.erase(edit self) {
  if @figures(@pencil).is_empty() {
    @pencil = if @pencil == :remainder { :product } else { :digit }
  }

  if @pencil == :digit { @change_digit(none) } else { @fill_box([]) }
}

fn Draft.fill_box(edit self, take figures: Figures) {
  if @pencil == :product {
    @product = figures
    @remainder = []
  } else {
    @remainder = figures
  }
}

fn Draft.change_digit(edit self, digit: Digit?) {
  @pencil = if digit is none { :digit } else { :product }
  if digit == @digit { return }
  if @digit is some(tried) and not @rubbed_out.has(tried) { @rubbed_out.push(tried) }
  @digit = digit
  @product = []
  @remainder = []
}

fn value_of(figures: Figures) -> Written? {
  match figures {
    [units] => units
    [tens, units] => tens * 10 + units
    [hundreds, tens, units] => hundreds * 100 + tens * 10 + units
    else => none
  }
}
