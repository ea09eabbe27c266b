// A child's work on one problem: the steps that stand, the one that she's writing, and her slips.
import json { Json }
import ./difficulty { Difficulty }
import ./division { Digit, Problem, Step, digit_count, each_step_adds_a_digit, quotient_before }
import ./draft { Draft, Stroke }
import ./marking { Attempt, Mark, Written, is_blamed, is_fair, is_right, mark }

part releases/work_after_visit

// A step as she wrote it, once it has been marked right.
pub data Line is Json {
  digit: Digit,
  product: Written,
  remainder: Written,
  is_lone_zero: Bool = false,
  self_corrected: List<Digit> = [],
}

// The working that a textbook would print.
pub fn model_lines(problem: Problem) -> List<Line> {
  List.filled_by(problem.step_count(), index => {
    step = problem.step(index)
    Line { digit: step.digit(), product: step.product(), remainder: step.remainder() }
  })
}

pub data Slip is Json { problem: Problem, index: Int, difficulty: Difficulty, attempt: Attempt }
  where problem.has_step(index)

pub fn Slip.step(self) -> Step { @problem.step(@index) }

fn Slip.misses_a_zero(self) -> Bool { @step().digit() == 0 and part_to_mend(@difficulty) == :digit }

pub type Work {
  pub readonly problem: Problem,
  pub readonly lines: List<Line> = [],
  pub readonly draft: Draft = Draft {},
  // Her first slip of each kind at each step.
  pub readonly slips: List<Slip> = [],
  // What was wrong with the current step when it was last handed in.
  pub readonly flagged: Slip? = none,
  // Read this through `wrong_tries`, since a release before :tries didn't save it.
  tries: List<Difficulty> = [],
}
  claim @lines.size <= @problem.step_count()
  claim every index in 0..@lines.size { solves(@lines[index], @problem.step(index)) }
  // allow(slow-guard): there are at most five kinds of slip at each of six steps.
  claim every later in 0..@slips.size {
    every earlier in 0..later {
      @slips[earlier].index != @slips[later].index
        or @slips[earlier].difficulty != @slips[later].difficulty
    }
  }

pub Work is Json

spec fn solves(line: Line, step: Step) -> Bool {
  line.digit == step.digit()
    and line.product == step.product()
    and line.remainder == step.remainder()
}

pub fn Work.new(problem: Problem) -> Work {
  claim result.problem == problem and result.lines.is_empty() and result.slips.is_empty()
  claim result.draft.attempt().is_blank() and result.flagged is none

  Work { problem }
}

pub fn Work.is_finished(self) -> Bool { @lines.size == @problem.step_count() }

// She has written a digit, even if she has rubbed it out, or has had a step marked.
pub spec fn Work.is_begun(self) -> Bool {
  @draft.digit is not none or @draft.rubbed_out.size > 0 or @lines.size > 0 or @slips.size > 0
}

pub fn Work.is_untouched(self) -> Bool {
  @lines.is_empty() and @slips.is_empty() and @draft.digit is none and @draft.rubbed_out.is_empty()
}

pub fn Work.current_step(self) -> Step? {
  if @is_finished() { none } else { @problem.step(@lines.size) }
}

// Every box has room for the largest product, so its width gives nothing away.
pub fn Work.box_width(self) -> Int { digit_count(@problem.divisor) + 1 }

pub fn Work.self_corrections(self) -> Int {
  @lines.count(line => not line.self_corrected.is_empty())
}

pub fn Work.write(edit self, stroke: Stroke) {
  // Nothing that she writes or rubs out is counted against her.
  claim identical(self, Work { ..old self, draft: @draft })

  if not @is_finished() { @draft.apply(stroke, @box_width()) }
}

// The kind of each of her wrong tries at the current step.
fn Work.wrong_tries(self) -> List<Difficulty> {
  last = @flagged else return []
  if not @tries.is_empty() { return @tries }

  // A release before :tries only kept her first try of each kind, and her last.
  var known = @slips.filter(slip => slip.index == last.index)
  if known.last() != last { known.push(last) }
  known.map(slip => slip.difficulty)
}

pub fn Work.tries_of(self, difficulty: Difficulty) -> Int {
  @wrong_tries().count(kind => kind == difficulty)
}

// Whether handing the step in now would be a wrong try of this kind: it's the one to blame, and the
// numbers aren't those of her last. Of her draft, this only looks at what stands in the boxes.
pub spec fn Work.has_new_try(self, difficulty: Difficulty) -> Bool {
  require not @is_finished()

  is_blamed(difficulty, @problem, @lines.size, @draft.attempt())
    and @flagged?.attempt != @draft.attempt()
}

// Her first try of a kind at a step is a slip, her second is free, and each later one is a slip.
pub spec fn Work.has_new_slip(self, difficulty: Difficulty) -> Bool {
  require not @is_finished()

  ordinal = @tries_of(difficulty) + 1
  @has_new_try(difficulty) and (ordinal == 1 or ordinal >= 3)
}

// The slip that would be counted if she handed the step in now.
pub fn Work.new_slip(self) -> Slip? {
  require not @is_finished()
  claim every difficulty: Difficulty {
    (result?.difficulty == difficulty) == @has_new_slip(difficulty)
  }

  (index, attempt) = (@lines.size, @draft.attempt())
  :slip(difficulty) = mark(@problem, index, attempt) else return none
  if @unmended_slip() is not none or @tries_of(difficulty) == 1 { return none }
  Slip { problem: @problem, index, difficulty, attempt }
}

// Marks the step as it stands, and goes on to the next if it's right.
pub fn Work.hand_in(edit self) -> Mark {
  require not @is_finished()
  spec asked = old @problem.step(old @lines.size)
  spec handed_in = old @draft.attempt()
  claim @problem == old @problem
  claim (result == :right) == is_right(asked, handed_in)
  claim @lines.size == old @lines.size + (if result == :right { 1 } else { 0 })
  claim @lines[..old @lines.size] == old @lines
  claim if result == :right { handed_in.digit == @lines[old @lines.size].digit }
  claim if result is not :slip(_) { @slips == old @slips }
  claim every difficulty: Difficulty {
    (result == :slip(difficulty)) == is_blamed(difficulty, @problem, old @lines.size, handed_in)
  }

  // Every wrong try is remembered until the step is right, and nothing else is taken for one.
  claim every difficulty: Difficulty {
    added = if (old self).has_new_try(difficulty) { 1 } else { 0 }
    @tries_of(difficulty)
      == if result == :right { 0 } else { (old self).tries_of(difficulty) + added }
  }

  claim match result {
    :right => @flagged is none
    :unfinished => @flagged == old @flagged
    :slip(_) => @flagged?.attempt == handed_in
  }

  // The first slip of each kind at a step is kept.
  claim if result is :slip(difficulty) {
    if every slip in old @slips { slip.index != @lines.size or slip.difficulty != difficulty } {
      @slips
        == old @slips
          + [Slip { problem: @problem, index: @lines.size, difficulty, attempt: handed_in }]
    } else {
      @slips == old @slips
    }
  }

  // The next step starts blank, and one that's turned down stays as she wrote it.
  claim if result == :right { @draft.attempt().is_blank() } else { @draft.attempt() == handed_in }

  // A new slip is about what she handed in, and never about a digit that she tried before it.
  claim every slip in @slips {
    old @slips.has(slip)
      or (slip.attempt == handed_in and is_fair(slip.difficulty, asked, handed_in))
  }

  (index, attempt) = (@lines.size, @draft.attempt())
  verdict = mark(@problem, index, attempt)
  match verdict {
    :right => {
      @lines.push(@drafted_line())
      @draft = Draft {}
      @flagged = none
      @tries = []
    }
    :unfinished => if @draft.first_blank() is some(part) { @write(:move_to(part)) }
    :slip(difficulty) => @flag(Slip { problem: @problem, index, difficulty, attempt })
  }

  verdict
}

fn Work.drafted_line(self) -> Line {
  (index, attempt) = (@lines.size, @draft.attempt())
  (digit, product, remainder) =
    attempt.in_full(@problem.step(index)) else panic("a right step is complete")
  was_told = @slips.any(slip => slip.index == index and part_to_mend(slip.difficulty) == :digit)
  self_corrected: List<Digit> = if was_told { [] } else { @draft.abandoned_digits() }
  Line { digit, product, remainder, is_lone_zero: attempt.is_lone_zero(), self_corrected }
}

fn Work.flag(edit self, slip: Slip) {
  @tries = @wrong_tries()
  if @unmended_slip() is none { @tries.push(slip.difficulty) }
  if not @has_slipped(slip.index, slip.difficulty) { @slips.push(slip) }
  @flagged = slip
  @write(:move_to(part_to_mend(slip.difficulty)))
}

// The slip that was last pointed out, for as long as it's still on the paper.
pub fn Work.unmended_slip(self) -> Slip? {
  if @flagged?.attempt == @draft.attempt() { @flagged } else { none }
}

// A release before :tries blamed some wrong digits where a 0 belongs on her guessing. If it left
// the problem unfinished, she has still missed the zero.
pub fn Work.has_stumbled_on(self, difficulty: Difficulty) -> Bool {
  @slips.any(
    slip => slip.difficulty == difficulty or (difficulty == :zero and slip.misses_a_zero())
  )
}

fn Work.has_slipped(self, index: Int, difficulty: Difficulty) -> Bool {
  @slips.any(slip => slip.index == index and slip.difficulty == difficulty)
}

pub table part_to_mend(difficulty: Difficulty) -> draft.Part {
  :trial_guess or :zero or :large_remainder => :digit
  :product                                  => :product
  :subtraction                              => :remainder
}

pub data Answer { quotient: Int, remainder: Int }

// Reads the answer off the digits and the last remainder that the child wrote.
pub fn Work.answer(self) -> Answer? {
  claim (result is not none) == @is_finished()
  claim if result is some(answer) {
    @problem.divisor * answer.quotient + answer.remainder == @problem.dividend
  }

  claim if result is some(answer) { 0 <= answer.remainder < @problem.divisor }

  if not @is_finished() { return none }
  var quotient = 0
  for index, line in @lines {
    invariant quotient == quotient_before(@problem, index)

    proof each_step_adds_a_digit(@problem, index)
    quotient = quotient * 10 + line.digit
  }

  Answer { quotient, remainder: @lines[@lines.size - 1].remainder }
}

// A trial digit that the child corrects herself is never counted as an error. Whatever she writes
// and rubs out first isn't a try, a step that ends up right adds no slip, and a right digit is
// never blamed.
pub proof fn correcting_herself_is_free(before: Work, strokes: [Stroke]) {
  require not before.is_finished()

  spec asked = before.problem.step(before.lines.size)
  spec written = after_strokes(before, strokes)
  spec marked = after_handing_in(written)
  claim written.wrong_tries() == before.wrong_tries()
  claim if is_right(asked, written.draft.attempt()) { marked.slips == before.slips }
  claim if written.draft.digit == asked.digit() {
    every slip in marked.slips {
      before.slips.has(slip) or part_to_mend(slip.difficulty) != :digit
    }
  }
}

fn after_strokes(take work: Work, strokes: [Stroke]) -> Work {
  claim identical(result, Work { ..old work, draft: result.draft })

  for stroke in strokes { work.write(stroke) }
  work
}

pub fn after_handing_in(take work: Work) -> Work {
  require not work.is_finished()

  _ = work.hand_in()
  work
}
