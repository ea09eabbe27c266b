import ./division { Dividend, Divisor }
import ../testing/pencil { strokes }
import ../testing/releases { as_read_by, as_saved_by }

// Each word is a run of strokes, which is then handed in.
fn worked(dividend: Dividend, divisor: Divisor, script: Str) -> Work {
  var work = Work(Problem { dividend, divisor })
  for keys in script.words() { work = after_handing_in(after_strokes(work, strokes(keys))) }
  work
}

fn slips_of(work: Work) -> List<(Int, Difficulty)> {
  work.slips.map(slip => (slip.index, slip.difficulty))
}

expect worked(7459, 23, "369r5 246r9 492r7").answer() == Answer { quotient: 324, remainder: 7 }
expect worked(1527, 5, "315r0 0 525r2").answer() == Answer { quotient: 305, remainder: 2 }
expect worked(7459, 23, "369r5 246r9").answer() is none

test "digits that she corrects herself are to her credit" {
  work = worked(7459, 23, "492!246r28d369r5")
  expect work.slips.is_empty()
  expect work.lines[0].self_corrected == [4, 2]
  expect work.self_corrections() == 1
}

test "a digit that the coach pointed out isn't one that she corrected herself" {
  work = worked(7459, 23, "246r28 369r5")
  expect slips_of(work) == [(0, :large_remainder)]
  expect work.self_corrections() == 0
}

test "a wrong product is counted, but not the trial digit that she then gives up" {
  work = worked(7459, 23, "472r2 92!369r5")
  expect slips_of(work) == [(0, :product)]
  expect work.self_corrections() == 1
}

test "the first slip of a kind is kept for each step, and the tries start again at the next" {
  work = worked(7459, 23, "369r15 r 6 5 246r11")
  expect slips_of(work) == [(0, :subtraction), (1, :subtraction)]
  expect work.wrong_tries() == [:subtraction]
  expect work.flagged?.attempt == Attempt { digit: 2, product: 46, remainder: 11 }
}

test "a step that's half written isn't marked, and the pencil goes to the blank box" {
  work = worked(7459, 23, "492")
  expect work.slips.is_empty() and work.lines.is_empty()
  expect work.draft.pencil == :remainder
}

test "any problem can be finished without a slip, after any scribbling" (
  problem: Problem,
  scribbles: List<Stroke>,
) {
  var work = Work(problem)
  while work.current_step() is some(step) {
    right = strokes("!{step.digit()}{step.product()}r{step.remainder()}")
    work = after_strokes(work, scribbles + right)
    expect work.hand_in() == :right
  }

  expect work.slips.is_empty()
  expect work.answer() == Answer { quotient: problem.quotient(), remainder: problem.remainder() }
}

test "saved work with a wrong step isn't read" {
  saved = json.encode(worked(7459, 23, "369r5"))
  expect json.try_decode<Work>(saved) is not none
  expect json.try_decode<Work>(saved.replace("69", "68")) is none
}

test "a slip that comes back at the same step, after another kind, isn't kept again" {
  work = worked(7459, 23, "369r15 !368r6 !369r4 !367r7")
  expect slips_of(work) == [(0, :subtraction), (0, :product)]
}

test "numbers that come back after other ones are a new try, and rubbing out makes none" {
  work = worked(7459, 23, "369r15 !492r18!369r15 !36 !368r6 !369r15")
  expect work.wrong_tries() == [:subtraction, :product, :subtraction]
}

test "work from before :tries keeps the tries that it shows" {
  (script, tries) = each(
    ("369r15 r5", List<Difficulty>()),
    ("369r15 r5 246r11", [:subtraction]),
    ("369r15 r14", [:subtraction, :subtraction]),
    ("369r15 !368r6 !369r15", [:subtraction, :product, :subtraction]),
  )

  var work = as_saved_by(:safe_storage, worked(7459, 23, script))
  expect work.tries.is_empty() and work.wrong_tries() == tries
  work = after_handing_in(after_strokes(work, strokes("!11r1")))
  expect work.wrong_tries() == tries + [:product]
}

test "a zero that was blamed on a guess before :tries is still missed, and isn't counted twice" {
  saved = as_read_by(:safe_storage, json.encode(worked(7028, 7, "17r0 0 321r7")))
  var work = json.decode<Work>(saved.replace(`"difficulty":"zero"`, `"difficulty":"trial_guess"`))
  expect slips_of(work) == [(2, :trial_guess)] and work.has_stumbled_on(:zero)
  expect work.new_slip() is none and work.hand_in() == :slip(:zero)
  expect after_strokes(work, strokes("!214r0")).new_slip()?.difficulty == :zero
}
