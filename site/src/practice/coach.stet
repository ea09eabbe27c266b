// What the llama says. Until a step is handed in, her words never depend on whether it's right, so
// that the child has the chance to catch a poor trial herself.
import messages
import ../parts/fit_picture { FitPicture }
import ../parts/scenery { Llama }
import ../rules/difficulty { Difficulty }
import ../rules/division { Step }
import ../rules/draft { Draft }
import ../rules/pupil { Pupil, Reason }
import ../rules/work { Slip, part_to_mend }

table Say                                     | text: Literal? {
  ask_digit(divisor: Int, partial: Int)       | `How many times does {divisor} fit in {partial}?`
  ask_product(digit: Int, divisor: Int)       | `Multiply {digit} × {divisor}.`
  ask_remainder(partial: Int, product: Int)   | `Compare {product} with {partial}. Subtract only if {product} isn’t bigger.`
  ask_after_zero                              | `After a 0, you can go straight on.`
  ask_for_enter                               | `Press Enter again to go on with just the 0.`
  ask_to_look                                 | `Look it over, then go on.`
  trying_is_free                              | `If your digit doesn’t work, try another. That’s never a mistake.`
  tried                                       | `You’ve tried`
  too_high(product: Int, partial: Int)        | `{product} is more than {partial}, so it can’t be taken away. Try a smaller digit.`
  room_for_more(divisor: Int, remainder: Int) | `{divisor} still fits in the {remainder} that’s left. Try a bigger digit.`
  skipped_zero(divisor: Int, partial: Int)    | `{divisor} doesn’t fit in {partial}. Write 0 in the quotient before you go on.`
  add_back(product: Int, remainder: Int, sum: Int, partial: Int) | `Add it back: {product} + {remainder} makes {sum}, not {partial}. Subtract again.`
  wrong_product(digit: Int, divisor: Int, product: Int) | `{digit} × {divisor} isn’t {product}. Multiply again.`
  split_it(digit: Int, tens: Int, units: Int) | `Work out {digit} × {tens} and {digit} × {units}, and add them.`
  count_on(fewer: Int, divisor: Int, product: Int) | `{fewer} × {divisor} is {product}. Add one more {divisor}.`
  well_done(name: Text)                       | `Well done, {name}!`
  stuck_with_it(name: Text)                   | `You stuck with it, {name}!`
  built(reason: Reason, difficulty: Difficulty, step: Int) | `{reason, select, teacher {Your teacher put} own_slip {To give you practice, I put} other {I put}} {difficulty, select, trial_guess {a tricky guess} subtraction {a subtraction with borrowing} zero {a zero} large_remainder {a divisor that only just fits} other {a hard multiplication}} in step {step}.`
  caught(count: Int)                          | `You corrected {count, plural, one {# digit} other {# digits}} by yourself.`
}

Say is translated

pub view Coach(pupil: Pupil) {
  work = pupil.work

  <div class="coach">
    <div class="portrait" class.hopping={work.is_finished()}><Llama/></div>
    <div class="speech" class.mending={work.unmended_slip() is not none} role="status">
      if work.unmended_slip() is some(slip) {
        <Advice slip={slip}/>
      } else if work.current_step() is some(step) {
        <p class="lead">{say(question(step, work.draft))}</p>
        if work.flagged is some(slip)
            and slip.attempt.digit == work.draft.digit
            and product_hint(slip) is some(hint) {
          <p>{say(hint)}</p>
        } else {
          <p class="muted">{say(:trying_is_free)}</p>
        }
        <Trials draft={work.draft}/>
      } else {
        <Praise pupil={pupil}/>
      }
    </div>
  </div>
}

fn question(step: Step, draft: Draft) -> Say {
  attempt = draft.attempt()
  if attempt.is_lone_zero() {
    return if draft.is_ready_for_enter() { :ask_for_enter } else { :ask_after_zero }
  }

  match (draft.pencil, attempt.digit, attempt.product, attempt.remainder) {
    (:remainder, _, some(product), none) => :ask_remainder(step.partial, product)
    (:remainder, _, some(_), some(_)) => :ask_to_look
    (:product | :remainder, some(digit), _, _) => :ask_product(digit, step.divisor)
    else => :ask_digit(step.divisor, step.partial)
  }
}

view Trials(draft: Draft) {
  if draft.abandoned_digits().is_empty() { return }
  <p class="trials">
    {say(:tried)}
    for digit in draft.abandoned_digits() { " " <s>"{digit}"</s> }
  </p>
}

view Advice(slip: Slip) {
  <p class="lead">{say(advice(slip))}</p>
  if product_hint(slip) is some(hint) { <p>{say(hint)}</p> }
  if part_to_mend(slip.difficulty) == :digit {
    <FitPicture step={slip.step()} groups={slip.attempt.digit else 0}/>
  }
}

fn advice(slip: Slip) -> Say {
  step = slip.step()
  skipped_zero = Say.skipped_zero(step.divisor, step.partial)
  (digit, product, remainder) = slip.attempt.in_full(step) else return skipped_zero
  match slip.difficulty {
    :trial_guess => :too_high(product, step.partial)
    :subtraction => :add_back(product, remainder, product + remainder, step.partial)
    :zero => skipped_zero
    :large_remainder => :room_for_more(step.divisor, remainder)
    :product => :wrong_product(digit, step.divisor, product)
  }
}

fn product_hint(slip: Slip) -> Say? {
  (digit, divisor) = (try slip.attempt.digit, slip.problem.divisor)
  if slip.difficulty != :product or digit < 2 { return none }
  units = divisor % 10
  if divisor > 10 and units > 0 { return :split_it(digit, divisor - units, units) }
  :count_on(digit - 1, divisor, (digit - 1) * divisor)
}

// The difficulty is only named afterward, since naming it first would give a zero away.
view Praise(pupil: Pupil) {
  caught = pupil.work.self_corrections()

  <p class="lead">
    if pupil.work.slips.is_empty() {
      {say(:well_done(pupil.name))}
    } else {
      {say(:stuck_with_it(pupil.name))}
    }
  </p>
  <p>{say(:built(pupil.reason, pupil.target.difficulty, pupil.target.index + 1))}</p>
  if caught > 0 { <p>{say(:caught(caught))}</p> }
}
