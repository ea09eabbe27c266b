// Who needs which explanation, with each child's latest slip and a way to explain it.
import avatar { Avatar }
import icons { Icon }
import messages
import ../parts/badges { Emblem }
import ../rules/classroom { Group }
import ../rules/difficulty { Difficulty }
import ../rules/work { Slip }
import ../school

table Say                                        | text: Literal? {
  nobody                                         | `Nobody needs you just now`
  when_listed                                    | `A child shows up here after two slips of one kind. At each step, her first wrong try of a kind is a slip, her second is free, and each later one is another slip. The same numbers twice in a row are one try. A trial digit that she corrects herself never counts.`
  sample                                         | `Look around with a sample class`
  explained                                      | `I’ve explained it`
  last_explained(topic: Text)                    | `Last explained: {topic}`
  missed_it                                      | `If a child missed it, put her back on the list.`
  put_back                                       | `Put back`
  put_back_pupil(name: Text)                     | `Put back {name}`
  at_the_board                                   | `At the board`
  slips(count: Int)                              | `{count, plural, one {# slip} other {# slips}}`
  place(dividend: Text, divisor: Int, step: Int) | `{dividend} ÷ {divisor}, step {step}`
  topic(difficulty: Difficulty)                  | `{difficulty, select, trial_guess {Testing a trial digit} subtraction {Subtracting and borrowing} zero {Zeros in the quotient} large_remainder {Remainders left too large} other {Multiplying by the divisor}}`
  on_guesses                                     | `A first guess is only a guess. Multiply on the side, and compare before subtracting. If the product is the bigger number, go down by one.`
  on_subtraction                                 | `Lay out 52 − 46 with bundles of ten sticks, and untie one bundle. Then check a subtraction by adding it back.`
  on_zeros                                       | `Every digit that comes down earns a digit in the quotient. Share 612 potatoes among 6 families: does each get 12, or 102?`
  on_remainders                                  | `Deal out 20 stones to 6 children, and stop at 2 each. Could everyone have one more? Compare each remainder with the divisor.`
  on_products                                    | `Write the divisor’s table down the margin, by adding it again and again. Split a long divisor: 7 × 26 is 7 × 20 plus 7 × 6.`
  guessed_high(digit: Int, product: Int, partial: Int) | `Tried {digit}, and took {product} from {partial}.`
  subtracted(partial: Int, product: Int, remainder: Int) | `Wrote {partial} − {product} = {remainder}.`
  left_out_zero(divisor: Int, partial: Int)      | `Wrote no 0 when {divisor} didn’t fit in {partial}.`
  left_too_much(remainder: Int, divisor: Int)    | `Left {remainder} over when dividing by {divisor}.`
  multiplied(digit: Int, divisor: Int, product: Int) | `Wrote {digit} × {divisor} = {product}.`
}

Say is translated

// A part of the window, in pixels.
data Spot { left: F64, top: F64, width: F64, height: F64 }

fn pressed_spot(press: PointerEvent) -> Spot {
  Spot {
    left: press.client_x - press.x,
    top: press.client_y - press.y,
    width: press.width,
    height: press.height,
  }
}

pub view ShortList() {
  live groups = school.room.groups()
  var explanations = 0
  var covered: Spot? = none

  // Something else comes under her finger as the card goes, so that spot takes no tap for a while.
  action explain(group: Group, button: Spot) {
    restart if running

    school.note_explanation(group)
    @explanations += 1
    @covered = button
    await sleep(2s)
    @covered = none
  }

  // A card's handler can't do this, since Stet ignores the scrolling of a control that has gone.
  task show_note {
    restart on @explanations

    if @explanations == 0 { return }

    // The heading comes last, since the whole note may not fit.
    for id in ["note", "note-heading"] { Window.scroll_into_view(id) }
  }

  <div class="stack" tabindex="-1">
    for group in @groups {
      <GroupCard group={group} on.explained={explain(group, value)}/>
    }
    if @groups.is_empty() {
      <div class="empty">
        <Icon name={icons.sun}/><h2>{say(:nobody)}</h2><p>{say(:when_listed)}</p>
        if school.room.pupils.is_empty() {
          <button class="primary" on.click={school.show_sample_class()}>{say(:sample)}</button>
        }
      </div>
    } else {
      <small class="muted">{say(:when_listed)}</small>
    }
    if school.room.note() is some(note) { <Note note={note}/> }
    if @covered is some(spot) {
      <div
        class="cover"
        style.left="{spot.left}px"
        style.top="{spot.top}px"
        style.width="{spot.width}px"
        style.height="{spot.height}px"
      ></div>
    }
  </div>
}

view Note(note: Group) {
  <section id="note" class="last-explained">
    <h2 id="note-heading">{say(:last_explained(say(:topic(note.difficulty))))}</h2>
    <p class="muted">{say(:missed_it)}</p>
    <ul>
      for id in note.ids {
        pupil = school.room.pupils.get(id) else continue
        <li>
          <Avatar name={pupil.name} aria-hidden="true"/>
          <strong>{pupil.name}</strong>
          <button
            class="end"
            aria-label={say(:put_back_pupil(pupil.name))}
            on.click={school.put_back(id)}
          >
            <Icon name={icons.undo_2}/>{say(:put_back)}
          </button>
        </li>
      }
    </ul>
  </section>
}

view GroupCard(group: Group, on.explained: Spot) {
  <article class="lesson lesson-{group.difficulty.name}">
    <header class="row">
      <Emblem difficulty={group.difficulty}/>
      <h2>{say(:topic(group.difficulty))}</h2>
      <button class="end" on.click={on.explained(pressed_spot(event))}>
        <Icon name={icons.check}/>{say(:explained)}
      </button>
    </header>
    <ul>
      for id in group.ids {
        pupil = school.room.pupils.get(id) else continue
        skill = pupil.skill(group.difficulty)
        slip = skill.latest_slip else continue
        <li>
          <Avatar name={pupil.name} aria-hidden="true"/>
          <div class="evidence">
            <p>
              <strong>{pupil.name}</strong>" "
              <span class="badge">{say(:slips(skill.open_slips))}</span>
            </p>
            <p>
              {say(evidence(slip))}" "
              <small class="muted">
                {say(:place("{slip.problem.dividend}", slip.problem.divisor, slip.index + 1))}
              </small>
            </p>
          </div>
        </li>
      }
    </ul>
    <div class="board">
      <h3>{say(:at_the_board)}</h3><p>{say(explanation(group.difficulty))}</p>
    </div>
  </article>
}

table explanation(difficulty: Difficulty) -> Say {
  :trial_guess     => :on_guesses
  :subtraction     => :on_subtraction
  :zero            => :on_zeros
  :large_remainder => :on_remainders
  :product         => :on_products
}

fn evidence(slip: Slip) -> Say {
  step = slip.step()
  left_out_zero = Say.left_out_zero(step.divisor, step.partial)
  (digit, product, remainder) = slip.attempt.in_full(step) else return left_out_zero
  match slip.difficulty {
    :trial_guess => :guessed_high(digit, product, step.partial)
    :subtraction => :subtracted(step.partial, product, remainder)
    :zero => left_out_zero
    :large_remainder => :left_too_much(remainder, step.divisor)
    :product => :multiplied(digit, step.divisor, product)
  }
}
