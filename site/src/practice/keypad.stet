// The page has its own keys, since a phone's keyboard would cover the sheet.
import icons { Icon }
import messages
import ../rules/division { Digit }
import ../rules/draft { Direction, Stroke }
import ../rules/work { Work }

table Say                | text: Literal? {
  erase                  | `Rub out`
  try_another            | `Try another digit`
  next_box               | `Next box`
  bring_down(digit: Int) | `Bring down the {digit}`
  finish                 | `Finish`
  keys                   | `You can type too. Enter goes on, Backspace rubs out, and Esc tries another digit.`
}

Say is translated

const figures: List<Digit> = [1, 2, 3, 4, 5, 6, 7, 8, 9, 0]

pub view Keypad(work: Work, direction: Direction, on.stroke: Stroke, on.hand_in) {
  live next = work.lines.size + 1
  live has_no_digit = work.draft.digit is none

  <div class="keypad">
    <div class="figures">
      for figure in figures {
        <button on.click={on.stroke(:write(figure, direction))}>"{figure}"</button>
      }
    </div>
    <div class="tools">
      <button disabled={@has_no_digit} on.click={on.stroke(:erase)}>
        <Icon name={icons.eraser}/>{say(:erase)}
      </button>
      <button disabled={@has_no_digit} on.click={on.stroke(:start_over)}>
        <Icon name={icons.rotate_ccw}/>{say(:try_another)}
      </button>
      <button disabled={@has_no_digit} on.click={on.stroke(:move_to(work.draft.next_box()))}>
        <Icon name={icons.corner_down_left}/>{say(:next_box)}
      </button>
    </div>
    // This is never disabled, because bringing down too soon is how a zero gets skipped.
    <button
      class="hand-in"
      class.primary={work.draft.attempt().is_complete()}
      on.click={on.hand_in()}
    >
      if work.problem.has_step(@next) {
        <Icon name={icons.arrow_down}/>{say(:bring_down(work.problem.brought_down(@next)))}
      } else {
        <Icon name={icons.check}/>{say(:finish)}
      }
    </button>
    <small class="muted wide-only">{say(:keys)}</small>
  </div>
}
