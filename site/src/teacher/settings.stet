// How this class writes a division.
import messages
import ../parts/sheet { Sheet }
import ../rules/division { Problem }
import ../rules/draft { Direction }
import ../rules/layout { Layout }
import ../rules/work { model_lines }
import ../school

table Say                         | text: Literal? {
  which_layout                    | `How does your class set out a division?`
  layout(layout: Layout)          | `{layout, select, corner {Quotient under the divisor} roof {Quotient on top} other {On one line}}`
  which_direction                 | `How do they write a product or a remainder?`
  direction(direction: Direction) | `{direction, select, from_left {From the left: 1, 3, 8 makes 138} other {From the units: 8, 3, 1 makes 138}}`
}

Say is translated

const sample = Problem { dividend: 172, divisor: 5 }

pub view Settings() {
  <div class="settings stack">
    <fieldset>
      <legend>{say(:which_layout)}</legend>
      <div class="layouts">
        for layout in Layout.all {
          <button
            class="plain"
            aria-label={say(:layout(layout))}
            aria-pressed={school.room.layout == layout}
            on.click={school.set_layout(layout)}
          >
            <Sheet layout={layout} problem={sample} lines={model_lines(sample)}/>
            {say(:layout(layout))}
          </button>
        }
      </div>
    </fieldset>
    <label>
      {say(:which_direction)}
      <select value={school.room.direction} on.change={school.set_direction(value)}>
        for direction in Direction.all {
          <option value={direction.name}>{say(:direction(direction))}</option>
        }
      </select>
    </label>
  </div>
}
