// Where the teacher picks a difficulty and a step, and sees a problem built around them.
import icons { Icon }
import messages
import ../names { difficulty_name }
import ../parts/badges { Emblem }
import ../parts/level_select { LevelSelect }
import ../parts/sheet { Sheet }
import ../rules/builder { Target, build, first_step_for }
import ../rules/difficulty { Difficulty, first_estimate }
import ../rules/division { Step }
import ../rules/work { model_lines }
import ../school
import ./handout { Handout }
import ./worksheet { WorksheetButton }

table Say                                        | text: Literal? {
  which_difficulty                               | `Difficulty`
  which_level                                    | `Size of problem`
  which_step                                     | `At which step`
  step(number: Int)                              | `Step {number}`
  another                                        | `Build another`
  estimate_overshoots(front: Int, tens: Int, estimate: Int, divisor: Int, partial: Int, digit: Int) | `{front} ÷ {tens} suggests {estimate}, but {partial} ÷ {divisor} only gives {digit}.`
  one_short(partial: Int, next: Int, divisor: Int, digit: Int) | `{partial} is just one short of {next} × {divisor}, so the digit is only {digit}.`
  borrows(partial: Int, product: Int)            | `{partial} − {product} needs borrowing.`
  does_not_fit(divisor: Int, partial: Int)       | `{divisor} doesn’t fit in {partial}, so the quotient needs a 0.`
  just_fits(fewer: Int, left: Int, divisor: Int) | `Stopping at {fewer} would leave {left}, where {divisor} only just fits again.`
  hard_fact(digit: Int, units: Int)              | `The product needs {digit} × {units}, from the hard end of the times table.`
}

Say is translated

pub view Workshop() {
  var target = Target.near(:highland, school.room.groups().first()?.difficulty else :zero, 1)
  var seed = school.new_seed()
  live problem = build(@target, @seed)

  <div class="workshop">
    <div class="stack"><TargetPicker target={edit @target}/><Handout target={@target}/></div>
    <div class="preview stack">
      <Sheet
        layout={school.room.layout}
        problem={@problem}
        lines={model_lines(@problem)}
        spotlight={@target.index}
      />
      <p class="why">{say(why(@target.difficulty, @problem.step(@target.index)))}</p>
      <div class="row">
        <button on.click={@seed = school.new_seed()}>
          <Icon name={icons.dices}/>{say(:another)}
        </button>
        <WorksheetButton target={@target} seed={@seed}/>
      </div>
    </div>
  </div>
}

view TargetPicker(edit target: Target) {
  <fieldset>
    <legend>{say(:which_difficulty)}</legend>
    <div class="difficulties">
      for difficulty in Difficulty.all {
        is_chosen = @target.difficulty == difficulty
        <button
          class="plain"
          aria-pressed={is_chosen}
          on.click={@target = Target.near(@target.level, difficulty, @target.index)}
        >
          <Emblem difficulty={difficulty} is_filled={is_chosen}/>{difficulty_name(difficulty)}
        </button>
      }
    </div>
  </fieldset>
  <label>
    {say(:which_level)}
    <LevelSelect
      level={@target.level}
      on.choose={@target = Target.near(value, @target.difficulty, @target.index)}
    />
  </label>
  <fieldset>
    <legend>{say(:which_step)}</legend>
    <div class="segmented">
      for index in 0..@target.level.step_count {
        <button
          aria-pressed={@target.index == index}
          disabled={index < first_step_for(@target.difficulty)}
          on.click={@target = Target.near(@target.level, @target.difficulty, index)}
        >
          {say(:step(index + 1))}
        </button>
      }
    </div>
  </fieldset>
}

// Says how a step that contains the difficulty does so.
fn why(difficulty: Difficulty, step: Step) -> Say {
  (partial, divisor, digit) = (step.partial, step.divisor, step.digit())
  match difficulty {
    :trial_guess if divisor < 10 => :one_short(partial, digit + 1, divisor, digit)
    :trial_guess => :estimate_overshoots(
      partial / 10,
      divisor / 10,
      first_estimate(step),
      divisor,
      partial,
      digit,
    )
    :subtraction => :borrows(partial, step.product())
    :zero => :does_not_fit(divisor, partial)
    :large_remainder => :just_fits(digit - 1, step.remainder() + divisor, divisor)
    :product => :hard_fact(digit, divisor % 10)
  }
}
