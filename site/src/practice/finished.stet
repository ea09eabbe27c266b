// What a child sees in place of the keypad when her problem is done.
import icons { Icon }
import messages
import ../parts/level_select { LevelSelect }
import ../rules/builder { Level }
import ../rules/pupil { Pupil }
import ../rules/work { Answer }

table Say                               | text: Literal? {
  checks_out                            | `It checks out`
  smaller(remainder: Int, divisor: Int) | `And the remainder, {remainder}, is smaller than {divisor}.`
  my_level                              | `My level`
  next_problem                          | `Next problem`
}

Say is translated

pub view Finished(pupil: Pupil, answer: Answer, on.next, on.level: Level) {
  problem = pupil.work.problem

  <div class="stack">
    <div class="proof">
      <h2><Icon name={icons.badge_check}/>{say(:checks_out)}</h2>
      <p class="equation">
        "{problem.divisor} × {answer.quotient} + {answer.remainder} = {problem.dividend}"
      </p>
      <p>{say(:smaller(answer.remainder, problem.divisor))}</p>
    </div>
    <button class="primary next" autofocus on.click={on.next()}>
      {say(:next_problem)}<Icon name={icons.arrow_right}/>
    </button>
    <label>{say(:my_level)}<LevelSelect level={pupil.level} on.choose={on.level(value)}/></label>
  </div>
}
