// A page of targeted problems to print, for the children who aren't at the screen.
import icons { Icon }
import messages
import widgets/dialog
import ../parts/sheet { Sheet }
import ../rules/builder { Target, build_several }
import ../school

table Say                                | text: Literal? {
  worksheet                              | `Worksheet`
  name_line                              | `Name:`
  answers                                | `Answers, for the teacher to cut off`
  answer(quotient: Text, remainder: Int) | `{quotient}, remainder {remainder}`
  print                                  | `Print`
  close                                  | `Close`
}

Say is translated

const problems_on_a_page = 6

pub view WorksheetButton(target: Target, seed: Size) {
  var is_open = false

  <button on.click={@is_open = true}><Icon name={icons.printer}/>{say(:worksheet)}</button>
  if @is_open {
    <Worksheet target={target} seed={seed} on.close={@is_open = false}/>
  }
}

view Worksheet(target: Target, seed: Size, on.close) {
  live problems = build_several(target, seed, problems_on_a_page)

  <dialog.Dialog class="worksheet light" aria-label={say(:worksheet)} on.close={on.close()}>
    <div class="row">
      <p class="name">{say(:name_line)}</p>
      <button class="primary" on.click={Window.print()}>{say(:print)}</button>
      <button on.click={on.close()}>{say(:close)}</button>
    </div>
    <ol class="problems">
      for i, problem in @problems key i {
        <li>
          <Sheet layout={school.room.layout} problem={problem} lines={[]}/>
        </li>
      }
    </ol>
    <div class="answers">
      <small>{say(:answers)}</small>
      <ol>
        for i, problem in @problems key i {
          <li>{say(:answer("{problem.quotient()}", problem.remainder()))}</li>
        }
      </ol>
    </div>
  </dialog.Dialog>
}
