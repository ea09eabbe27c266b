// The screen where a child works a problem, with the keypad or the keyboard.
import avatar { Avatar }
import messages
import ../parts/sheet { Sheet }
import ../rules/division { Digit }
import ../rules/draft { Stroke }
import ../rules/pupil { Pupil }
import ../school
import ./boxes { Boxes }
import ./coach { Coach }
import ./finished { Finished }
import ./keypad { Keypad }
import ./progress { Progress }

table Say           | text: Literal? {
  tally(count: Int) | `{count, plural, one {# problem solved} other {# problems solved}}`
}

Say is translated

type Input = keyboard(KeyEvent) | keypad_stroke(Stroke) | keypad_hand_in | next_problem

pub view Practice(id: Int, pupil: Pupil) {
  // Her last input was on the keypad. `.held-still` in practice.css then keeps the page from
  // scrolling to her box as it gets the focus, which would move the keys. Only `respond` sets this.
  var is_tapping = false

  // She may have scrolled down the first screen to her name.
  task start_at_the_top { Window.scroll("html", 0, 0) }

  // This is a moment in which the second half of a double tap is ignored. It would otherwise hand
  // in the next step blank, which counts as skipping its zero, or leave the answer unseen.
  action settle() {
    restart if running

    await sleep(800ms)
  }

  // The focus goes back to the sheet, so that Enter doesn't press the last key of the keypad again.
  fn focus_pencil() {
    if school.room.pupils.get(id)?.work.is_finished() == false { Window.focus("pencil") }
  }

  fn write(stroke: Stroke) {
    school.write(id, stroke)
    focus_pencil()
  }

  fn hand_in() {
    is_second_tap = settle.running and pupil.work.draft.attempt().is_blank()
    if not is_second_tap and school.hand_in(id) == :right { settle() }
    focus_pencil()
  }

  fn press_enter() {
    if pupil.work.draft.is_ready_for_enter() { hand_in() } else { write(:enter) }
  }

  fn press(key: KeyEvent) {
    if key.in_text_field or key.ctrl or key.alt or key.meta or key.repeat { return }
    match key.key {
      "Backspace" | "Delete" => write(:erase)
      "Escape" => write(:start_over)
      "Enter" if key.target_is_self => press_enter()
      else => {
        figure = Digit.of(key.key.to_int() else return) else return
        write(:write(figure, school.room.direction))
      }
    }

    key.prevent_default()
  }

  fn respond(input: Input) {
    @is_tapping = input is :keypad_stroke(_) | :keypad_hand_in
    match input {
      :keyboard(key) => press(key)
      :keypad_stroke(stroke) => write(stroke)
      :keypad_hand_in => hand_in()
      :next_problem => if not settle.running { school.go_on(id) }
    }
  }

  <main tabindex="-1" on.keydown={respond(:keyboard(event))}>
    <div class="practice">
      <header class="row">
        <Avatar name={pupil.name} aria-hidden="true"/>
        <h1>{pupil.name}</h1>
        <span class="tally muted end">{say(:tally(pupil.solved))}</span>
      </header>
      <div class="desk" class.held-still={@is_tapping} key={pupil.work.problem}>
        <Sheet
          layout={school.room.layout}
          problem={pupil.work.problem}
          lines={pupil.work.lines}
          spotlight={pupil.work.lines.size}
        >
          if not pupil.work.is_finished() {
            <Boxes
              layout={school.room.layout}
              work={pupil.work}
              on.choose={write(:move_to(value))}
              on.enter={press_enter()}
            />
          }
        </Sheet>
      </div>
      <Coach pupil={pupil}/>
      <div class="controls">
        if pupil.work.answer() is some(answer) {
          <Finished
            pupil={pupil}
            answer={answer}
            on.next={respond(:next_problem)}
            on.level={school.pick_own_level(id, value)}
          />
        } else {
          <Keypad
            work={pupil.work}
            direction={school.room.direction}
            on.stroke={respond(:keypad_stroke(value))}
            on.hand_in={respond(:keypad_hand_in)}
          />
        }
      </div>
    </div>
    <Progress pupil={pupil}/>
  </main>
}
