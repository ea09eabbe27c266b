// The first screen, where a child finds her name or adds it.
import avatar { Avatar }
import icons { Icon }
import locale
import messages
import router
import ./parts/level_select { LevelSelect }
import ./parts/scenery { Llama, Mountains }
import ./parts/sheet { Sheet }
import ./rules/builder { Level }
import ./rules/classroom { BadName }
import ./rules/division { Problem }
import ./rules/work { model_lines }
import ./school

table Say            | text: Literal? {
  headline           | `Long division, one step at a time`
  promise            | `Write each step as you do in your notebook. I’ll mark it, and make your next problem out of whatever trips you up.`
  who                | `Who’s practicing?`
  solved(count: Int) | `{count, plural, =0 {Just starting} one {# problem solved} other {# problems solved}}`
  made_up            | `Made-up child`
  new_name           | `New here? Write your name`
  level              | `Where to start`
  start              | `Start dividing`
  blank              | `Write your name first.`
  too_long           | `That name is too long. Use up to 30 letters.`
  taken              | `That name is here already. Tap it if it’s yours, or add your surname.`
  taken_by_sample    | `A made-up child in the sample class has that name. Add your surname.`
  how_to_write       | `Write a digit, multiply and subtract, right on the squares.`
  how_to_try         | `Try as many digits as you like. Fixing your own guess is never a mistake.`
  how_to_go_on       | `Bring down the next digit when you’re sure, and I’ll mark the step.`
}

Say is translated

const sample = Problem { dividend: 1289, divisor: 23 }

pub view Home() {
  <main>
    <div class="hero">
      <Mountains/>
      <hgroup><h1>{say(:headline)}</h1><p>{say(:promise)}</p></hgroup>
      <div class="sample" aria-hidden="true">
        <div class="guide"><Llama/></div>
        <Sheet
          layout={school.room.layout}
          problem={sample}
          lines={model_lines(sample)}
          spotlight={1}
        />
      </div>
    </div>
    <section class="roll stack">
      <h2>{say(:who)}</h2>
      if not school.room.pupils.is_empty() { <NameTiles/> }
      <JoinForm/>
      <ol class="how">
        <li><Icon name={icons.pencil}/>{say(:how_to_write)}</li>
        <li><Icon name={icons.rotate_ccw}/>{say(:how_to_try)}</li>
        <li><Icon name={icons.arrow_down}/>{say(:how_to_go_on)}</li>
      </ol>
    </section>
  </main>
}

view NameTiles() {
  live sorted = {
    var entries = school.room.pupils.map((id, pupil) => (id, pupil.name, pupil.solved))
    locale.sort_by(edit entries, entry => entry.1)
    entries
  }

  <ul class="tiles">
    for (id, name, solved) in @sorted key id {
      note = if school.room.sample_ids.has(id) { Say.made_up } else { :solved(solved) }
      <li>
        <a href="#pupil-{id}">
          <Avatar name={name} aria-hidden="true"/>
          <span><strong>{name}</strong><small>{say(note)}</small></span>
        </a>
      </li>
    }
  </ul>
}

view JoinForm() {
  var name = ""
  var level = Level.valley
  var refusal: BadName? = none

  fn join() {
    id = school.enroll(@name, @level) catch reason {
      @refusal = reason
      return
    }

    router.push("#pupil-{id}")
  }

  <form class="join" on.submit={join()}>
    <label>
      {say(:new_name)}<input autocomplete="off" value={edit @name} on.input={@refusal = none}/>
    </label>
    <label>{say(:level)}<LevelSelect level={@level} on.choose={@level = value}/></label>
    <button class="primary">{say(:start)}</button>
  </form>
  if @refusal is some(reason) {
    <p class="alert warning" role="alert">{say(refusal_message(reason))}</p>
  }
}

table refusal_message(reason: BadName) -> Say {
  :blank           => :blank
  :too_long        => :too_long
  :taken           => :taken
  :taken_by_sample => :taken_by_sample
}
