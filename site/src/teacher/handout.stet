// Gives targeted problems to the children whom the teacher picks.
import messages
import text_search
import widgets/combobox
import ../names { difficulty_name }
import ../rules/assignment { problems_in_an_assignment }
import ../rules/builder { Target }
import ../school

table Say          | text: Literal? {
  give_to          | `Give it to`
  type_a_name      | `Type or pick a name`
  no_match         | `No pupil has that name.`
  give(count: Int) | `Give {count, plural, one {# problem} other {# problems}} like this`
  waiting(name: Text, count: Int, difficulty: Text, step: Int) | `{name} has {count} to do: {difficulty}, step {step}`
}

Say is translated

pub view Handout(target: Target) {
  var chosen = List<combobox.Option>()
  var search = ""
  live everyone =
    school.room.pupils.map((id, pupil) => combobox.Option { value: "{id}", label: pupil.name })

  fn give() {
    school.assign(@chosen.filter_map(option => option.value.to_int()), target)
    @chosen = []
  }

  <label>
    {say(:give_to)}
    <combobox.MultiSelect
      aria-label={say(:give_to)}
      placeholder={say(:type_a_name)}
      chosen={@chosen}
      options={@everyone.filter(option => text_search.contains(option.label, @search))}
      no_options={say(:no_match)}
      on.search={@search = value}
      on.change={@chosen = value}
    />
  </label>
  <button class="primary" disabled={@chosen.is_empty()} on.click={give()}>
    {say(:give(problems_in_an_assignment))}
  </button>
  <div role="status">
    for id, pupil in school.room.pupils key id {
      due = pupil.assigned_work() else continue
      <p class="assigned muted">
        {say(
          :waiting(
            pupil.name,
            due.left,
            difficulty_name(due.target.difficulty),
            due.target.index + 1,
          )
        )}
      </p>
    }
  </div>
}
