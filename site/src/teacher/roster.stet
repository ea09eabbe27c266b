// The whole class in one table.
import fields
import icons { Icon }
import messages
import extra/data_table
import widgets/dialog
import ../names { difficulty_name }
import ../parts/badges { StandingBadge }
import ../parts/level_select { LevelSelect }
import ../rules/builder { Level }
import ../rules/difficulty { Difficulty }
import ../school

table Say                  | text: Literal? {
  roster                   | `The class`
  no_pupils                | `No one is here yet. Each child adds her own name on the first screen.`
  name_column              | `Name`
  level_column             | `Level`
  solved_column            | `Solved`
  corrections_column       | `Own fixes`
  corrections_note         | `Own fixes are the steps where a child corrected her own trial digit, in the problems that she solved.`
  level_of(name: Text)     | `Level of {name}`
  remove                   | `Remove`
  remove_pupil(name: Text) | `Remove {name}`
  remove_warning           | `All of this child’s work will be erased.`
  keep                     | `Keep`
}

Say is translated

data Row { id: Int, name: Text, level: Level, solved: Int, corrections: Int }
pub Row is fields.Fields

pub view Roster() {
  live rows = school.room.pupils.map((id, pupil) => Row {
    id,
    name: pupil.name,
    level: pupil.level,
    solved: pupil.solved,
    corrections: pupil.self_corrections,
  })

  live table = data_table.table(@rows, row => "{row.id}", columns(), default_sort: "name")

  <data_table.Table table={@table} label={say(:roster)} empty={say(:no_pupils)} class="roster">
    view cell(row, field) {
      if Difficulty.from_name(field) is some(difficulty) {
        pupil = school.room.pupils.get(row.id) else return
        <StandingBadge standing={pupil.skill(difficulty).standing()}/>
      } else if field == "level" {
        <LevelSelect
          aria-label={say(:level_of(row.name))}
          level={row.level}
          has_examples={false}
          on.choose={school.set_level_as_teacher(row.id, value)}
        />
      } else if field == "actions" {
        <button
          class="ghost icon"
          aria-label={say(:remove_pupil(row.name))}
          on.click={await remove(row)}
        >
          <Icon name={icons.trash}/>
        </button>
      } else {
        {@table.cell_text(row, field)}
      }
    }
  </data_table.Table>
  if @table.page_count > 1 { <data_table.Footer table={@table}/> }
  <p class="note muted">{say(:corrections_note)}</p>
}

fn columns() -> List<data_table.Column> {
  var all: List<data_table.Column> = [
    data_table.column("name", say(:name_column)),
    data_table.column("solved", say(:solved_column)),
    data_table.column("corrections", say(:corrections_column)),
  ]

  for difficulty in Difficulty.all {
    all.push(data_table.column(difficulty.name, difficulty_name(difficulty), has_data: false))
  }

  all + [data_table.column("level", say(:level_column)), data_table.actions_column(say(:remove))]
}

fn remove(row: Row) {
  is_sure = await dialog.confirm(
    say(:remove_pupil(row.name)),
    detail: say(:remove_warning),
    accept: say(:remove),
    decline: say(:keep),
    is_destructive: true,
  )
  if is_sure { school.remove([row.id]) }
}
