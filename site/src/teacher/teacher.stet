// The teacher's screen.
import messages
import widgets/dialog
import widgets/tabs
import ../school
import ./devices { Devices }
import ./roster { Roster }
import ./settings { Settings }
import ./short_list { ShortList }
import ./workshop { Workshop }

type Section = needs | workshop | roster | settings | devices

table Say                   | text: Literal? {
  heading                   | `Teacher’s desk`
  section(section: Section) | `{section, select, needs {Who needs what} workshop {Build problems} roster {Class} settings {Layout} other {Devices}}`
  remove_sample             | `Remove the sample class`
  sample_warning            | `The made-up children will go, along with any work that was done under their names.`
}

Say is translated

pub view Teacher() {
  var section = Section.needs

  <main class="teacher">
    <header class="row">
      <h1>{say(:heading)}</h1>
      if not school.room.sample_ids.is_empty() {
        <button class="end small" on.click={await remove_sample()}>{say(:remove_sample)}</button>
      }
    </header>
    <tabs.Tabs
      id="desk"
      aria-label={say(:heading)}
      items={Section.all}
      selected={@section}
      on.select={@section = value}
    >
      view label(item) { {say(:section(item))} }
    </tabs.Tabs>
    <tabs.Panel id="desk">
      match @section {
        :needs => <ShortList/>
        :workshop => <Workshop/>
        :roster => <Roster/>
        :settings => <Settings/>
        :devices => <Devices/>
      }
    </tabs.Panel>
  </main>
  <dialog.ConfirmDialog/>
}

fn remove_sample() {
  if await dialog.confirm(say(:remove_sample), detail: say(:sample_warning), is_destructive: true) {
    school.remove(copy school.room.sample_ids)
  }
}
