// The teacher's screen.
import messages
import widgets/tabs
import ./roster { Roster }
import ./settings { Settings }
import ./short_list { ShortList }
import ./workshop { Workshop }

type Section = needs | workshop | roster | settings

table Say                   | text: Literal? {
  heading                   | `Teacher’s desk`
  section(section: Section) | `{section, select, needs {Who needs what} workshop {Build problems} roster {Class} other {Layout}}`
}

Say is translated

pub view Teacher() {
  var section = Section.needs

  <main class="teacher">
    <h1>{say(:heading)}</h1>
    <tabs.Tabs
      id="desk"
      aria-label={say(:heading)}
      items={Section.all}
      selected={@section}
      on.select={@section = value}
    >
      view label(item) { {say(:section(item))} }
    </tabs.Tabs>
    <tabs.Panel id="desk">
      match @section {
        :needs => <ShortList/>
        :workshop => <Workshop/>
        :roster => <Roster/>
        :settings => <Settings/>
      }
    </tabs.Panel>
  </main>
}
