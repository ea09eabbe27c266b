// The teacher's screen.
import messages
import ./short_list { ShortList }

table Say | text: Literal? {
  heading | `Teacher’s desk`
}

Say is translated

pub view Teacher() {
  <main class="teacher">
    <h1>{say(:heading)}</h1>
    <ShortList/>
  </main>
}
