// The frame around every screen. The screen is named after the # in the address, so the site works
// from any folder of any host, and Back and reloading do what they should.
import icons { Icon }
import messages
import site
import ./home { Home }

const config = site.Config { base: "./" }

table Say | text: Literal? {
  title   | `Long Division Step Coach`
}

Say is translated

view Page() {
  <title>{say(:title)}</title>
  <header class="top">
    <a class="title" href="#home"><Icon name={icons.mountain_snow}/>{say(:title)}</a>
  </header>
  <Home/>
}
