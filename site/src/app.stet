// The frame around every screen. The screen is named after the # in the address, so the site works
// from any folder of any host, and Back and reloading do what they should.
import icons { Icon }
import locale
import messages
import router
import site
import widgets/dialog
import ./home { Home }
import ./practice/practice { Practice }
import ./rules/classroom { Classroom }
import ./school
import ./teacher/teacher { Teacher }

// A mountain school is often without a network, so the page keeps a copy of itself.
const config = site.Config {
  base: "./",
  offline: site.Offline { routes: ["", "index.html", "index.es.html"] },
}

// This is how a screen erases a child's work, so the teacher has to have just said yes.
claim before Classroom.remove(_, _) { dialog.confirm returned true }

// Nor does a file come in without one.
claim before school.bring_in(_) { dialog.confirm returned true }

// Whatever else a screen saves, each child is still there under her id, with what she has solved.
claim before school.replace_class(was, now) {
  every id, pupil in was.pupils {
    if now.pupils.get(id) is some(kept) {
      kept.name == pupil.name and kept.solved >= pupil.solved
    } else {
      any Classroom.remove(_, ids) returned _ { ids.has(id) }
    }
  }
}

// Nor is her loss put off until later, by giving her id out again, or by calling her made up.
claim before school.replace_class(was, now) {
  now.next_id >= was.next_id
    and every id in now.sample_ids { was.sample_ids.has(id) or not was.pupils.has(id) }
}

claim never uses Storage.set except [school.change, school.remove_from_first_release]

table Say    | text: Literal? {
  title      | `Long Division Step Coach`
  pupils     | `Pupils`
  teacher    | `Teacher`
  unreadable | `The class that was saved on this device couldn’t be read, so the page is starting afresh.`
}

Say is translated

live is_teacher = router.fragment() == "teacher"
live pupil_id = router.fragment().strip_prefix("pupil-")?.to_int()

view Page() {
  <title>{say(:title)}</title>
  <header class="top">
    <a class="title" href="#home"><Icon name={icons.mountain_snow}/>{say(:title)}</a>
    <nav>
      <a class="button ghost" href="#home"><Icon name={icons.users}/><span>{say(:pupils)}</span></a>
      <a class="button ghost" href="#teacher">
        <Icon name={icons.clipboard_list}/><span>{say(:teacher)}</span>
      </a>
      <LanguageLink/>
    </nav>
  </header>
  if school.is_unreadable {
    <p class="unreadable alert warning" role="alert">{say(:unreadable)}</p>
  }
  if @is_teacher {
    <Teacher/>
  } else if @pupil_id is some(id) and school.room.pupils.get(id) is some(pupil) {
    <Practice key={id} id={id} pupil={pupil}/>
  } else {
    <Home/>
  }
}

// Each language is a document of its own. A plain host picks it by name, and Stet's tools by
// `lang`.
view LanguageLink() {
  if locale.language().starts_with("es") {
    <a class="button ghost" href="index.html?lang=en" lang="en">"English"</a>
  } else {
    <a class="button ghost" href="index.es.html?lang=es" lang="es">"Español"</a>
  }
}
