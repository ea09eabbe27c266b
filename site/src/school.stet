// The class as this browser has saved it. Every change is made to the newest copy, so that a
// child's tab and the teacher's don't undo each other's work.
import codec
import storage
import ./rules/builder { Level, Target }
import ./rules/class_file { ClassFile }
import ./rules/classroom { Classroom, Group }
import ./rules/draft { Direction, Stroke }
import ./rules/gathering { News }
import ./rules/releases/going_back { caught_up, ids_in_first }
import ./rules/layout { Layout }
import ./rules/marking { Mark }
import ./rules/sample_class { add_sample_class }

// The first release saved the class here. It stands in until the first change, and stays for a
// rollback.
live first_release = storage.slot("classroom", Classroom {})

// The class as today's page last saved it, where no release before :spare_copy looks.
live spare = storage.slot("spare-classroom", Classroom {}, area: :unsent)

// This is the one area that loses nothing when the browser is killed.
live saved = storage.slot("classroom", @spare.found else @first_release.value, area: :unsent)

var name_if_needed = new_name()

pub live room = caught_up(@saved.value, @spare.found, @first_release.found, @name_if_needed)

pub live is_unreadable = @spare.found is none
  and (@saved.is_unreadable or (@saved.found is none and @first_release.is_unreadable))

// An earlier release may open again before anything has been changed here, so the class that one
// has just saved needs its spare at once.
task catch_up {
  if @saved.found is some(found) and not found.is_whole { save_caught_up() }
}

// Any change catches the class up, and saves it and the spare. This one does nothing else.
fn save_caught_up() {
  change(_ => {})
}

// Every change to the class is made here, where the claims in app.stet can see it.
fn change<R: Owned, E>(make_change: pure fn(edit Classroom) -> R fails E) -> R fails E {
  @spare.read_again()
  (kept, first, name) = (@spare.found, @first_release.found, @name_if_needed)
  outcome = @saved.change(it => {
    it = caught_up(it, kept, first, name)
    var changed = copy it
    answer = make_change(edit changed)
    replace_class(edit it, changed)
    answer
  })

  // An earlier release would start from what's saved, so the spare mustn't get ahead of that.
  if not @saved.has_failed { @spare.set(@saved.value) }
  outcome
}

// A claim can't watch an assignment, only a call. The claims in app.stet that no change loses a
// child are about this call's two arguments. So it's why `change` works on a copy, and if `change`
// assigned that itself, they'd check nothing.
fn replace_class(edit was: Classroom, take now: Classroom) { was = now }

pub fn new_seed() -> Size { Random.below(1_000_000_000) }

pub fn enroll(name: Str, level: Level) -> Int {
  seed = new_seed()
  change(it => it.enroll(name, level, seed))
}

pub fn write(id: Int, stroke: Stroke) {
  change(it => if edit it.pupils.get(id) is some(pupil) { pupil.write(stroke) })
}

// Returns none if another tab has just finished the problem or removed the pupil.
pub fn hand_in(id: Int) -> Mark? {
  change(it => {
    edit pupil = it.pupils.get(id) else return none
    if pupil.work.is_finished() { none } else { some(pupil.hand_in()) }
  })
}

pub fn go_on(id: Int) {
  seed = new_seed()
  change(it => if edit it.pupils.get(id) is some(pupil) { pupil.go_on(seed) })
}

pub fn pick_own_level(id: Int, level: Level) {
  seed = new_seed()
  change(it => if edit it.pupils.get(id) is some(pupil) { pupil.change_level(level, seed) })
}

pub fn set_level_as_teacher(id: Int, level: Level) {
  seed = new_seed()
  change(it => if edit it.pupils.get(id) is some(pupil) { pupil.set_level_as_teacher(level, seed) })
}

pub fn note_explanation(group: Group) { change(it => it.note_explanation(group)) }

pub fn put_back(id: Int) { change(it => it.put_back(id)) }

pub fn remove(ids: [Int]) {
  in_first = @first_release.found.map(first => ids_in_first(@room, first, ids))
  change(it => it.remove(ids))
  if in_first is some(same) { remove_from_first_release(same) }
}

fn remove_from_first_release(ids: [Int]) { @first_release.change(it => it.remove(ids)) }

// Each child gets problems of her own, so neighbors can't copy.
pub fn assign(ids: [Int], target: Target) {
  for id in ids {
    seed = new_seed()
    change(it => if edit it.pupils.get(id) is some(pupil) { pupil.assign(target, seed) })
  }
}

pub fn set_layout(layout: Layout) { change(it => it.layout = layout) }

pub fn set_direction(direction: Direction) { change(it => it.direction = direction) }

pub fn show_sample_class() { change(it => add_sample_class(edit it)) }

fn new_name() -> Text { codec.hex(Random.bytes(8)) }

// Returns none if the class couldn't be stored. After a reload, its work would be signed again, and
// would count twice with the file's.
pub fn save_to_file() -> ClassFile? {
  name = new_name()
  file = change(it => class_file.save(edit it, name))
  if @saved.has_failed or @spare.has_failed { none } else { file }
}

pub fn news_in(file: ClassFile) -> News { gathering.news_in(@room, file, new_name()) }

pub fn bring_in(file: ClassFile) {
  (name, seed) = (new_name(), new_seed())
  change(it => gathering.bring_in(edit it, file, name, seed))
}
