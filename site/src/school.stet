// The class as this browser has saved it. Every change is made to the newest copy, so that a
// child's tab and the teacher's don't undo each other's work.
import storage
import ./rules/builder { Level }
import ./rules/classroom { Classroom }

live saved = storage.slot("classroom", Classroom {})
pub live room = @saved.value

fn new_seed() -> Size { Random.below(1_000_000_000) }

pub fn enroll(name: Str, level: Level) -> Int {
  seed = new_seed()
  @saved.change(it => it.enroll(name, level, seed))
}
