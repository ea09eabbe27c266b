// A browser may open an earlier release at any time, and that saves only the fields that it knows.
// So this release keeps a spare copy of the class, and takes in what was done there.
import ./classroom { Classroom }

// The class as it stands. `first` is the first release's copy, and `new_name` is random.
pub fn caught_up(
  take saved: Classroom,
  spare: Classroom?,
  first: Classroom?,
  new_name: Str,
) -> Classroom {
  saved
}
