// When two names are the same child's.
part of classroom

// A page draws a run of spaces as one, and some characters not at all.
fn as_it_looks(name: Str) -> Text {
  var visible = ""
  for letter in name.chars {
    if not unicode.is_default_ignorable(letter) { visible.push_char(letter) }
  }

  unicode.name_key(unicode.words(visible).join(" "))
}

// A real child here, with her name as it's spelled and as it looks.
data Named { id: Int, spelling: Text, look: Text }

// Who each of another class's children is here, if anyone. The first release let in names that look
// alike, so one name may fit several children.
pub fn Classroom.namesakes(self, names: [Name]) -> List<Int?> {
  claim result.size == names.size
  claim every index in 0..result.size { result[index] is not some(id) or @pupils.has(id) }

  // No two of them are taken for one child.
  claim every one in 0..result.size {
    every other in 0..result.size {
      one == other or result[one] is none or result[one] != result[other]
    }
  }

  here = @pupils
    .map((id, pupil) => Named { id, spelling: pupil.name, look: as_it_looks(pupil.name) })
    .filter(child => not @sample_ids.has(child.id))
  var found = List<Int?>.filled(names.size, none)

  // A spelling that each class has just once is one child. These go first, or a look-alike who
  // joined earlier could take her place.
  for index, name in names {
    if names.count(other => other == name) == 1
        and here.count(child => child.spelling == name) == 1 {
      found[index] =
        here.first_where(child => child.spelling == name and not found.has(child.id))?.id
    }
  }

  // The rest pair off with those who look the same, in the order that they joined.
  for index, name in names {
    if found[index] is not none { continue }
    look = as_it_looks(name)
    found[index] = here.first_where(child => child.look == look and not found.has(child.id))?.id
  }

  found
}
