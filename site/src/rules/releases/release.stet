// Each release that a school may still have, and what it saved. Any of them can open again, from
// the browser's cache or in an old tab, and then drops the fields that came after it. This folder
// has the code that catches up afterward.

// Each is named for what it added, and saves the fields of its own row and of those above. `commit`
// is the last that saved just those.
pub table Release | commit: Str | new_fields: Str {
  // It saves the class in the area :local, which no later release adds to. It let in look-alike
  // names.
  first           | "2e24265"   | ""
  // From here on, the class is in the area :unsent.
  safe_storage    | "ce4761f"   | ""
  // Before this, a wrong digit where a 0 belongs could be blamed on her guess or her product.
  tries           | "bbda664"   | "Work.tries Draft.last_key"
  files           | "6e75699"   | "Classroom.device Classroom.empty_files Pupil.history Skill.slips Skill.cleared Skill.unsigned_slips"
  ledger          | "060c497"   | "History.ledger History.set_aside Pupil.is_left_over"
  put_back        | "d303f9e"   | "Classroom.explained Skill.explained_slips Skill.clearings Skill.cleared_otherwise Skill.has_unsigned_put_back"
  // It also keeps a spare copy of the class, where none of the others looks. Today's page saves
  // just as this does. So a release that adds a field needs a row here, and a mark and a spare of
  // its own, since this one keeps `is_whole`.
  spare_copy      | "6223e22"   | "Classroom.is_whole Classroom.seen_in_first"
}

// Whether it's that release or a later one.
pub fn Release.has(self, feature: Release) -> Bool { Int(self) >= Int(feature) }
