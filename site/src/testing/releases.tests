// Stands in for the earlier releases, each of which saves only the fields that it knows.
import json
import ../rules/classroom { Classroom }

// Each is named for what came next. The first saved the class in another area.
pub type Release = first | before_tries | before_files | before_ledger | before_put_back | last

// The fields that came straight after each release.
table added_after(release: Release) -> List<Str> {
  :first or :last  => []
  :before_tries    => [`"tries"`, `"last_key"`]
  :before_files    => [`"history"`, `"slips":{`, `"cleared"`, `"unsigned_slips"`, `"device"`, `"empty_files"`]
  :before_ledger   => [`"ledger"`, `"set_aside"`, `"is_left_over"`]
  :before_put_back => [`"explained`, `"clearings"`, `"cleared_otherwise"`, `"has_unsigned_put_back"`]
}

// Hides the fields that the release doesn't know, in a class or a file.
pub fn as_read_by(release: Release, take text: Text) -> Text {
  for later in Release.all[Int(release)..] {
    for field in added_after(later) { text = text.replace(field, "\"unknown_{field[1..]}") }
  }

  text
}

pub fn as_saved_by(release: Release, room: Classroom) -> Classroom {
  Classroom { pupils, next_id, sample_ids, layout, direction, device, empty_files, explained, .. } =
    json.decode<Classroom>(as_read_by(release, json.encode(room)))
  Classroom { pupils, next_id, sample_ids, layout, direction, device, empty_files, explained }
}
