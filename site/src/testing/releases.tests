// Stands in for the earlier releases, by hiding the fields that each doesn't know.
import json { Json }
import ../rules/releases/release { Release }

// One that saves less than today's page does.
pub type Earlier = Release where it != :spare_copy

pub fn earlier_releases() -> List<Earlier> {
  Release.all.filter_map(release => Earlier.of(release))
}

// `text` is a class, a file or a part of one.
pub fn as_read_by(release: Release, take text: Text) -> Text {
  for later in Release.all[Int(release) + 1..] {
    for field in later.new_fields.words() {
      key = field.cut('.').1 else panic("each field has its type's name")
      text = text.replace("\"{key}\":", "\"unknown_{key}\":")
    }
  }

  // Work has a list of `slips` too, which every release knows.
  text.replace(`"unknown_slips":[`, `"slips":[`)
}

pub fn as_saved_by<T: Json + Owned>(release: Release, value: T) -> T {
  json.decode<T>(as_read_by(release, json.encode(value)))
}
