// Brings a file into the class.
import ./class_file { ClassFile }
import ./classroom { Classroom }

pub data SampleClassIsHere {}

// What bringing in a file would do.
pub data News { joining: List<Text> = [], changing: List<Text> = [], changes_layout: Bool = false }

// `new_name` is random, as for `Classroom.sign`.
pub fn bring_in(edit room: Classroom, file: ClassFile, new_name: Str, seed: Size) {
  claim fails == (not old room.sample_ids.is_empty())
  claim if fails { identical(room, old room) }
  claim room.keeps_the_children_of(old room)
  claim room.next_id >= old room.next_id and room.sample_ids == old room.sample_ids
  claim if not old room.pupils.is_empty() {
    room.layout == old room.layout and room.direction == old room.direction
  }

  if not room.sample_ids.is_empty() { fail SampleClassIsHere {} }
  room.sign(new_name)
  if room.pupils.is_empty() and not room.empty_files.has(file.id) {
    room.layout = file.layout
    room.direction = file.direction
    if file.pupils.is_empty() { room.empty_files.push(file.id) }
  }

  room.add_from_file(file.pupils, seed)
}

// This tries the file on a copy of the class, so that it can't say one thing and do another.
pub fn news_in(take room: Classroom, file: ClassFile, new_name: Str) -> News {
  room.sign(new_name)
  var after = copy room
  bring_in(edit after, file, new_name, 0)

  var news = News {
    changes_layout: (after.layout, after.direction) != (room.layout, room.direction),
  }

  for id, pupil in after.pupils {
    if room.pupils.get(id) is some(before) {
      if pupil != before { news.changing.push(pupil.name) }
    } else {
      news.joining.push(pupil.name)
    }
  }

  news
}
