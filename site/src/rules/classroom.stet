// The whole class, which is all that the page saves, and who is on its roll.
import json { Json }
import unicode
import ./builder { Level }
import ./difficulty { Difficulty }
import ./division { Problem }
import ./draft { Direction }
import ./layout { Layout }
import ./pupil { Name, Pupil }
import ./tally { Source }

part classroom/namesakes, classroom/short_list, classroom/note

pub data Classroom is Json {
  pupils: Map<Int, Pupil> = Map(),
  // An id is never used twice, so an old link can't open another child's work.
  next_id: Int = 1,
  sample_ids: List<Int> = [],
  layout: Layout = :corner,
  direction: Direction = :from_left,
  // A random name, which the class takes with its first file.
  device: Text? = none,
  // The files with no children that were saved or brought in here. Nothing else shows that such a
  // file is old, and it mustn't undo a layout that was picked since.
  empty_files: List<Text> = [],
  // The latest explanation on this device, with everyone who was on its card.
  explained: Group? = none,
  // A release before :spare_copy drops this, which shows that it may have dropped more.
  is_whole: Bool = false,
  // Each child in the first release's class, by her id there, as she was when last looked at.
  seen_in_first: Map<Int, Seen>? = none,
}

pub data Seen is Json { solved: Size, problem: Problem }

pub type BadName = blank | too_long | taken | taken_by_sample

// Returns the new pupil's id.
pub fn Classroom.enroll(edit self, typed: Str, level: Level, seed: Size) -> Int {
  claim if fails { identical(self, old self) } else { old @next_id <= result < @next_id }
  claim if succeeds and not (old @pupils).has(old @next_id) { result == old @next_id }

  // She takes no other child's place, whatever `next_id` was saved as.
  claim if succeeds { not (old @pupils).has(result) and @pupils.has(result) }
  claim if succeeds {
    every id: Int { id == result or @pupils.get(id) == (old @pupils).get(id) }
  }

  trimmed = unicode.trim(typed)
  if as_it_looks(trimmed).is_empty() { fail BadName.blank }
  name = Name.of(trimmed) else fail BadName.too_long
  if @find(name) is some(other) {
    fail if @sample_ids.has(other) { BadName.taken_by_sample } else { BadName.taken }
  }

  @seat(Pupil(name, level, seed))
}

pub fn Classroom.seat(edit self, take pupil: Pupil) -> Int {
  while @pupils.has(@next_id) { @next_id += 1 }
  id = @next_id
  @pupils[id] = pupil
  @next_id += 1
  id
}

// The first child who has this name.
fn Classroom.find(self, name: Str) -> Int? {
  look = as_it_looks(name)
  for id, pupil in @pupils {
    if as_it_looks(pupil.name) == look { return id }
  }

  none
}

pub fn Classroom.remove(edit self, ids: [Int]) {
  claim every id: Int {
    @pupils.get(id) == if ids.has(id) { none } else { (old @pupils).get(id) }
  }

  claim @next_id == old @next_id

  @pupils.retain((id, _) => not ids.has(id))
  @sample_ids.retain(id => not ids.has(id))
}

pub spec fn Classroom.keeps_the_children_of(self, before: Classroom) -> Bool {
  every id, pupil in before.pupils {
    @pupils.get(id) is some(kept) and kept.name == pupil.name and kept.solved >= pupil.solved
  }
}

// Her id is part of the name, so one who's removed and joins again is a new copy.
pub fn source_of(device: Str, id: Int) -> Source { "{device}-{id}" }

// Signs each child's work here.
pub fn Classroom.sign(edit self, new_name: Str) {
  claim identical(self, Classroom { ..old self, pupils: @pupils, device: @device })
  claim @keeps_the_children_of(old self) and @pupils.size == (old @pupils).size

  device = @device else "{new_name}"
  for id, edit pupil in @pupils { pupil.sign(source_of(device, id)) }
  @device = device
}

// Each child from a file joins, or is merged with the one who has her name.
pub fn Classroom.add_from_file(edit self, filed: [Pupil], seed: Size) {
  claim identical(self, Classroom { ..old self, pupils: @pupils, next_id: @next_id })
  claim @keeps_the_children_of(old self) and @next_id >= old @next_id

  namesakes = @namesakes(filed.map(pupil => pupil.name))
  for index, pupil in filed {
    // Each child gets problems of her own, so neighbors can't copy.
    if namesakes[index] is some(id) {
      @pupils[id].merge(pupil, seed + index)
    } else {
      _ = @seat(pupil)
    }
  }
}
