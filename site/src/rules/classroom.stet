// The whole class, which is all that the page saves.
import json { Json }
import unicode
import ./builder { Level }
import ./difficulty { Difficulty }
import ./division { Problem }
import ./draft { Direction }
import ./layout { Layout }
import ./pupil { Name, Pupil }
import ./tally { Source }

pub data Classroom is Json {
  pupils: Map<Int, Pupil> = Map(),
  // An id is never used twice, so an old link can't open another child's work.
  next_id: Int = 1,
  sample_ids: List<Int> = [],
  layout: Layout = :corner,
  direction: Direction = :from_left,
  // A random name, which the class takes with its first file.
  device: Text? = none,
  // The files with no children that were saved or brought in here. Nothing else shows that such a
  // file is old, and it mustn't undo a layout that was picked since.
  empty_files: List<Text> = [],
  // The latest explanation on this device, with everyone who was on its card.
  explained: Group? = none,
  // A release before :spare_copy drops this, which shows that it may have dropped more.
  is_whole: Bool = false,
  // Each child in the first release's class, by her id there, as she was when last looked at.
  seen_in_first: Map<Int, Seen>? = none,
}

pub data Seen is Json { solved: Size, problem: Problem }

pub type BadName = blank | too_long | taken | taken_by_sample

// Returns the new pupil's id.
pub fn Classroom.enroll(edit self, typed: Str, level: Level, seed: Size) -> Int {
  claim if fails { identical(self, old self) } else { old @next_id <= result < @next_id }
  claim if succeeds and not (old @pupils).has(old @next_id) { result == old @next_id }

  // She takes no other child's place, whatever `next_id` was saved as.
  claim if succeeds { not (old @pupils).has(result) and @pupils.has(result) }
  claim if succeeds {
    every id: Int { id == result or @pupils.get(id) == (old @pupils).get(id) }
  }

  trimmed = unicode.trim(typed)
  if as_it_looks(trimmed).is_empty() { fail BadName.blank }
  name = Name.of(trimmed) else fail BadName.too_long
  if @find(name) is some(other) {
    fail if @sample_ids.has(other) { BadName.taken_by_sample } else { BadName.taken }
  }

  @seat(Pupil(name, level, seed))
}

pub fn Classroom.seat(edit self, take pupil: Pupil) -> Int {
  while @pupils.has(@next_id) { @next_id += 1 }
  id = @next_id
  @pupils[id] = pupil
  @next_id += 1
  id
}

// The first child who has this name.
fn Classroom.find(self, name: Str) -> Int? {
  look = as_it_looks(name)
  for id, pupil in @pupils {
    if as_it_looks(pupil.name) == look { return id }
  }

  none
}

// A page draws a run of spaces as one, and some characters not at all.
fn as_it_looks(name: Str) -> Text {
  var visible = ""
  for letter in name.chars {
    if not unicode.is_default_ignorable(letter) { visible.push_char(letter) }
  }

  unicode.name_key(unicode.words(visible).join(" "))
}

pub fn Classroom.remove(edit self, ids: [Int]) {
  claim every id: Int {
    @pupils.get(id) == if ids.has(id) { none } else { (old @pupils).get(id) }
  }

  claim @next_id == old @next_id

  @pupils.retain((id, _) => not ids.has(id))
  @sample_ids.retain(id => not ids.has(id))
}

pub spec fn Classroom.keeps_the_children_of(self, before: Classroom) -> Bool {
  every id, pupil in before.pupils {
    @pupils.get(id) is some(kept) and kept.name == pupil.name and kept.solved >= pupil.solved
  }
}

// Her id is part of the name, so one who's removed and joins again is a new copy.
pub fn source_of(device: Str, id: Int) -> Source { "{device}-{id}" }

// Signs each child's work here.
pub fn Classroom.sign(edit self, new_name: Str) {
  claim identical(self, Classroom { ..old self, pupils: @pupils, device: @device })
  claim @keeps_the_children_of(old self) and @pupils.size == (old @pupils).size

  device = @device else "{new_name}"
  for id, edit pupil in @pupils { pupil.sign(source_of(device, id)) }
  @device = device
}

// Who each of another class's children is here, if anyone. The first release let in names that
// look alike. So a spelling that each class has just once comes first, and the rest pair off in
// order.
pub fn Classroom.namesakes(self, names: [Name]) -> List<Int?> {
  claim result.size == names.size
  claim every index in 0..result.size { result[index] is not some(id) or @pupils.has(id) }

  // No two of them are taken for one child.
  claim every one in 0..result.size {
    every other in 0..result.size {
      one == other or result[one] is none or result[one] != result[other]
    }
  }

  here = @pupils
    .map((id, pupil) => (id, pupil.name, as_it_looks(pupil.name)))
    .filter(child => not @sample_ids.has(child.0))
  var found = List<Int?>.filled(names.size, none)
  for goes_by_spelling in [true, false] {
    for index, name in names {
      is_settled_by_spelling =
        names.count(other => other == name) == 1 and here.count(child => child.1 == name) == 1
      if found[index] is not none or is_settled_by_spelling != goes_by_spelling { continue }
      look = as_it_looks(name)
      found[index] = here.first_where(((id, spelling, its_look)) => {
        (if goes_by_spelling { spelling == name } else { its_look == look }) and not found.has(id)
      })?.0
    }
  }

  found
}

// Each child from a file joins, or is merged with the one who has her name.
pub fn Classroom.add_from_file(edit self, filed: [Pupil], seed: Size) {
  claim identical(self, Classroom { ..old self, pupils: @pupils, next_id: @next_id })
  claim @keeps_the_children_of(old self) and @next_id >= old @next_id

  namesakes = @namesakes(filed.map(pupil => pupil.name))
  for index, pupil in filed {
    // Each child gets problems of her own, so neighbors can't copy.
    if namesakes[index] is some(id) {
      @pupils[id].merge(pupil, seed + index)
    } else {
      _ = @seat(pupil)
    }
  }
}

// The children who need the same explanation.
pub data Group is Json { key difficulty: Difficulty, ids: List<Int> }

// The teacher's short list, with the largest group first.
pub fn Classroom.groups(self) -> List<Group> {
  claim every group in result {
    not group.ids.is_empty() and group.ids == @who_needs(group.difficulty)
  }

  claim every difficulty: Difficulty {
    @who_needs(difficulty).is_empty() or result.any(group => group.difficulty == difficulty)
  }

  // Every id is that of a child who needs it, and no child or explanation is there twice.
  claim every group in result {
    group.ids.all_distinct(id => id) and every id in group.ids {
      @pupils.get(id) is some(pupil) and pupil.skill(group.difficulty).open_slips >= 2
    }
  }

  claim result.all_distinct(group => group.difficulty)
  claim every i in 1..result.size { result[i - 1].ids.size >= result[i].ids.size }

  groups = Difficulty.all.map(difficulty => Group { difficulty, ids: @who_needs(difficulty) })
  groups.filter(group => not group.ids.is_empty()).sorted_by(group => -group.ids.size)
}

fn Classroom.who_needs(self, difficulty: Difficulty) -> List<Int> {
  claim every id, pupil in @pupils { result.has(id) == (pupil.skill(difficulty).open_slips >= 2) }
  claim result.all_distinct(id => id) and every id in result { @pupils.has(id) }

  var ids = List<Int>()
  for id, pupil in @pupils {
    if pupil.skill(difficulty).standing() == :needs_explanation { ids.push(id) }
  }

  ids
}

pub fn Classroom.note_explanation(edit self, group: Group) {
  // It clears the group's slips of that kind, and no other child's or kind's.
  claim identical(self, Classroom { ..old self, pupils: @pupils, explained: group })
  claim every id: Int { @pupils.has(id) == (old @pupils).has(id) }
  claim every id, pupil in @pupils {
    before = (old @pupils)[id]
    if group.ids.has(id) {
      pupil.has_had_explained(group.difficulty, before)
    } else {
      identical(pupil, before)
    }
  }

  for id, edit pupil in @pupils {
    invariant every other, child in @pupils {
      before = (old @pupils)[other]
      if group.ids.has(other) and not _rest.has(other) {
        child.has_had_explained(group.difficulty, before)
      } else {
        identical(child, before)
      }
    }

    if group.ids.has(id) { pupil.note_explanation(group.difficulty) }
  }

  @explained = group
}

// The note under the list: those of the latest explanation who have slips to get back.
pub fn Classroom.note(self) -> Group? {
  claim every id: Int {
    (result is some(note) and note.ids.has(id)) == @has_slips_to_get_back(id)
  }

  claim if result is some(note) {
    not note.ids.is_empty() and @explained?.difficulty == note.difficulty
  }

  group = try @explained
  ids = group.ids.filter(
    id => @pupils.get(id) is some(pupil) and pupil.skill(group.difficulty).explained_slips > 0
  )
  if ids.is_empty() { none } else { Group { ..group, ids } }
}

spec fn Classroom.has_slips_to_get_back(self, id: Int) -> Bool {
  @explained is some(group)
    and group.ids.has(id)
    and @pupils.get(id) is some(pupil)
    and pupil.skill(group.difficulty).explained_slips > 0
}

// Does nothing for a child who isn't in the note, as when another tab has just put her back.
pub fn Classroom.put_back(edit self, id: Int) {
  claim identical(self, Classroom { ..old self, pupils: @pupils })
  claim every other: Int {
    other == id or identical(@pupils.get(other), (old @pupils).get(other))
  }

  claim if (old self).has_slips_to_get_back(id) and @explained is some(group) {
    @pupils.get(id) is some(pupil) and pupil.is_put_back((old @pupils)[id], group.difficulty)
  } else {
    identical(self, old self)
  }

  claim not @has_slips_to_get_back(id)

  if @note() is some(note) and note.ids.has(id) { @pupils[id].put_back(note.difficulty) }
}

// A child who's put back straight after an explanation is as she was before it, and so on the list
// again. All that's gone is the chance to undo an earlier explanation, whose note was replaced.
pub proof fn putting_back_undoes_it(before: Classroom, group: Group, id: Int) {
  require group.ids.has(id) and before.pupils.has(id)

  spec was = before.pupils[id]
  spec skill = was.skill(group.difficulty)
  spec as_it_was = skill.recounted(open: skill.open_slips, explained: 0)

  claim if explain_and_put_back(before, group, id) returns after {
    after.pupils.get(id) is some(pupil)
      and pupil.differs_only_in(group.difficulty, was)
      and identical(pupil.skill(group.difficulty), as_it_was)
  }
}

fn explain_and_put_back(take room: Classroom, group: Group, id: Int) -> Classroom {
  room.note_explanation(group)
  room.put_back(id)
  room
}
