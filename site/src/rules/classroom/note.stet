// An explanation, its note, and putting a child back.
part of classroom

pub fn Classroom.note_explanation(edit self, group: Group) {
  // It clears the group's slips of that kind, and no other child's or kind's.
  claim identical(self, Classroom { ..old self, pupils: @pupils, explained: group })
  claim every id: Int { @pupils.has(id) == (old @pupils).has(id) }
  claim every id, pupil in @pupils {
    before = (old @pupils)[id]
    if group.ids.has(id) {
      pupil.has_had_explained(group.difficulty, before)
    } else {
      identical(pupil, before)
    }
  }

  for id, edit pupil in @pupils {
    invariant every other, child in @pupils {
      before = (old @pupils)[other]
      if group.ids.has(other) and not _rest.has(other) {
        child.has_had_explained(group.difficulty, before)
      } else {
        identical(child, before)
      }
    }

    if group.ids.has(id) { pupil.note_explanation(group.difficulty) }
  }

  @explained = group
}

// The note under the list: those of the latest explanation who have slips to get back.
pub fn Classroom.note(self) -> Group? {
  claim every id: Int {
    (result is some(note) and note.ids.has(id)) == @has_slips_to_get_back(id)
  }

  claim if result is some(note) {
    not note.ids.is_empty() and @explained?.difficulty == note.difficulty
  }

  group = try @explained
  ids = group.ids.filter(
    id => @pupils.get(id) is some(pupil) and pupil.skill(group.difficulty).explained_slips > 0
  )
  if ids.is_empty() { none } else { Group { ..group, ids } }
}

spec fn Classroom.has_slips_to_get_back(self, id: Int) -> Bool {
  @explained is some(group)
    and group.ids.has(id)
    and @pupils.get(id) is some(pupil)
    and pupil.skill(group.difficulty).explained_slips > 0
}

// Does nothing for a child who isn't in the note, as when another tab has just put her back.
pub fn Classroom.put_back(edit self, id: Int) {
  claim identical(self, Classroom { ..old self, pupils: @pupils })
  claim every other: Int {
    other == id or identical(@pupils.get(other), (old @pupils).get(other))
  }

  claim if (old self).has_slips_to_get_back(id) and @explained is some(group) {
    @pupils.get(id) is some(pupil) and pupil.is_put_back((old @pupils)[id], group.difficulty)
  } else {
    identical(self, old self)
  }

  claim not @has_slips_to_get_back(id)

  if @note() is some(note) and note.ids.has(id) { @pupils[id].put_back(note.difficulty) }
}

// A child who's put back straight after an explanation is as she was before it, and so on the list
// again. All that's gone is the chance to undo an earlier explanation, whose note was replaced.
pub proof fn putting_back_undoes_it(before: Classroom, group: Group, id: Int) {
  require group.ids.has(id) and before.pupils.has(id)

  spec was = before.pupils[id]
  spec skill = was.skill(group.difficulty)
  spec as_it_was = skill.recounted(open: skill.open_slips, explained: 0)

  claim if explain_and_put_back(before, group, id) returns after {
    after.pupils.get(id) is some(pupil)
      and pupil.differs_only_in(group.difficulty, was)
      and identical(pupil.skill(group.difficulty), as_it_was)
  }
}

fn explain_and_put_back(take room: Classroom, group: Group, id: Int) -> Classroom {
  room.note_explanation(group)
  room.put_back(id)
  room
}
