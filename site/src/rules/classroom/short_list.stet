// The teacher's short list of who needs which explanation.
part of classroom

// The children who need the same explanation.
pub data Group is Json { key difficulty: Difficulty, ids: List<Int> }

// The teacher's short list, with the largest group first.
pub fn Classroom.groups(self) -> List<Group> {
  claim every group in result {
    not group.ids.is_empty() and group.ids == @who_needs(group.difficulty)
  }

  claim every difficulty: Difficulty {
    @who_needs(difficulty).is_empty() or result.any(group => group.difficulty == difficulty)
  }

  // Every id is that of a child who needs it, and no child or explanation is there twice.
  claim every group in result {
    group.ids.all_distinct(id => id) and every id in group.ids {
      @pupils.get(id) is some(pupil) and pupil.skill(group.difficulty).open_slips >= 2
    }
  }

  claim result.all_distinct(group => group.difficulty)
  claim every i in 1..result.size { result[i - 1].ids.size >= result[i].ids.size }

  groups = Difficulty.all.map(difficulty => Group { difficulty, ids: @who_needs(difficulty) })
  groups.filter(group => not group.ids.is_empty()).sorted_by(group => -group.ids.size)
}

fn Classroom.who_needs(self, difficulty: Difficulty) -> List<Int> {
  claim every id, pupil in @pupils { result.has(id) == (pupil.skill(difficulty).open_slips >= 2) }
  claim result.all_distinct(id => id) and every id in result { @pupils.has(id) }

  var ids = List<Int>()
  for id, pupil in @pupils {
    if pupil.skill(difficulty).standing() == :needs_explanation { ids.push(id) }
  }

  ids
}
