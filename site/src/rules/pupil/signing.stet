// Enters what she has done here in her history, before a file is saved or brought in.
part of pupil

// A release before :files didn't note her marked steps, but they leave their traces.
fn Pupil.has_unsigned_step(self) -> Bool {
  has_traces = @solved > 0
    or not @work.lines.is_empty()
    or @skills.any((_, skill) => skill.latest_slip is not none)
  @history.has_unsigned_step or (has_traces and @history.path.total() == 0)
}

// Nor did it note an assignment, though one may still be waiting.
fn Pupil.has_unsigned_assignment(self) -> Bool {
  @history.assignments.has_unsigned
    or (@assigned_work() is not none and @history.assignments.latest is none)
}

// Whether her history accounts for all that she has done.
pub fn Pupil.is_signed(self) -> Bool {
  @history.solved.total() == @solved
    and @history.self_corrections.total() == @self_corrections
    and not (@has_unsigned_step() or @has_unsigned_assignment() or @history.levels.has_unsigned)
    and @skills.all((_, skill) => skill.is_signed())
}

// Enters what has happened to her here in her history, under this copy's name.
pub fn Pupil.sign(edit self, source: Source) {
  claim @history.solved.total() == @solved
    and @history.self_corrections.total() == @self_corrections
  claim identical(self, Pupil { ..old self, skills: @skills, history: @history })
  claim every difficulty: Difficulty {
    @skill(difficulty).is_signing_of((old self).skill(difficulty))
  }

  // It gives no other copy's work to this one, or this one's to another.
  claim every other: Source {
    other == source or @history.solved.share(other) == (old @history).solved.share(other)
  }

  @history.self_corrections.add(source, @self_corrections - @history.self_corrections.total())
  if @has_unsigned_step() { @history.path.add(source, 1) }
  @history.has_unsigned_step = false
  if @history.levels.has_unsigned { @history.levels.sign(source) }
  if @has_unsigned_assignment() { @history.assignments.sign(source) }
  @history.sign_solved(source, @solved - @history.solved.total(), @problems_left())
  for _, edit skill in @skills {
    invariant every difficulty, done in @skills {
      before = (old @skills)[difficulty]
      if _rest.has(difficulty) { identical(done, before) } else { done.is_signing_of(before) }
    }

    skill = skill.signed(source)
  }
}
