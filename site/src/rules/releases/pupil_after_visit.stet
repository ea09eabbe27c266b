// What she did while an earlier release was open.
part of pupil

// `visitor` was left this pupil, and has saved her as `found`. She goes on from there, with what it
// dropped put back. `source` is the name that it signs with, if it has :files.
pub fn Pupil.catch_up_with_visit(edit self, found: Pupil, visitor: Release, source: Source) {
  require found.solved >= @solved
  claim @solved == found.solved and @work.problem == found.work.problem

  var skills = @skills
  for difficulty, skill in found.skills {
    // No release forgets a slip, unless it began again from an older class.
    if skill.latest_slip?.difficulty == difficulty or @skill(difficulty).latest_slip is none {
      skills[difficulty] = @skill(difficulty).after_visit(skill, visitor, source)
    }
  }

  is_same_problem = found.work.problem == @work.problem
  var now = Pupil {
    ..found,
    name: @name,
    work: @work.after_visit(found.work),
    is_left_over: found.is_left_over or (@is_left_over and is_same_problem),
    skills,
  }

  if not visitor.has(:files) {
    now.history = @history_leading_to(now)
  } else {
    // It has kept her history, but it may be from before :ledger.
    now.history.ledger.merge(@history.ledger, now.history.assignments.replaced)
    if is_same_problem and now.history.set_aside is none and now.history.solved == @history.solved {
      now.history.set_aside = @history.set_aside
    }
  }

  self = now
}

// Her history, with a note of what must have happened since, for the next signing.
fn Pupil.history_leading_to(self, now: Pupil) -> History {
  var history = @history
  has_marks = not (now.work.lines.is_empty() and now.work.slips.is_empty())
  if now.solved > @solved or (has_marks and not now.work.is_marked_as(@work)) {
    history.has_unsigned_step = true
  }

  if now.level != @level { history.levels.has_unsigned = true }
  if now.assigned_work() is some(due)
      and (due.left > @problems_left() or @assigned_work()?.target != due.target) {
    history.assignments.has_unsigned = true
  }

  history
}

// She has solved `count` more in the first release, beginning with `first`.
pub fn Pupil.catch_up_with_first(edit self, count: Size, first: Problem?) {
  claim @solved == old @solved + count

  @solved += count
  if count > 0 and first == @work.problem and not @work.is_finished() {
    @history.has_unsigned_step = true
    @start_next(@solved)
  }
}
