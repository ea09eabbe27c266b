// The teacher's assignment, and what's left of it.
part of pupil

pub fn Pupil.assign(edit self, target: Target, seed: Size) {
  claim @skills == old @skills
  claim if old @work.is_begun() { identical(@work, old @work) }

  claim @assigned_work() == Assignment { target, left: 3 }

  // She has three to do, of which the first may be in front of her at once.
  claim if old @work.is_begun() {
    @assignment == Assignment { target, left: 3 }
  } else {
    @reason == :teacher and @target == target and @assignment == Assignment { target, left: 2 }
  }

  @assignment = Assignment { target, left: problems_in_an_assignment }
  @history.assignments.has_unsigned = true
  if @work.is_untouched() { @start_next(seed) }
}

// What's left of the teacher's latest assignment, counting the problem that she's on.
pub fn Pupil.assigned_work(self) -> Assignment? {
  left = @to_do()
  if left > 0 {
    Assignment { target: @assignment?.target else @target, left }
  } else {
    none
  }
}

fn Pupil.to_do(self) -> Int {
  (@assignment?.left else 0) + (if @is_on_assignment() { 1 } else { 0 })
}

fn Pupil.done(self) -> Int { problems_in_an_assignment - @to_do() }

// Only a class or a file that was edited by hand could have any other.
pub fn Pupil.has_a_fair_assignment(self) -> Bool {
  1 <= (@assignment?.left else 1) <= problems_in_an_assignment
}

// While all three are waiting, a problem of the same kind is from an earlier assignment.
fn Pupil.is_on_assignment(self) -> Bool {
  @reason == :teacher
    and not (@is_left_over or @work.is_finished())
    and (@assignment is not some(rest)
      or (rest.target == @target and rest.left < problems_in_an_assignment))
}

// What her history leaves of her latest assignment, with the work of every device that it knows of.
fn Pupil.left_by_history(self) -> Size {
  latest = @history.assignments.latest else return 0
  if latest.is_in(@history.assignments.replaced) { return 0 }
  max(0, problems_in_an_assignment - @history.ledger.done(latest))
}

fn Pupil.shorten_assignment(edit self, seed: Size) {
  claim @to_do() == min((old self).to_do(), @left_by_history())
  claim identical(@history, old @history) and identical(@skills, old @skills) and @name == old @name
  claim @solved == old @solved and @self_corrections == old @self_corrections
  claim if old @work.is_begun() { identical(@work, old @work) }

  // A problem of an assignment that's over gives way, unless it's begun.
  claim if (old self).to_do() > 0 and @to_do() == 0 {
    @assignment is none and (@reason != :teacher or @work.is_begun())
  }

  left = @left_by_history()
  due = @assigned_work() else return
  if due.left <= left { return }

  @is_left_over = left == 0 or not @is_on_assignment()
  waiting = if @is_left_over { left } else { left - 1 }
  @assignment = if waiting > 0 { Assignment { ..due, left: waiting } } else { none }
  if @is_left_over and @work.is_untouched() { @start_next(seed) }
}
