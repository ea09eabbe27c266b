// The teacher's assignment, and what's left of it.
part of pupil

pub fn Pupil.assign(edit self, target: Target, seed: Size) {
  claim @skills == old @skills
  claim if old @work.is_begun() { identical(@work, old @work) }

  claim @assigned_work() == Assignment { target, left: 3 }

  // She has three to do, of which the first may be in front of her at once.
  claim if old @work.is_begun() {
    @waiting == Waiting { target, count: 3 }
  } else {
    @reason == :teacher and @target == target and @waiting == Waiting { target, count: 2 }
  }

  @waiting = Waiting { target, count: problems_in_an_assignment }
  @history.assignments.has_unsigned = true
  if @work.is_untouched() { @start_next(seed) }
}

// The teacher's latest assignment, unless none of it is left.
pub fn Pupil.assigned_work(self) -> Assignment? {
  left = @problems_left()
  if left > 0 { Assignment { target: @waiting?.target else @target, left } } else { none }
}

// What's left on this copy. After a merge her history may know of more that are done, and
// `shorten_assignment` then brings this down to match.
fn Pupil.problems_left(self) -> Int {
  (@waiting?.count else 0) + (if @is_on_assignment() { 1 } else { 0 })
}

// Only a class or a file that was edited by hand could have any other.
pub fn Pupil.has_a_fair_assignment(self) -> Bool {
  1 <= (@waiting?.count else 1) <= problems_in_an_assignment
}

// While all three are waiting, a problem of the same kind is from an earlier assignment.
fn Pupil.is_on_assignment(self) -> Bool {
  @reason == :teacher
    and not (@is_left_over or @work.is_finished())
    and (@waiting is not some(rest)
      or (rest.target == @target and rest.count < problems_in_an_assignment))
}

fn Pupil.shorten_assignment(edit self, seed: Size) {
  claim @problems_left() == min((old self).problems_left(), @history.problems_left())
  claim identical(@history, old @history) and identical(@skills, old @skills) and @name == old @name
  claim @solved == old @solved and @self_corrections == old @self_corrections
  claim if old @work.is_begun() { identical(@work, old @work) }

  // A problem of an assignment that's over gives way, unless it's begun.
  claim if (old self).problems_left() > 0 and @problems_left() == 0 {
    @waiting is none and (@reason != :teacher or @work.is_begun())
  }

  left = @history.problems_left()
  due = @assigned_work() else return
  if due.left <= left { return }

  @is_left_over = left == 0 or not @is_on_assignment()
  count = if @is_left_over { left } else { left - 1 }
  @waiting = if count > 0 { Waiting { target: due.target, count } } else { none }
  prove @problems_left() == left
  if @is_left_over and @work.is_untouched() { @start_next(seed) }
}
