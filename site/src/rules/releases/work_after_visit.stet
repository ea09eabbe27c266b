// What she wrote while an earlier release was open.
part of work

pub fn Work.is_marked_as(self, other: Work) -> Bool {
  (@problem, @lines, @slips, @flagged) == (other.problem, other.lines, other.slips, other.flagged)
}

// An earlier release was left this work, and has saved it as `found`, which lacks her tries and
// her last key if it's from before :tries.
pub fn Work.after_visit(self, found: Work) -> Work {
  claim result.problem == found.problem

  if not (@is_marked_as(found) and found.tries.is_empty()) { return found }
  is_as_left = found.draft == Draft { ..@draft, last_key: :other }
  if is_as_left { self } else { Work { ..self, draft: found.draft } }
}
