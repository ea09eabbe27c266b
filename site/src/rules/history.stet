// What lets two copies of a child be put together, with no help from a clock. Work is only entered
// here when it's signed, which is when a file is saved or brought in.
import json { Json }
import ./choices { Choices }
import ./tally { Tally }

pub data History {
  solved: Tally = Tally(),
  self_corrections: Tally = Tally(),
  // The runs of marked steps that led to the problem in front of her. It leaves out those of a copy
  // that she didn't go on from.
  path: Tally = Tally(),
  has_unsigned_step: Bool = false,
  levels: Choices = Choices {},
  assignments: Choices = Choices {},
}

pub History is Json { omits_defaults = true }

// Whether it has marked steps beyond all of the other's.
pub fn History.carries_on_from(self, other: History) -> Bool {
  @path.covers(other.path) and not other.path.covers(@path)
}

pub spec fn History.has_heard_choices(self, other: History) -> Bool {
  @levels.has_heard(other.levels) and @assignments.has_heard(other.assignments)
}
