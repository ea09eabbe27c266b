// What lets two copies of a child be put together, with no help from a clock. Work is only entered
// here when it's signed, which is when a file is saved or brought in.
import json { Json }
import ./choices { Choice, Choices }
import ./ledger { Entry, Floor, Ledger }
import ./tally { Source, Tally }

pub data History {
  solved: Tally = Tally(),
  self_corrections: Tally = Tally(),
  // The runs of marked steps that led to the problem in front of her. It leaves out those of a copy
  // that she didn't go on from.
  path: Tally = Tally(),
  has_unsigned_step: Bool = false,
  levels: Choices = Choices {},
  assignments: Choices = Choices {},
  ledger: Ledger = Ledger(),
  // An assignment that gave way to a file's while a problem of it was begun. Another device may
  // still have it, so the next problem that's signed counts toward it.
  set_aside: Choice? = none,
}

pub History is Json { omits_defaults = true }

// Whether it has marked steps beyond all of the other's.
pub fn History.carries_on_from(self, other: History) -> Bool {
  @path.covers(other.path) and not other.path.covers(@path)
}

// Enters the problems that she has solved here, which brought her latest assignment to `done`.
pub fn History.sign_solved(edit self, source: Source, count: Size, done: Int) {
  first = Int(@solved.share(source)) + 1
  @solved.add(source, count)
  if count > 0 and @set_aside.take() is some(assignment) {
    @ledger.add(Entry { assignment, source, number: first })
  }

  // No copy hears of some of these problems without the rest, so their order doesn't matter.
  if @assignments.latest is some(assignment) {
    for back in 1..=min(count, done - @ledger.done(assignment)) {
      @ledger.add(Entry { assignment, source, number: first + count - back })
    }
  }

  if @floor(done) is some(floor) { @ledger.raise_to(floor) }
  @ledger.forget(@assignments.replaced)
}

// What a copy that has `done` of its latest assignment shows, even if its ledger doesn't.
pub fn History.floor(self, done: Int) -> Floor? {
  if done <= 0 { return none }
  Floor { assignment: try @assignments.latest, done: u8(done), among: @solved }
}

pub spec fn History.has_heard_choices(self, other: History) -> Bool {
  @levels.has_heard(other.levels) and @assignments.has_heard(other.assignments)
}
