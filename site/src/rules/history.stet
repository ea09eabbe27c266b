// What lets two copies of a child be put together, with no help from a clock. Work is only entered
// here when it's signed, which is when a file is saved or brought in.
import json { Json }
import ./assignment { problems_in_an_assignment }
import ./choices { Choice, Choices }
import ./ledger { Entry, Floor, Ledger }
import ./tally { Source, Tally }

pub data History {
  solved: Tally = Tally(),
  self_corrections: Tally = Tally(),
  // The runs of marked steps that led to the problem in front of her. It leaves out those of a copy
  // that she didn't go on from.
  path: Tally = Tally(),
  has_unsigned_step: Bool = false,
  levels: Choices = Choices {},
  assignments: Choices = Choices {},
  ledger: Ledger = Ledger(),
  // An assignment that gave way to a file's while a problem of it was begun. Another device may
  // still have it, so the next problem that's signed counts toward it.
  set_aside: Choice? = none,
}

pub History is Json { omits_defaults = true }

// Whether it has marked steps beyond all of the other's.
pub fn History.carries_on_from(self, other: History) -> Bool {
  @path.covers(other.path) and not other.path.covers(@path)
}

// What's left of her latest assignment, by the work of every device that this has heard from.
pub fn History.problems_left(self) -> Size {
  latest = @assignments.latest else return 0
  if latest.is_in(@assignments.replaced) { return 0 }
  max(0, problems_in_an_assignment - @ledger.done(latest))
}

// Enters the problems that she has solved here, after which her latest assignment has `left`.
pub fn History.sign_solved(edit self, source: Source, count: Size, left: Int) {
  first = Int(@solved.share(source)) + 1
  @solved.add(source, count)
  if count > 0 and @set_aside.take() is some(assignment) {
    @ledger.add(Entry { assignment, source, number: first })
  }

  // No copy hears of some of these problems without the rest, so their order doesn't matter.
  if @assignments.latest is some(assignment) {
    unentered = problems_in_an_assignment - left - @ledger.done(assignment)
    for back in 1..=min(count, unentered) {
      @ledger.add(Entry { assignment, source, number: first + count - back })
    }
  }

  if @floor(left) is some(floor) { @ledger.raise_to(floor) }
  @ledger.forget(@assignments.replaced)
}

// What a copy that has `left` of its latest assignment has done, even if its ledger doesn't say so.
pub fn History.floor(self, left: Int) -> Floor? {
  done = problems_in_an_assignment - left
  if done <= 0 { return none }
  Floor { assignment: try @assignments.latest, done: u8(done), among: @solved }
}

pub spec fn History.has_heard_choices(self, other: History) -> Bool {
  @levels.has_heard(other.levels) and @assignments.has_heard(other.assignments)
}
