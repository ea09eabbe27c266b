// Which of a child's solved problems count toward which assignment.
import json { Json }
import ./choices { Choice }
import ./tally { Source, Tally }

// The nth solved problem that one copy signed. It has that name on every device.
pub data Entry is Json { assignment: Choice, source: Source, number: Size }

// The release :files didn't say which problems were an assignment's, only that this many of those
// that a copy knew of were. Two such counts may be of the same problems, so they're never added.
pub data Floor is Json { assignment: Choice, done: u8, among: Tally }

pub type Ledger { entries: Set<Entry> = Set(), floors: List<Floor> = [] }

pub Ledger is Json { omits_defaults = true }

pub fn Ledger.new() -> Ledger { Ledger {} }

pub fn Ledger.done(self, assignment: Choice) -> Int {
  var done = @entries.count(entry => entry.assignment == assignment)
  for floor in @floors {
    if floor.assignment == assignment { done = max(done, @done_from(floor)) }
  }

  done
}

fn Ledger.done_from(self, floor: Floor) -> Int {
  Int(floor.done)
    + @entries.count(entry => entry.assignment == floor.assignment and not entry.is_in(floor.among))
}

// A floor is only kept if it shows more than the ledger has, so only work from before :ledger needs
// one.
pub fn Ledger.raise_to(edit self, floor: Floor) {
  claim identical(@entries, old @entries)
  claim every kept in old @floors { @floors.has(kept) }

  if @done_from(floor) > @done(floor.assignment) { @floors.push(floor) }
}

pub fn Ledger.add(edit self, entry: Entry) { @entries.add(entry) }

// An assignment that was replaced is over whatever was done, so the ledger needn't grow all year.
pub fn Ledger.forget(edit self, replaced: Tally) {
  @entries.retain(entry => not entry.assignment.is_in(replaced))
  @floors.retain(floor => not floor.assignment.is_in(replaced))
}

pub spec fn Ledger.has_heard(self, other: Ledger, replaced: Tally) -> Bool {
  (every entry in other.entries { @entries.has(entry) or entry.assignment.is_in(replaced) })
    and every floor in other.floors { @floors.has(floor) or floor.assignment.is_in(replaced) }
}

pub fn Ledger.merge(edit self, other: Ledger, replaced: Tally) {
  // Each problem that either has is there once, and no other is.
  claim every entry: Entry {
    @entries.has(entry)
      == ((old @entries).has(entry)
        or (other.entries.has(entry) and not entry.assignment.is_in(replaced)))
  }

  claim @has_heard(other, replaced)
  claim if (old self).has_heard(other, replaced) { identical(self, old self) }

  for entry in other.entries {
    if not entry.assignment.is_in(replaced) { @entries.add(entry) }
  }

  for floor in other.floors {
    if not (floor.assignment.is_in(replaced) or @floors.has(floor)) { @floors.push(floor) }
  }
}

// Whether it only names assignments that were given, and problems that were solved.
pub fn Ledger.is_within(self, given: Tally, solved: Tally) -> Bool {
  @entries.all(entry => entry.assignment.is_in(given) and entry.is_in(solved))
    and @floors.all(floor => floor.assignment.is_in(given) and solved.covers(floor.among))
}

fn Entry.is_in(self, solved: Tally) -> Bool { 1 <= @number <= solved.share(@source) }
