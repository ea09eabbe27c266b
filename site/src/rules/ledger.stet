// Which of a child's solved problems count toward which assignment.
import json { Json }
import ./choices { Choice }
import ./tally { Source, Tally }

// The nth solved problem that one copy signed. It has that name on every device.
pub data Entry is Json { assignment: Choice, source: Source, number: Size }

pub type Ledger { entries: Set<Entry> = Set() }

pub Ledger is Json { omits_defaults = true }

pub fn Ledger.new() -> Ledger { Ledger {} }

pub fn Ledger.done(self, assignment: Choice) -> Int {
  @entries.count(entry => entry.assignment == assignment)
}

pub fn Ledger.add(edit self, entry: Entry) { @entries.add(entry) }

// An assignment that was replaced is over whatever was done, so the ledger needn't grow all year.
pub fn Ledger.forget(edit self, replaced: Tally) {
  @entries.retain(entry => not entry.assignment.is_in(replaced))
}

pub spec fn Ledger.has_heard(self, other: Ledger, replaced: Tally) -> Bool {
  every entry in other.entries { @entries.has(entry) or entry.assignment.is_in(replaced) }
}

pub fn Ledger.merge(edit self, other: Ledger, replaced: Tally) {
  for entry in other.entries {
    if not entry.assignment.is_in(replaced) { @entries.add(entry) }
  }
}

// Whether it only names assignments that were given, and problems that were solved.
pub fn Ledger.is_within(self, given: Tally, solved: Tally) -> Bool {
  @entries.all(entry => entry.assignment.is_in(given) and entry.is_in(solved))
}

fn Entry.is_in(self, solved: Tally) -> Bool { 1 <= @number <= solved.share(@source) }
