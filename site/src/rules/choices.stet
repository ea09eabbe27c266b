// The choices of one kind that were made for a child: her assignments, or her changes of level.
import json { Json }
import ./tally { Source, Tally }

// The nth that one copy signed.
pub data Choice is Json { source: Source, number: Size }

pub data Choices {
  // Those that this copy has had, and those that it heard of when they were already over.
  known: Tally = Tally(),
  // Those that a copy knew of when another was made there.
  replaced: Tally = Tally(),
  // The last that was applied to this copy.
  latest: Choice? = none,
  has_unsigned: Bool = false,
} where latest is not some(choice) or choice.is_in(known)

pub Choices is Json { omits_defaults = true }

pub fn Choice.is_in(self, tally: Tally) -> Bool { @number <= tally.share(@source) }

// Enters a choice that was made here, under this copy's name.
pub fn Choices.sign(edit self, source: Source) {
  var known = @known
  known.add(source, 1)
  latest = Choice { source, number: known.share(source) }
  self = Choices { known, replaced: @known, latest }
}

pub spec fn Choices.has_heard(self, other: Choices) -> Bool {
  @known.covers(other.known) and @replaced.covers(other.replaced)
}

// Self is the copy that she goes on from. Returns whether to apply the other's latest choice.
pub fn Choices.merge(edit self, other: Choices, is_unfinished: Bool) -> Bool {
  claim result
    == (is_unfinished
      and other.latest is some(choice)
      and not choice.is_in(old @known)
      and not choice.is_in(old @replaced)
      and not choice.is_in(other.replaced))

  // Once it has been heard of, it's never applied again.
  claim @has_heard(other) and @has_heard(old self)
  claim if (old self).has_heard(other) { not result and identical(self, old self) }

  @replaced.merge(other.replaced)
  is_due = is_unfinished
    and other.latest is some(choice)
    and not choice.is_in(@known)
    and not choice.is_in(@replaced)

  @known.merge(other.known)
  if is_due { @latest = other.latest }
  is_due
}
