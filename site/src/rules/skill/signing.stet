// The part of a skill that's only for files, where each slip has a number, so that it counts once
// however it travels. As of the last signing:
// - `slips` has her slips on every device.
// - `cleared` has those of them that aren't open, for whatever reason.
// - `clearings` gives the reasons. Its `settled` are gone for good, and each of the rest is some
//   device's latest explanation, which can still be undone there.
// - `cleared_otherwise` is what `cleared` goes back to if she's put back here. It's none unless her
//   latest explanation is signed.
//
// What has happened here since then is told from her counts, and from these:
// - `unsigned_slips` is how many slips she has made, whether or not they're still open.
// - `has_unsigned_put_back` says that she was put back from an explanation that had been signed.
//   `cleared` goes back at once, and `clearings` when that's signed.
part of skill

// Whether the tallies account for all of her slips.
pub fn Skill.is_signed(self) -> Bool {
  @unsigned_slips == 0
    and @explained_since_signed() == 0
    and not @has_unsigned_put_back
    and @open_slips == @open_in_tallies()
    and (@latest_slip is none or @slips.total() > 0)
}

// The tallies of a signed skill also keep to this, unless they were edited by hand.
pub fn Skill.has_true_tallies(self) -> Bool {
  otherwise = @cleared_otherwise else @cleared
  @slips.covers(@cleared)
    and @why_cleared().is_within(@cleared)
    and @cleared.covers(otherwise)
    and @explained_slips == @cleared.total() - otherwise.total()
}

// There are no `clearings` until an explanation is signed, and all that's cleared is then for good.
pub fn Skill.why_cleared(self) -> Clearings { @clearings else Clearings { settled: @cleared } }

fn Skill.open_in_tallies(self) -> Int { @slips.total() - @cleared.total() }

fn Skill.explained_since_signed(self) -> Size {
  if @cleared_otherwise is none { @explained_slips } else { 0 }
}

// She's doing just as she was, and nothing is waiting to be signed.
pub spec fn Skill.is_signing_of(self, before: Skill) -> Bool {
  identical(self, Skill {
    ..before,
    slips: @slips,
    cleared: @cleared,
    unsigned_slips: 0,
    clearings: @clearings,
    cleared_otherwise: @cleared_otherwise,
    has_unsigned_put_back: false,
  })
}

// Enters what has happened here in the tallies, under this copy's name.
pub fn Skill.signed(take self, source: Source) -> Skill {
  claim result.is_signed()
  claim result.is_signing_of(old self)
  claim if (old self).is_signed() { identical(result, old self) }
  claim every other: Source {
    other == source or result.slips.share(other) == (old @slips).share(other)
  }

  if @has_unsigned_put_back and edit @clearings is some(known) { known.take_back(source) }
  @has_unsigned_put_back = false

  // A release before :files didn't count the slips that were cleared, but kept the latest.
  is_uncounted = @latest_slip is not none and @slips.total() == 0
  made_since = if is_uncounted { max(1, @unsigned_slips) } else { @unsigned_slips }

  // Each slip that was open at the last signing, or was made since, is now gone for good, explained
  // or open. A clearing covers all that are open, so they came in that order, and are entered in
  // it.
  explained = @explained_since_signed()
  gone_for_good = @open_in_tallies() + made_since - (explained + @open_slips)
  if gone_for_good > 0 {
    @enter_until_open(source, gone_for_good)
    @cleared = @slips
    @settle()
  }

  if explained > 0 {
    @enter_until_open(source, explained)
    var clearings = @why_cleared()
    clearings.explain(source, @slips)
    @clearings = clearings
    @cleared_otherwise = replace(edit @cleared, @slips)
  }

  @enter_until_open(source, @open_slips)
  @unsigned_slips = 0
  self
}

// Enters as many new slips as it takes for the tallies to have `count` open.
fn Skill.enter_until_open(edit self, source: Source, count: Int) {
  @slips.add(source, count - @open_in_tallies())
}

// Every slip in the tallies is gone for good.
fn Skill.settle(edit self) {
  if edit @clearings is some(known) { known.settled = @slips }
}
