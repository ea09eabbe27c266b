// How one child is doing with one difficulty.
import json { Json }
import ./clearings { Clearings }
import ./tally { Source, Tally }
import ./work { Slip }

// One slip may be an accident, so it takes a second to call the teacher over.
pub const slips_for_an_explanation = 2
pub const clean_problems_to_recover = 3

pub type Standing = unseen | steady | practicing | needs_explanation

pub data Skill is Json {
  latest_slip: Slip? = none,
  // The slips since she last recovered or had it explained.
  open_slips: Size = 0,
  // Those that her latest explanation cleared, and that would be open without it.
  explained_slips: Size = 0,
  clean_problems_needed: Size = 0,
  has_been_met: Bool = false,
  // Her slips on every device, and those of them that were cleared, as of the last `signed`.
  slips: Tally = Tally(),
  cleared: Tally = Tally(),
  // The slips that she has made here since then, whether or not they're still open.
  unsigned_slips: Size = 0,
  // This is none until an explanation is signed, and so in all that an earlier release saved.
  clearings: Clearings? = none,
  // What `cleared` would be without her latest explanation, once that's signed.
  cleared_otherwise: Tally? = none,
  // She was put back from an explanation that had been signed.
  has_unsigned_put_back: Bool = false,
}
  where ((open_slips == 0 and explained_slips == 0) or latest_slip is not none)
    and (cleared_otherwise is none or explained_slips > 0)

pub fn Skill.standing(self) -> Standing {
  claim (result == :needs_explanation) == (@open_slips >= 2)
  claim (result == :practicing) == (@open_slips < 2 and @clean_problems_needed > 0)
  claim (result == :steady) == (@open_slips < 2 and @clean_problems_needed == 0 and @has_been_met)

  if @open_slips >= slips_for_an_explanation { return :needs_explanation }
  if @clean_problems_needed > 0 { return :practicing }
  if @has_been_met { :steady } else { :unseen }
}

pub fn Skill.after_slip(self, slip: Slip) -> Skill {
  claim result.open_slips == @open_slips + 1 and result.latest_slip == slip
  claim result.clean_problems_needed == 3 and result.has_been_met
  claim result.unsigned_slips == @unsigned_slips + 1 and result.explained_slips == @explained_slips

  Skill {
    ..self,
    latest_slip: slip,
    open_slips: @open_slips + 1,
    clean_problems_needed: clean_problems_to_recover,
    has_been_met: true,
    unsigned_slips: @unsigned_slips + 1,
  }
}

// She finished a problem that contains the difficulty, and didn't stumble on it.
pub fn Skill.after_clean_problem(self) -> Skill {
  claim result.latest_slip == @latest_slip and result.has_been_met
  claim if @clean_problems_needed > 1 {
    result.open_slips == @open_slips
      and result.explained_slips == @explained_slips
      and result.clean_problems_needed == @clean_problems_needed - 1
  } else {
    result.open_slips == 0 and result.explained_slips == 0 and result.clean_problems_needed == 0
  }

  needed = max(0, @clean_problems_needed - 1)
  practiced = Skill { ..self, clean_problems_needed: needed, has_been_met: true }
  if needed > 0 { practiced } else { practiced.cleared_for_good() }
}

// No device can put her back for these slips now, even if an explanation cleared them first.
fn Skill.cleared_for_good(take self) -> Skill {
  var clearings = @clearings
  if edit clearings is some(known) { known.settled = @slips }
  Skill { ..self, open_slips: 0, explained_slips: 0, clearings, cleared_otherwise: none }
}

// She leaves the teacher's list, but goes on practicing.
pub fn Skill.after_explanation(self) -> Skill {
  Skill { ..self, open_slips: 0, explained_slips: @open_slips, cleared_otherwise: none }
}

// She missed the explanation, so its slips are open again.
pub fn Skill.after_putting_back(self) -> Skill {
  claim result.open_slips == @open_slips + @explained_slips and result.explained_slips == 0
  claim result.latest_slip == @latest_slip and result.has_been_met == @has_been_met
  claim result.clean_problems_needed == @clean_problems_needed

  // They're the same slips, and not new ones for a file to count again.
  claim identical(result.slips, @slips) and result.unsigned_slips == @unsigned_slips

  Skill {
    ..self,
    open_slips: @open_slips + @explained_slips,
    explained_slips: 0,
    cleared: @cleared_otherwise else @cleared,
    cleared_otherwise: none,
    has_unsigned_put_back: @has_unsigned_put_back or @cleared_otherwise is not none,
  }
}

pub fn Skill.why_cleared(self) -> Clearings { @clearings else Clearings { settled: @cleared } }

fn Skill.open_when_signed(self) -> Int { @slips.total() - @cleared.total() }

fn Skill.explained_since_signed(self) -> Size {
  if @cleared_otherwise is none { @explained_slips } else { 0 }
}

// Whether the tallies account for all of her slips.
pub fn Skill.is_signed(self) -> Bool {
  @unsigned_slips == 0
    and @explained_since_signed() == 0
    and not @has_unsigned_put_back
    and @open_slips == @open_when_signed()
    and (@latest_slip is none or @slips.total() > 0)
}

// Enters what has happened here in the tallies, under this copy's name.
pub fn Skill.signed(take self, source: Source) -> Skill {
  claim result.is_signed()
  claim identical(result, Skill {
    ..old self,
    slips: result.slips,
    cleared: result.cleared,
    unsigned_slips: 0,
    clearings: result.clearings,
    cleared_otherwise: result.cleared_otherwise,
    has_unsigned_put_back: false,
  })

  claim if (old self).is_signed() { identical(result, old self) }
  claim every other: Source {
    other == source or result.slips.share(other) == (old @slips).share(other)
  }

  // An earlier release didn't count the slips that were cleared, but kept the latest.
  is_uncounted = @latest_slip is not none and @slips.total() == 0
  recent = if is_uncounted { max(1, @unsigned_slips) } else { @unsigned_slips }

  if @has_unsigned_put_back and edit @clearings is some(known) { known.take_back(source) }
  @has_unsigned_put_back = false

  // If any have been cleared for good, then so were all that this copy knew of before them.
  explained = @explained_since_signed()
  if @open_slips + explained < @open_when_signed() + recent {
    @slips.add(source, recent - @open_slips - explained)
    @cleared = @slips
    if edit @clearings is some(known) { known.settled = @slips }
  }

  // Her latest explanation came after those, and before any that are open.
  if explained > 0 {
    @slips.add(source, explained - @open_when_signed())
    var clearings = @why_cleared()
    clearings.explain(source, @slips)
    @clearings = clearings
    @cleared_otherwise = replace(edit @cleared, @slips)
  }

  @slips.add(source, @open_slips - @open_when_signed())
  @unsigned_slips = 0
  self
}

// A slip is the nth that one copy signed.
spec fn Skill.is_cleared(self, source: Source, nth: Size) -> Bool { nth <= @cleared.share(source) }

pub spec fn Skill.has_heard(self, filed: Skill) -> Bool {
  @slips.covers(filed.slips)
    and @cleared.covers(filed.why_cleared().settled)
    and (@cleared_otherwise is not some(otherwise) or otherwise.covers(filed.why_cleared().settled))
    and (if @clearings is some(known) {
      known.has_heard(filed.why_cleared())
    } else {
      filed.clearings is none
    })
    and (@has_been_met or not filed.has_been_met)
    and (@clean_problems_needed <= filed.clean_problems_needed or not filed.slips.covers(@slips))
}

// Her skill here, together with the one in a file.
pub fn Skill.merged(self, filed: Skill) -> Skill {
  // Each slip counts once.
  claim every source: Source {
    result.slips.share(source) == max(@slips.share(source), filed.slips.share(source))
  }

  claim result.open_slips == result.slips.total() - result.cleared.total()
  claim result.has_been_met == (@has_been_met or filed.has_been_met)

  // It reopens no slip that's cleared here, and clears just those that the file has cleared for
  // good, or by an explanation that's news here. So one that she was put back from clears none.
  claim every source: Source {
    every nth: Size {
      result.is_cleared(source, nth)
        == (@is_cleared(source, nth) or filed.why_cleared().clears(source, nth, @why_cleared()))
    }
  }

  // It clears none that nobody cleared.
  claim if filed.why_cleared().is_within(filed.cleared) {
    every source: Source {
      result.cleared.share(source) <= max(@cleared.share(source), filed.cleared.share(source))
    }
  }

  // Her practice follows the copy with slips that the other lacks.
  spec mine = @clean_problems_needed
  spec theirs = filed.clean_problems_needed
  spec is_ahead = any source: Source { @slips.share(source) > filed.slips.share(source) }
  claim if any source: Source { filed.slips.share(source) > @slips.share(source) } {
    result.latest_slip == filed.latest_slip
      and result.clean_problems_needed == (if is_ahead { max(mine, theirs) } else { theirs })
  } else {
    result.latest_slip == @latest_slip
      and result.clean_problems_needed == (if is_ahead { mine } else { min(mine, theirs) })
  }

  claim if @is_signed() and @slips.covers(filed.slips) { result.open_slips <= @open_slips }
  claim result.has_heard(filed)
  claim if @is_signed() and @has_heard(filed) { identical(result, self) }
  claim if @is_signed() and filed.is_signed() { result.is_signed() }

  var slips = @slips, clearings = @why_cleared()
  slips.merge(filed.slips)
  both = @after_hearing_of(clearings.merge(filed.why_cleared()))
  (has_more_here, has_more_there) = (not filed.slips.covers(@slips), not @slips.covers(filed.slips))
  Skill {
    ..both,
    latest_slip: if has_more_there { filed.latest_slip } else { @latest_slip },
    open_slips: slips.total() - both.cleared.total(),
    clean_problems_needed: match (has_more_here, has_more_there) {
      (true, true) => max(@clean_problems_needed, filed.clean_problems_needed)
      (true, false) => @clean_problems_needed
      (false, true) => filed.clean_problems_needed
      (false, false) => min(@clean_problems_needed, filed.clean_problems_needed)
    },
    has_been_met: @has_been_met or filed.has_been_met,
    slips,
    clearings: if @clearings is none and filed.clearings is none { none } else { clearings },
  }
}

// She doesn't get back a slip that was cleared on another device too.
fn Skill.after_hearing_of(self, cleared_there: Tally) -> Skill {
  var cleared = @cleared
  cleared.merge(cleared_there)
  var otherwise = @cleared_otherwise else return Skill { ..self, cleared }
  if otherwise.covers(cleared_there) { return Skill { ..self, cleared } }

  otherwise.merge(cleared_there)
  explained_slips = cleared.total() - otherwise.total()
  cleared_otherwise = if explained_slips > 0 { some(otherwise) } else { none }
  Skill { ..self, explained_slips, cleared, cleared_otherwise }
}

// An earlier release was left this skill, and has saved it as `found`. `signer` is the name that it
// would sign with, if it kept her tallies.
pub fn Skill.after_visit(self, found: Skill, signer: Source?) -> Skill {
  claim result.open_slips == found.open_slips
  claim result.clean_problems_needed == found.clean_problems_needed

  var skill = copy self
  if signer is some(source) and (found.slips != @slips or found.cleared != @cleared) {
    skill = skill.signed(source).with_tallies_of(found)
  }

  // What it didn't sign has to be told from what it shows.
  has_slipped = found.latest_slip != skill.latest_slip
    or found.clean_problems_needed > skill.clean_problems_needed
  has_recovered = found.clean_problems_needed == 0 and @clean_problems_needed > 0
  fewest_slips = if has_slipped { 1 } else { 0 }
  if has_recovered or found.open_slips < skill.open_slips + fewest_slips {
    skill = skill.cleared_for_good()
  }

  Skill {
    ..skill,
    latest_slip: found.latest_slip,
    open_slips: found.open_slips,
    clean_problems_needed: found.clean_problems_needed,
    has_been_met: found.has_been_met,
    unsigned_slips: skill.unsigned_slips + max(fewest_slips, found.open_slips - skill.open_slips),
  }
}

// A release before *Put back* calls this copy's explanation final, so only what it adds is.
fn Skill.with_tallies_of(self, found: Skill) -> Skill {
  if @clearings is none or found.clearings is not none { return @merged(found) }
  @merged(Skill { ..found, clearings: Clearings { settled: found.cleared.beyond(@cleared) } })
}

// However she was doing before, a slip stays open through two clean problems, and the third clears
// it.
pub proof fn it_takes_three_clean_problems(before: Skill, slip: Slip) {
  require max(before.open_slips, before.unsigned_slips) < Size.largest()

  spec after_two = before.after_slip(slip).after_clean_problem().after_clean_problem()
  claim after_two.open_slips == before.open_slips + 1 and after_two.standing() != :steady

  spec after_three = after_two.after_clean_problem()
  claim after_three.open_slips == 0 and after_three.standing() == :steady

  // Putting her back can't then list her for them.
  claim after_three.after_putting_back().standing() == :steady
}
