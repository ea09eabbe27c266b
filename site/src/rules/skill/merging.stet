// Puts two signed copies of a skill together.
part of skill

// A slip is the nth that one copy signed.
spec fn Skill.is_cleared(self, source: Source, nth: Size) -> Bool { nth <= @cleared.share(source) }

pub spec fn Skill.has_heard(self, filed: Skill) -> Bool {
  @slips.covers(filed.slips)
    and @cleared.covers(filed.why_cleared().settled)
    and (@cleared_otherwise is not some(otherwise) or otherwise.covers(filed.why_cleared().settled))
    and (if @clearings is some(known) {
      known.has_heard(filed.why_cleared())
    } else {
      filed.clearings is none
    })
    and (@has_been_met or not filed.has_been_met)
    and (@clean_problems_needed <= filed.clean_problems_needed or not filed.slips.covers(@slips))
}

// Her skill here, together with the one in a file.
pub fn Skill.merged(self, filed: Skill) -> Skill {
  // Each slip counts once.
  claim every source: Source {
    result.slips.share(source) == max(@slips.share(source), filed.slips.share(source))
  }

  claim result.open_slips == result.slips.total() - result.cleared.total()
  claim result.has_been_met == (@has_been_met or filed.has_been_met)

  // It reopens no slip that's cleared here, and clears just those that the file has cleared for
  // good, or by an explanation that's news here. So one that she was put back from clears none.
  claim every source: Source {
    every nth: Size {
      result.is_cleared(source, nth)
        == (@is_cleared(source, nth) or filed.why_cleared().clears(source, nth, @why_cleared()))
    }
  }

  // It clears none that nobody cleared.
  claim if filed.why_cleared().is_within(filed.cleared) {
    every source: Source {
      result.cleared.share(source) <= max(@cleared.share(source), filed.cleared.share(source))
    }
  }

  // Her practice follows the copy with slips that the other lacks.
  spec mine = @clean_problems_needed
  spec theirs = filed.clean_problems_needed
  spec is_ahead = any source: Source { @slips.share(source) > filed.slips.share(source) }
  claim if any source: Source { filed.slips.share(source) > @slips.share(source) } {
    result.latest_slip == filed.latest_slip
      and result.clean_problems_needed == (if is_ahead { max(mine, theirs) } else { theirs })
  } else {
    result.latest_slip == @latest_slip
      and result.clean_problems_needed == (if is_ahead { mine } else { min(mine, theirs) })
  }

  claim if @is_signed() and @slips.covers(filed.slips) { result.open_slips <= @open_slips }
  claim result.has_heard(filed)
  claim if @is_signed() and @has_heard(filed) { identical(result, self) }
  claim if @is_signed() and filed.is_signed() { result.is_signed() }

  var slips = @slips, clearings = @why_cleared()
  slips.merge(filed.slips)
  both = @after_hearing_of(clearings.merge(filed.why_cleared()))
  (has_more_here, has_more_there) = (not filed.slips.covers(@slips), not @slips.covers(filed.slips))
  Skill {
    ..both,
    latest_slip: if has_more_there { filed.latest_slip } else { @latest_slip },
    open_slips: slips.total() - both.cleared.total(),
    clean_problems_needed: match (has_more_here, has_more_there) {
      (true, true) => max(@clean_problems_needed, filed.clean_problems_needed)
      (true, false) => @clean_problems_needed
      (false, true) => filed.clean_problems_needed
      (false, false) => min(@clean_problems_needed, filed.clean_problems_needed)
    },
    has_been_met: @has_been_met or filed.has_been_met,
    slips,
    clearings: if @clearings is none and filed.clearings is none { none } else { clearings },
  }
}

// She doesn't get back a slip that was cleared on another device too.
fn Skill.after_hearing_of(self, cleared_there: Tally) -> Skill {
  var cleared = @cleared
  cleared.merge(cleared_there)
  var otherwise = @cleared_otherwise else return Skill { ..self, cleared }
  if otherwise.covers(cleared_there) { return Skill { ..self, cleared } }

  otherwise.merge(cleared_there)
  explained_slips = cleared.total() - otherwise.total()
  cleared_otherwise = if explained_slips > 0 { some(otherwise) } else { none }
  Skill { ..self, explained_slips, cleared, cleared_otherwise }
}
