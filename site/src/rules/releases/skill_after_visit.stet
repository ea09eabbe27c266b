// What she did about one difficulty while an earlier release was open.
part of skill

// `visitor` was left this skill, and has saved it as `found`. `source` is the name that it signs
// with, if it has :files.
pub fn Skill.after_visit(self, found: Skill, visitor: Release, source: Source) -> Skill {
  claim result.open_slips == found.open_slips
  claim result.clean_problems_needed == found.clean_problems_needed

  var skill = copy self
  if visitor.has(:files) and (found.slips != @slips or found.cleared != @cleared) {
    skill = skill.signed(source).with_tallies_of(found)
  }

  // What it didn't sign has to be told from what it shows.
  has_slipped = found.latest_slip != skill.latest_slip
    or found.clean_problems_needed > skill.clean_problems_needed
  has_recovered = found.clean_problems_needed == 0 and @clean_problems_needed > 0
  fewest_slips = if has_slipped { 1 } else { 0 }
  if has_recovered or found.open_slips < skill.open_slips + fewest_slips {
    skill = skill.cleared_for_good()
  }

  Skill {
    ..skill,
    latest_slip: found.latest_slip,
    open_slips: found.open_slips,
    clean_problems_needed: found.clean_problems_needed,
    has_been_met: found.has_been_met,
    unsigned_slips: skill.unsigned_slips + max(fewest_slips, found.open_slips - skill.open_slips),
  }
}

// A release before :put_back calls this copy's explanation final, so only what it adds is.
fn Skill.with_tallies_of(self, found: Skill) -> Skill {
  if @clearings is none or found.clearings is not none { return @merged(found) }
  @merged(Skill { ..found, clearings: Clearings { settled: found.cleared.beyond(@cleared) } })
}
