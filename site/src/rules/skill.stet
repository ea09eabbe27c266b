// How one child is doing with one difficulty.
import json { Json }
import ./clearings { Clearings }
import ./releases/release { Release }
import ./tally { Source, Tally }
import ./work { Slip }

part skill/signing, skill/merging, releases/skill_after_visit

// One slip may be an accident, so it takes a second to call the teacher over.
pub const slips_for_an_explanation = 2
pub const clean_problems_to_recover = 3

pub type Standing = unseen | steady | practicing | needs_explanation

// Her slips are here twice: as counts, which are always up to date, and as tallies, which catch up
// when they're signed. They share one record because that's how every release saves them.
pub type Skill {
  // How she's doing, which is all that a screen or her next problem goes by.
  pub readonly latest_slip: Slip? = none,
  // The slips since she last recovered or had it explained.
  pub readonly open_slips: Size = 0,
  // Those that her latest explanation cleared, and that would be open without it.
  pub readonly explained_slips: Size = 0,
  pub readonly clean_problems_needed: Size = 0,
  pub readonly has_been_met: Bool = false,

  // The rest is only for files. skill/signing.stet says what each field is, and how they agree.
  internal readonly slips: Tally = Tally(),
  cleared: Tally = Tally(),
  unsigned_slips: Size = 0,
  clearings: Clearings? = none,
  cleared_otherwise: Tally? = none,
  has_unsigned_put_back: Bool = false,
}
  where ((open_slips == 0 and explained_slips == 0) or latest_slip is not none)
    and (cleared_otherwise is none or explained_slips > 0)

pub Skill is Json

pub fn Skill.new() -> Skill { Skill {} }

pub fn Skill.standing(self) -> Standing {
  claim (result == :needs_explanation) == (@open_slips >= 2)
  claim (result == :practicing) == (@open_slips < 2 and @clean_problems_needed > 0)
  claim (result == :steady) == (@open_slips < 2 and @clean_problems_needed == 0 and @has_been_met)

  if @open_slips >= slips_for_an_explanation { return :needs_explanation }
  if @clean_problems_needed > 0 { return :practicing }
  if @has_been_met { :steady } else { :unseen }
}

pub fn Skill.after_slip(self, slip: Slip) -> Skill {
  claim result.open_slips == @open_slips + 1 and result.latest_slip == slip
  claim result.clean_problems_needed == 3 and result.has_been_met
  claim result.unsigned_slips == @unsigned_slips + 1 and result.explained_slips == @explained_slips

  Skill {
    ..self,
    latest_slip: slip,
    open_slips: @open_slips + 1,
    clean_problems_needed: clean_problems_to_recover,
    has_been_met: true,
    unsigned_slips: @unsigned_slips + 1,
  }
}

// She finished a problem that contains the difficulty, and didn't stumble on it.
pub fn Skill.after_clean_problem(self) -> Skill {
  claim result.latest_slip == @latest_slip and result.has_been_met
  claim if @clean_problems_needed > 1 {
    result.open_slips == @open_slips
      and result.explained_slips == @explained_slips
      and result.clean_problems_needed == @clean_problems_needed - 1
  } else {
    result.open_slips == 0 and result.explained_slips == 0 and result.clean_problems_needed == 0
  }

  needed = max(0, @clean_problems_needed - 1)
  practiced = Skill { ..self, clean_problems_needed: needed, has_been_met: true }
  if needed > 0 { practiced } else { practiced.cleared_for_good() }
}

// No device can put her back for these slips now, even if an explanation cleared them first.
fn Skill.cleared_for_good(take self) -> Skill {
  @settle()
  Skill { ..self, open_slips: 0, explained_slips: 0, cleared_otherwise: none }
}

// It's as it was but for these two counts, and no explanation that was signed can now be undone.
pub spec fn Skill.recounted(self, open: Size, explained: Size) -> Skill {
  Skill { ..self, open_slips: open, explained_slips: explained, cleared_otherwise: none }
}

// She leaves the teacher's list, but goes on practicing.
pub fn Skill.after_explanation(self) -> Skill {
  Skill { ..self, open_slips: 0, explained_slips: @open_slips, cleared_otherwise: none }
}

// She missed the explanation, so its slips are open again.
pub fn Skill.after_putting_back(self) -> Skill {
  claim result.open_slips == @open_slips + @explained_slips and result.explained_slips == 0
  claim result.latest_slip == @latest_slip and result.has_been_met == @has_been_met
  claim result.clean_problems_needed == @clean_problems_needed

  // They're the same slips, and not new ones for a file to count again.
  claim identical(result.slips, @slips) and result.unsigned_slips == @unsigned_slips

  Skill {
    ..self,
    open_slips: @open_slips + @explained_slips,
    explained_slips: 0,
    cleared: @cleared_otherwise else @cleared,
    cleared_otherwise: none,
    has_unsigned_put_back: @has_unsigned_put_back or @cleared_otherwise is not none,
  }
}

// However she was doing before, a slip stays open through two clean problems, and the third clears
// it.
pub proof fn it_takes_three_clean_problems(before: Skill, slip: Slip) {
  require max(before.open_slips, before.unsigned_slips) < Size.largest()

  spec after_two = before.after_slip(slip).after_clean_problem().after_clean_problem()
  claim after_two.open_slips == before.open_slips + 1 and after_two.standing() != :steady

  spec after_three = after_two.after_clean_problem()
  claim after_three.open_slips == 0 and after_three.standing() == :steady

  // Putting her back can't then list her for them.
  claim after_three.after_putting_back().standing() == :steady
}
