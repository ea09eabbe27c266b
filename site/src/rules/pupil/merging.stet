// Puts two signed copies of her together.
part of pupil

pub spec fn Pupil.has_heard(self, filed: Pupil) -> Bool {
  @history.solved.covers(filed.history.solved)
    and @history.self_corrections.covers(filed.history.self_corrections)
    and not filed.history.carries_on_from(@history)
    and @history.has_heard_choices(filed.history)
    and @history.ledger.has_heard(filed.history.ledger, @history.assignments.replaced)
    and @has_heard_skills(filed)
}

spec fn Pupil.has_heard_skills(self, filed: Pupil) -> Bool {
  every difficulty, skill in filed.skills {
    @skills.get(difficulty) is some(mine) and mine.has_heard(skill)
  }
}

// Takes in her copy from a file.
pub fn Pupil.merge(edit self, filed: Pupil, seed: Size) {
  require @is_signed() and filed.is_signed() and filed.has_a_latest_slip_of_each_kind()
  spec hers = if filed.history.carries_on_from(old @history) { filed } else { old self }

  // Each solved problem and each own fix counts once.
  claim @solved == @history.solved.total()
    and @self_corrections == @history.self_corrections.total()
  claim every source: Source {
    (here, there) = (old @history, filed.history)
    @history.solved.share(source) == max(here.solved.share(source), there.solved.share(source))
      and @history.self_corrections.share(source)
        == max(here.self_corrections.share(source), there.self_corrections.share(source))
  }

  claim has_skills_of_both(self, old self, filed)

  // The teacher's choices don't take away a problem that's begun.
  claim if hers.work.is_begun() { identical(@work, hers.work) }

  // The desk shows no more than is left. Her assignment never gets longer, and isn't cut any
  // further.
  claim @history == old @history or @problems_left() <= @history.problems_left()
  claim if @history != old @history and hers.has_a_fair_assignment() {
    is_the_same = @history.assignments.latest == hers.history.assignments.latest
    @problems_left()
      == min(if is_the_same { hers.problems_left() } else { 3 }, @history.problems_left())
  }

  // The same copy again changes nothing.
  claim @has_heard(filed)
  claim if (old self).has_heard(filed) {
    identical(self, Pupil { ..old self, skills: @skills }) and @has_the_skills_of(old self)
  }

  known = copy @history
  @merge_skills(filed)
  @history.solved.merge(filed.history.solved)
  @history.self_corrections.merge(filed.history.self_corrections)
  @solved = @history.solved.total()
  @self_corrections = @history.self_corrections.total()

  prove if (old self).has_heard(filed) { identical(self, Pupil { ..old self, skills: @skills }) }
  if filed.history.carries_on_from(@history) {
    left_behind = copy self
    @go_on_from(filed)
    @follow_choices(left_behind, seed)
  } else {
    @follow_choices(filed, seed)
  }

  @history.ledger.merge(filed.history.ledger, @history.assignments.replaced)
  prove if (old self).has_heard(filed) { identical(@history, known) and @history == known }

  // A file that was brought in before :ledger is still nothing new, though more is read from it
  // now.
  if @history == known { return }
  if filed.history.floor(filed.problems_left()) is some(floor) { @history.ledger.raise_to(floor) }
  @shorten_assignment(seed)
}

fn Pupil.has_a_latest_slip_of_each_kind(self) -> Bool {
  @skills.all((kind, skill) => skill.slips.is_empty() or skill.latest_slip?.difficulty == kind)
}

spec fn Pupil.has_the_skills_of(self, other: Pupil) -> Bool {
  every difficulty: Difficulty {
    identical(@skills.get(difficulty), other.skills.get(difficulty))
  }
}

spec fn has_skills_of_both(both: Pupil, here: Pupil, filed: Pupil) -> Bool {
  every difficulty: Difficulty {
    if filed.skills.get(difficulty) is some(skill) {
      identical(both.skills.get(difficulty), some(here.skill(difficulty).merged(skill)))
    } else {
      identical(both.skills.get(difficulty), here.skills.get(difficulty))
    }
  }
}

fn Pupil.merge_skills(edit self, filed: Pupil) {
  proved require every _, skill in @skills { skill.is_signed() }
  proved require filed.has_a_latest_slip_of_each_kind()
  claim identical(self, Pupil { ..old self, skills: @skills })
  claim has_skills_of_both(self, old self, filed) and @has_heard_skills(filed)
  claim if (old self).has_heard(filed) { @has_the_skills_of(old self) }

  for difficulty, skill in filed.skills {
    invariant every kind: Difficulty {
      if filed.skills.get(kind) is some(done) and not _rest.has(kind) {
        identical(@skills.get(kind), some((old self).skill(kind).merged(done)))
      } else {
        identical(@skills.get(kind), (old @skills).get(kind))
      }
    }

    invariant every kind, done in filed.skills {
      _rest.has(kind) or (@skills.get(kind) is some(mine) and mine.has_heard(done))
    }

    // A skill that has heard the file's is left as it is.
    invariant if (old self).has_heard(filed) { @has_the_skills_of(old self) }

    prove skill.slips.is_empty() or skill.latest_slip?.difficulty == difficulty
    prove @skill(difficulty).slips.covers(skill.slips)
      or skill.latest_slip?.difficulty == difficulty
    @skills[difficulty] = @skill(difficulty).merged(skill)
  }
}

fn Pupil.go_on_from(edit self, filed: Pupil) {
  there = filed.history
  self = Pupil {
    ..filed,
    name: @name,
    solved: @solved,
    self_corrections: @self_corrections,
    skills: @skills,
    history: History {
      ..@history,
      path: there.path,
      levels: there.levels,
      assignments: there.assignments,
      set_aside: there.set_aside,
    },
  }
}

// A choice is applied as if it were made now, but keeps its name, so it can't come back as new.
fn Pupil.follow_choices(edit self, other: Pupil, seed: Size) {
  claim identical(@skills, old @skills) and @name == old @name
  claim @solved == old @solved and @self_corrections == old @self_corrections
  claim identical(@history, History {
    ..old @history,
    levels: @history.levels,
    assignments: @history.assignments,
    set_aside: @history.set_aside,
  })

  claim if old @work.is_begun() { identical(@work, old @work) }
  claim if (old self).has_a_fair_assignment() {
    is_the_same = @history.assignments.latest == (old @history).assignments.latest
    @problems_left() == if is_the_same { (old self).problems_left() } else { 3 }
  }

  claim @history.has_heard_choices(other.history) and @history.has_heard_choices(old @history)
  claim if (old @history).has_heard_choices(other.history) { identical(self, old self) }

  var history = copy @history
  due = other.assigned_work()
  if history.levels.merge(other.history.levels, true) { @change_level(other.level, seed) }
  if history.assignments.merge(other.history.assignments, due is not none) and due is some(given) {
    if @is_on_assignment() and not @work.is_untouched() {
      history.set_aside = @history.assignments.latest
    }

    @assign(given.target, seed)
  }

  @history = history
}
