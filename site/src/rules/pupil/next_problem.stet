// Which problem she gets next, and when the one in front of her gives way.
part of pupil

// An unfinished problem stays, so that pressing Next twice doesn't use up an assigned one.
pub fn Pupil.go_on(edit self, seed: Size) {
  claim @skills == old @skills
  claim if not old @work.is_finished() { identical(self, old self) }
  claim if old @work.is_finished() { @work.lines.is_empty() and @work.slips.is_empty() }

  // The teacher's problems come first, and then those for a slip that she's still practicing.
  claim if old @work.is_finished() {
    if old @waiting is some(assigned) {
      @reason == :teacher
        and @target == assigned.target
        and (@waiting is none) == (assigned.count <= 1)
        and (@waiting is not some(rest)
          or (rest.target == assigned.target and rest.count == assigned.count - 1))
    } else if any _, skill in @skills { skill.clean_problems_needed > 0 } {
      @reason == :own_slip and any _, skill in @skills { is_practice_for(skill, @target) }
    } else {
      @reason == :variety
    }
  }

  claim if old @work.is_finished() and @reason != :teacher { @target.level == old @level }

  // She's given a problem of the teacher's just when the desk shows one to do, and it's one of
  // those.
  claim if old @work.is_finished() and (old self).has_a_fair_assignment() {
    (@reason == :teacher) == ((old self).assigned_work() is not none)
      and @assigned_work() == (old self).assigned_work()
  }

  if @work.is_finished() { @start_next(seed) }
}

spec fn is_practice_for(skill: Skill, target: Target) -> Bool {
  skill.clean_problems_needed > 0
    and skill.latest_slip is some(slip)
    and target == Target.near(target.level, slip.difficulty, slip.index)
}

// A level that she picks herself, or that comes in a file, takes away no problem that's begun.
pub fn Pupil.change_level(edit self, level: Level, seed: Size) {
  claim @has_the_counts_of(old self) and @level == level
  claim if old @work.is_begun() or old @reason == :teacher { identical(@work, old @work) }
  claim if (old self).has_a_fair_assignment() { @assigned_work() == (old self).assigned_work() }

  @level = level
  @history.levels.has_unsigned = true
  if @work.is_untouched() and @reason != :teacher { @start_next(seed) }
}

// A level that's set on the desk also takes away one that's too hard.
pub fn Pupil.set_level_as_teacher(edit self, level: Level, seed: Size) {
  claim @has_the_counts_of(old self) and @level == level
  claim if (old self).has_a_fair_assignment() { @assigned_work() == (old self).assigned_work() }

  // No accepted step is taken away, and nor is a problem that the teacher gave.
  claim if old @work.lines.size > 0 or old @reason == :teacher { identical(@work, old @work) }

  // She isn't left on any other problem that's above her level, and only such a one is taken away.
  claim @work.lines.size > 0 or @reason == :teacher or Int(@target.level) <= Int(level)
  claim if old @work.is_begun() and Int(old @target.level) <= Int(level) {
    identical(@work, old @work)
  }

  @change_level(level, seed)
  is_too_hard = Int(@target.level) > Int(level)
  if is_too_hard and @work.lines.is_empty() and @reason != :teacher { @start_next(seed) }
}

spec fn Pupil.has_the_counts_of(self, before: Pupil) -> Bool {
  identical(@skills, before.skills)
    and @solved == before.solved
    and @self_corrections == before.self_corrections
}

fn Pupil.start_next(edit self, seed: Size) {
  // The problem that was in front of her goes, so what's left is what was waiting.
  claim if (old self).has_a_fair_assignment() { @problems_left() == ((old @waiting)?.count else 0) }

  if @waiting.take() is some(assigned) {
    if assigned.count > 1 { @waiting = Waiting { ..assigned, count: assigned.count - 1 } }

    @start(assigned.target, :teacher, seed)
  } else if @weakest_skill()?.latest_slip is some(slip) {
    @start(Target.near(@level, slip.difficulty, slip.index), :own_slip, seed)
  } else {
    @start(varied_target(@level, @solved, seed), :variety, seed)
  }
}

fn Pupil.start(edit self, target: Target, reason: Reason, seed: Size) {
  // However she comes by a problem, it's at her level unless the teacher chose it, and practice is
  // built around a slip that she made.
  proved require reason == :teacher or target.level == @level
  proved require reason != :own_slip or any _, skill in @skills { is_practice_for(skill, target) }

  @work = Work(build(target, seed))
  @target = target
  @reason = reason
  @is_left_over = false
}

fn Pupil.weakest_skill(self) -> Skill? {
  shaky = @skills.values().filter(skill => skill.clean_problems_needed > 0)
  shaky.max_by(skill => (skill.open_slips, skill.clean_problems_needed))
}

// A child with nothing to mend meets each difficulty in turn.
fn varied_target(level: Level, solved: Size, seed: Size) -> Target {
  Target.near(level, Difficulty.all[solved % Difficulty.all.size], seed % level.step_count)
}
