// One child: the problem that she's on, how she's doing, and which problem she should get next.
import json { Json }
import ./builder { Level, Target, build }
import ./difficulty { Difficulty }
import ./division { Problem }
import ./draft { Stroke }
import ./history { History }
import ./marking { Attempt, Mark, is_blamed, is_fair, is_right, mark }
import ./skill { Skill }
import ./tally { Source }
import ./work { Slip, Work, after_handing_in }

pub type Name = Text where 1 <= it.char_count() <= 30

pub const problems_in_an_assignment = 3

pub type Reason = variety | own_slip | teacher
pub Reason is Json

pub data Assignment is Json { target: Target, left: Size }

pub type Pupil {
  pub readonly name: Name,
  pub readonly level: Level,
  pub readonly work: Work,
  pub readonly target: Target,
  pub readonly reason: Reason = :variety,
  // The teacher's problems that haven't been put in front of her yet.
  pub readonly assignment: Assignment? = none,
  // A file cut her assignment short, and the problem in front of her isn't one of what's left.
  is_left_over: Bool = false,
  pub readonly solved: Size = 0,
  pub readonly self_corrections: Size = 0,
  skills: Map<Difficulty, Skill> = Map(),
  pub readonly history: History = History {},
}
  // The problem in front of a child always contains the difficulty that it's said to.
  claim @target.difficulty.is_at(@work.problem, @target.index)
  // It's also the size of the level that it was built for.
  claim @work.problem.step_count() == @target.level.step_count
  claim @target.level.lowest_divisor <= @work.problem.divisor <= @target.level.highest_divisor
  // A skill that she's practicing has a slip of its own kind, to show and to build problems from.
  claim every difficulty, skill in @skills {
    (skill.open_slips == 0 and skill.explained_slips == 0 and skill.clean_problems_needed == 0)
      or skill.latest_slip?.difficulty == difficulty
  }
  // Nothing that she or the teacher does makes her another child, or takes a solved problem away.
  claim every pub method { @name == old @name and @solved >= old @solved }

pub Pupil is Json

pub fn Pupil.new(name: Name, level: Level, seed: Size) -> Pupil {
  claim every difficulty: Difficulty { result.skill(difficulty) == Skill {} }

  target = varied_target(level, 0, seed)
  Pupil { name, level, target, work: Work(build(target, seed)) }
}

pub fn Pupil.skill(self, difficulty: Difficulty) -> Skill { @skills.get(difficulty) else Skill {} }

pub fn Pupil.write(edit self, stroke: Stroke) {
  claim identical(self, Pupil { ..old self, work: @work })
  claim are_judged_alike(self, old self)

  @work.write(stroke)
}

// Whether handing the step in now would finish a problem that contains the difficulty, with no slip
// of that kind along the way. For zeros, she mustn't have been told the digit of one either.
spec fn ends_a_clean_problem(work: Work, difficulty: Difficulty) -> Bool {
  require not work.is_finished()

  problem = work.problem
  work.lines.size == problem.step_count() - 1
    and is_right(problem.step(work.lines.size), work.draft.attempt())
    and (any index in 0..problem.step_count() { difficulty.is_at(problem, index) })
    and (every slip in work.slips { slip.difficulty != difficulty })
    and (difficulty != :zero or every slip in work.slips {
      slip.step().digit() > 0 or slip.difficulty is :product | :subtraction
    })
}

pub fn Pupil.hand_in(edit self) -> Mark {
  require not @work.is_finished()
  spec asked = old @work.problem.step(old @work.lines.size)
  spec handed_in = old @work.draft.attempt()

  // The teacher's counts only go up for a slip that's there in the step as it was handed in.
  claim every difficulty: Difficulty {
    if @skill(difficulty).open_slips > (old self).skill(difficulty).open_slips {
      is_fair(difficulty, asked, handed_in) and not is_right(asked, handed_in)
    }
  }

  // A step that's right never sets her back, whatever she tried first.
  claim if is_right(asked, handed_in) {
    every difficulty: Difficulty {
      (before, after) = ((old self).skill(difficulty), @skill(difficulty))
      after.clean_problems_needed <= before.clean_problems_needed
        and after.latest_slip == before.latest_slip
        and (before.standing() != :steady or after.standing() == :steady)
    }
  }

  // A 0 that the coach had to lead her to is no sign that she can manage zeros.
  claim if is_right(asked, handed_in) and @skill(:zero) != (old self).skill(:zero) {
    every slip in old @work.slips {
      slip.step().partial >= slip.problem.divisor or slip.difficulty is :product | :subtraction
    }
  }

  // A new slip is counted, a clean problem is credited, and nothing else changes a skill.
  claim every difficulty: Difficulty {
    before = (old self).skill(difficulty)
    if (old @work).has_new_slip(difficulty) {
      slip = Slip {
        problem: old @work.problem,
        index: old @work.lines.size,
        difficulty,
        attempt: handed_in,
      }

      identical(@skill(difficulty), before.after_slip(slip))
    } else if ends_a_clean_problem(old @work, difficulty) {
      identical(@skill(difficulty), before.after_clean_problem())
    } else {
      identical(@skill(difficulty), before)
    }
  }

  // Her paper is marked by `Work.hand_in`, which remembers her tries.
  claim identical(@work, after_handing_in(old @work))
  claim (result == :right) == is_right(asked, handed_in)
  claim @solved == old @solved + (if @work.is_finished() { 1 } else { 0 })

  // Finishing a problem of her assignment takes one off what's to do, and nothing else here does.
  claim @to_do()
    == (old self).to_do()
      - (if @work.is_finished() and (old self).is_on_assignment() { 1 } else { 0 })

  if @work.new_slip() is some(slip) {
    @skills[slip.difficulty] = @skill(slip.difficulty).after_slip(slip)
  }

  is_repeat = @work.unmended_slip() is not none
  verdict = @work.hand_in()
  if verdict != :unfinished and not is_repeat { @history.has_unsigned_step = true }
  if @work.is_finished() { @give_credit() }
  verdict
}

fn Pupil.give_credit(edit self) {
  claim every difficulty: Difficulty {
    before = (old self).skill(difficulty)
    is_clean = difficulty.is_in(@work.problem) and not @work.has_stumbled_on(difficulty)
    identical(@skill(difficulty), if is_clean { before.after_clean_problem() } else { before })
  }

  claim identical(@work, old @work) and @solved == old @solved + 1

  @solved += 1
  @self_corrections += @work.self_corrections()
  for done, difficulty in Difficulty.all {
    invariant every other: Difficulty {
      before = (old self).skill(other)
      is_credited =
        Int(other) < done and other.is_in(@work.problem) and not @work.has_stumbled_on(other)
      identical(@skill(other), if is_credited { before.after_clean_problem() } else { before })
    }

    if difficulty.is_in(@work.problem) and not @work.has_stumbled_on(difficulty) {
      @skills[difficulty] = @skill(difficulty).after_clean_problem()
    }
  }
}

// An unfinished problem stays, so that pressing Next twice doesn't use up an assigned one.
pub fn Pupil.go_on(edit self, seed: Size) {
  claim @skills == old @skills
  claim if not old @work.is_finished() { identical(self, old self) }
  claim if old @work.is_finished() { @work.lines.is_empty() and @work.slips.is_empty() }

  // The teacher's problems come first, and then those for a slip that she's still practicing.
  claim if old @work.is_finished() {
    if old @assignment is some(assigned) {
      @reason == :teacher
        and @target == assigned.target
        and (@assignment is none) == (assigned.left <= 1)
        and (@assignment is not some(rest)
          or (rest.target == assigned.target and rest.left == assigned.left - 1))
    } else if any _, skill in @skills { skill.clean_problems_needed > 0 } {
      @reason == :own_slip and any _, skill in @skills { is_practice_for(skill, @target) }
    } else {
      @reason == :variety
    }
  }

  claim if old @work.is_finished() and @reason != :teacher { @target.level == old @level }

  // She's given a problem of the teacher's just when the desk shows one to do, and it's one of
  // those.
  claim if old @work.is_finished() and (old self).has_a_fair_assignment() {
    (@reason == :teacher) == ((old self).assigned_work() is not none)
      and @assigned_work() == (old self).assigned_work()
  }

  if @work.is_finished() { @start_next(seed) }
}

spec fn is_practice_for(skill: Skill, target: Target) -> Bool {
  skill.clean_problems_needed > 0
    and skill.latest_slip is some(slip)
    and target == Target.near(target.level, slip.difficulty, slip.index)
}

pub spec fn Pupil.has_had_explained(self, difficulty: Difficulty, before: Pupil) -> Bool {
  was = before.skill(difficulty)
  @differs_only_in(difficulty, before) and identical(@skill(difficulty), Skill {
    ..was,
    open_slips: 0,
    explained_slips: was.open_slips,
    cleared_otherwise: none,
  })
}

pub fn Pupil.note_explanation(edit self, difficulty: Difficulty) {
  claim @has_had_explained(difficulty, old self)

  @skills[difficulty] = @skill(difficulty).after_explanation()
}

pub spec fn Pupil.is_put_back(self, before: Pupil, difficulty: Difficulty) -> Bool {
  @differs_only_in(difficulty, before)
    and identical(@skill(difficulty), before.skill(difficulty).after_putting_back())
}

// Her problem, her counts, her history and her other difficulties are all the same.
pub spec fn Pupil.differs_only_in(self, difficulty: Difficulty, before: Pupil) -> Bool {
  identical(self, Pupil { ..before, skills: @skills }) and every other: Difficulty {
    other == difficulty or identical(@skill(other), before.skill(other))
  }
}

pub fn Pupil.put_back(edit self, difficulty: Difficulty) {
  claim @is_put_back(old self, difficulty)

  @skills[difficulty] = @skill(difficulty).after_putting_back()
}

pub fn Pupil.assign(edit self, target: Target, seed: Size) {
  claim @skills == old @skills
  claim if old @work.is_begun() { identical(@work, old @work) }

  claim @assigned_work() == Assignment { target, left: 3 }

  // She has three to do, of which the first may be in front of her at once.
  claim if old @work.is_begun() {
    @assignment == Assignment { target, left: 3 }
  } else {
    @reason == :teacher and @target == target and @assignment == Assignment { target, left: 2 }
  }

  @assignment = Assignment { target, left: problems_in_an_assignment }
  @history.assignments.has_unsigned = true
  if @work.is_untouched() { @start_next(seed) }
}

// What's left of the teacher's latest assignment, counting the problem that she's on.
pub fn Pupil.assigned_work(self) -> Assignment? {
  left = @to_do()
  if left > 0 {
    Assignment { target: @assignment?.target else @target, left }
  } else {
    none
  }
}

fn Pupil.to_do(self) -> Int {
  (@assignment?.left else 0) + (if @is_on_assignment() { 1 } else { 0 })
}

fn Pupil.done(self) -> Int { problems_in_an_assignment - @to_do() }

// Only a class or a file that was edited by hand could have any other.
pub fn Pupil.has_a_fair_assignment(self) -> Bool {
  1 <= (@assignment?.left else 1) <= problems_in_an_assignment
}

// While all three are waiting, a problem of the same kind is from an earlier assignment.
fn Pupil.is_on_assignment(self) -> Bool {
  @reason == :teacher
    and not (@is_left_over or @work.is_finished())
    and (@assignment is not some(rest)
      or (rest.target == @target and rest.left < problems_in_an_assignment))
}

// A level that she picks herself, or that comes in a file.
pub fn Pupil.set_level(edit self, level: Level, seed: Size) {
  claim @has_the_counts_of(old self) and @level == level
  claim if old @work.is_begun() or old @reason == :teacher { identical(@work, old @work) }
  claim if (old self).has_a_fair_assignment() { @assigned_work() == (old self).assigned_work() }

  @level = level
  @history.levels.has_unsigned = true
  if @work.is_untouched() and @reason != :teacher { @start_next(seed) }
}

// A level that the teacher sets on the desk.
pub fn Pupil.place_at(edit self, level: Level, seed: Size) {
  claim @has_the_counts_of(old self) and @level == level
  claim if (old self).has_a_fair_assignment() { @assigned_work() == (old self).assigned_work() }

  // No accepted step is taken away, and nor is a problem that the teacher gave.
  claim if old @work.lines.size > 0 or old @reason == :teacher { identical(@work, old @work) }

  // She isn't left on any other problem that's above her level, and only such a one is taken away.
  claim @work.lines.size > 0 or @reason == :teacher or Int(@target.level) <= Int(level)
  claim if old @work.is_begun() and Int(old @target.level) <= Int(level) {
    identical(@work, old @work)
  }

  @set_level(level, seed)
  is_too_hard = Int(@target.level) > Int(level)
  if is_too_hard and @work.lines.is_empty() and @reason != :teacher { @start_next(seed) }
}

spec fn Pupil.has_the_counts_of(self, before: Pupil) -> Bool {
  identical(@skills, before.skills)
    and @solved == before.solved
    and @self_corrections == before.self_corrections
}

fn Pupil.start_next(edit self, seed: Size) {
  if @assignment.take() is some(assigned) {
    if assigned.left > 1 {
      @assignment = Assignment { ..assigned, left: assigned.left - 1 }
    }

    @start(assigned.target, :teacher, seed)
  } else if @weakest_skill()?.latest_slip is some(slip) {
    @start(Target.near(@level, slip.difficulty, slip.index), :own_slip, seed)
  } else {
    @start(varied_target(@level, @solved, seed), :variety, seed)
  }
}

fn Pupil.start(edit self, target: Target, reason: Reason, seed: Size) {
  // However she comes by a problem, it's at her level unless the teacher chose it, and practice is
  // built around a slip that she made.
  proved require reason == :teacher or target.level == @level
  proved require reason != :own_slip or any _, skill in @skills { is_practice_for(skill, target) }

  @work = Work(build(target, seed))
  @target = target
  @reason = reason
  @is_left_over = false
}

fn Pupil.weakest_skill(self) -> Skill? {
  shaky = @skills.values().filter(skill => skill.clean_problems_needed > 0)
  shaky.max_by(skill => (skill.open_slips, skill.clean_problems_needed))
}

// A child with nothing to mend meets each difficulty in turn.
fn varied_target(level: Level, solved: Size, seed: Size) -> Target {
  Target.near(level, Difficulty.all[solved % Difficulty.all.size], seed % level.step_count)
}

// An earlier release didn't note her marked steps, but they leave their traces.
fn Pupil.has_unsigned_step(self) -> Bool {
  has_traces = @solved > 0
    or not @work.lines.is_empty()
    or @skills.any((_, skill) => skill.latest_slip is not none)
  @history.has_unsigned_step or (has_traces and @history.path.total() == 0)
}

// Nor did it note an assignment, though one may still be waiting.
fn Pupil.has_unsigned_assignment(self) -> Bool {
  @history.assignments.has_unsigned
    or (@assigned_work() is not none and @history.assignments.latest is none)
}

// Whether her history accounts for all that she has done.
pub fn Pupil.is_signed(self) -> Bool {
  @history.solved.total() == @solved
    and @history.self_corrections.total() == @self_corrections
    and not (@has_unsigned_step() or @has_unsigned_assignment() or @history.levels.has_unsigned)
    and @skills.all((_, skill) => skill.is_signed())
}

// Enters what has happened to her here in her history, under this copy's name.
pub fn Pupil.sign(edit self, source: Source) {
  claim @history.solved.total() == @solved
    and @history.self_corrections.total() == @self_corrections
  claim identical(self, Pupil { ..old self, skills: @skills, history: @history })
  claim every difficulty: Difficulty {
    (before, after) = ((old self).skill(difficulty), @skill(difficulty))
    identical(after, Skill {
      ..before,
      slips: after.slips,
      cleared: after.cleared,
      unsigned_slips: 0,
      clearings: after.clearings,
      cleared_otherwise: after.cleared_otherwise,
      has_unsigned_put_back: false,
    })
  }

  // It gives no other copy's work to this one, or this one's to another.
  claim every other: Source {
    other == source or @history.solved.share(other) == (old @history).solved.share(other)
  }

  @history.self_corrections.add(source, @self_corrections - @history.self_corrections.total())
  if @has_unsigned_step() { @history.path.add(source, 1) }
  @history.has_unsigned_step = false
  if @history.levels.has_unsigned { @history.levels.sign(source) }
  if @has_unsigned_assignment() { @history.assignments.sign(source) }
  @history.sign_solved(source, @solved - @history.solved.total(), @done())
  for _, edit skill in @skills { skill = skill.signed(source) }
}

pub spec fn Pupil.has_heard(self, filed: Pupil) -> Bool {
  @history.solved.covers(filed.history.solved)
    and @history.self_corrections.covers(filed.history.self_corrections)
    and not filed.history.carries_on_from(@history)
    and @history.has_heard_choices(filed.history)
    and @history.ledger.has_heard(filed.history.ledger, @history.assignments.replaced)
    and @has_heard_skills(filed)
}

spec fn Pupil.has_heard_skills(self, filed: Pupil) -> Bool {
  every difficulty, skill in filed.skills {
    @skills.get(difficulty) is some(mine) and mine.has_heard(skill)
  }
}

// Takes in her copy from a file.
pub fn Pupil.merge(edit self, filed: Pupil, seed: Size) {
  require @is_signed() and filed.is_signed() and filed.has_a_latest_slip_of_each_kind()
  spec hers = if filed.history.carries_on_from(old @history) { filed } else { old self }

  // Each solved problem and each own fix counts once.
  claim @solved == @history.solved.total()
    and @self_corrections == @history.self_corrections.total()
  claim every source: Source {
    (here, there) = (old @history, filed.history)
    @history.solved.share(source) == max(here.solved.share(source), there.solved.share(source))
      and @history.self_corrections.share(source)
        == max(here.self_corrections.share(source), there.self_corrections.share(source))
  }

  claim has_skills_of_both(self, old self, filed)

  // The teacher's choices don't take away a problem that's begun.
  claim if hers.work.is_begun() { identical(@work, hers.work) }

  // The desk shows no more than is left. Her assignment never gets longer, and isn't cut any
  // further.
  claim @history == old @history or @to_do() <= @left_by_history()
  claim if @history != old @history and hers.has_a_fair_assignment() {
    is_the_same = @history.assignments.latest == hers.history.assignments.latest
    @to_do() == min(if is_the_same { hers.to_do() } else { 3 }, @left_by_history())
  }

  // The same copy again changes nothing.
  claim @has_heard(filed)
  claim if (old self).has_heard(filed) {
    identical(self, Pupil { ..old self, skills: @skills }) and @has_the_skills_of(old self)
  }

  known = copy @history
  @merge_skills(filed)
  @history.solved.merge(filed.history.solved)
  @history.self_corrections.merge(filed.history.self_corrections)
  @solved = @history.solved.total()
  @self_corrections = @history.self_corrections.total()

  if filed.history.carries_on_from(@history) {
    left_behind = copy self
    @go_on_from(filed)
    @follow_choices(left_behind, seed)
  } else {
    @follow_choices(filed, seed)
  }

  @history.ledger.merge(filed.history.ledger, @history.assignments.replaced)

  // A file that an earlier release brought in is still nothing new, though more is read from it
  // now.
  if @history == known { return }
  if filed.history.floor(filed.done()) is some(floor) { @history.ledger.raise_to(floor) }
  @shorten_assignment(seed)
}

fn Pupil.has_a_latest_slip_of_each_kind(self) -> Bool {
  @skills.all((kind, skill) => skill.slips.is_empty() or skill.latest_slip?.difficulty == kind)
}

spec fn Pupil.has_the_skills_of(self, other: Pupil) -> Bool {
  every difficulty: Difficulty {
    identical(@skills.get(difficulty), other.skills.get(difficulty))
  }
}

spec fn has_skills_of_both(both: Pupil, here: Pupil, filed: Pupil) -> Bool {
  every difficulty: Difficulty {
    if filed.skills.get(difficulty) is some(skill) {
      identical(both.skills.get(difficulty), some(here.skill(difficulty).merged(skill)))
    } else {
      identical(both.skills.get(difficulty), here.skills.get(difficulty))
    }
  }
}

fn Pupil.merge_skills(edit self, filed: Pupil) {
  proved require every _, skill in @skills { skill.is_signed() }
  proved require filed.has_a_latest_slip_of_each_kind()
  claim identical(self, Pupil { ..old self, skills: @skills })
  claim has_skills_of_both(self, old self, filed) and @has_heard_skills(filed)
  claim if (old self).has_heard(filed) { @has_the_skills_of(old self) }

  for difficulty, skill in filed.skills {
    invariant every kind: Difficulty {
      if filed.skills.get(kind) is some(done) and not _rest.has(kind) {
        identical(@skills.get(kind), some((old self).skill(kind).merged(done)))
      } else {
        identical(@skills.get(kind), (old @skills).get(kind))
      }
    }

    invariant every kind, done in filed.skills {
      _rest.has(kind) or (@skills.get(kind) is some(mine) and mine.has_heard(done))
    }

    // A skill that has heard the file's is left as it is.
    invariant if (old self).has_heard(filed) { @has_the_skills_of(old self) }

    prove skill.slips.is_empty() or skill.latest_slip?.difficulty == difficulty
    prove @skill(difficulty).slips.covers(skill.slips)
      or skill.latest_slip?.difficulty == difficulty
    @skills[difficulty] = @skill(difficulty).merged(skill)
  }
}

fn Pupil.go_on_from(edit self, filed: Pupil) {
  there = filed.history
  self = Pupil {
    ..filed,
    name: @name,
    solved: @solved,
    self_corrections: @self_corrections,
    skills: @skills,
    history: History {
      ..@history,
      path: there.path,
      levels: there.levels,
      assignments: there.assignments,
      set_aside: there.set_aside,
    },
  }
}

// A choice is applied as if it were made now, but keeps its name, so it can't come back as new.
fn Pupil.follow_choices(edit self, other: Pupil, seed: Size) {
  claim identical(@skills, old @skills) and @name == old @name
  claim @solved == old @solved and @self_corrections == old @self_corrections
  claim identical(@history, History {
    ..old @history,
    levels: @history.levels,
    assignments: @history.assignments,
    set_aside: @history.set_aside,
  })

  claim if old @work.is_begun() { identical(@work, old @work) }
  claim if (old self).has_a_fair_assignment() {
    is_the_same = @history.assignments.latest == (old @history).assignments.latest
    @to_do() == if is_the_same { (old self).to_do() } else { 3 }
  }

  claim @history.has_heard_choices(other.history) and @history.has_heard_choices(old @history)
  claim if (old @history).has_heard_choices(other.history) { identical(self, old self) }

  var history = copy @history
  due = other.assigned_work()
  if history.levels.merge(other.history.levels, true) { @set_level(other.level, seed) }
  if history.assignments.merge(other.history.assignments, due is not none) and due is some(given) {
    if @is_on_assignment() and not @work.is_untouched() {
      history.set_aside = @history.assignments.latest
    }

    @assign(given.target, seed)
  }

  @history = history
}

// What her history leaves of her latest assignment, with the work of every device that it knows of.
fn Pupil.left_by_history(self) -> Size {
  latest = @history.assignments.latest else return 0
  if latest.is_in(@history.assignments.replaced) { return 0 }
  max(0, problems_in_an_assignment - @history.ledger.done(latest))
}

fn Pupil.shorten_assignment(edit self, seed: Size) {
  claim @to_do() == min((old self).to_do(), @left_by_history())
  claim identical(@history, old @history) and identical(@skills, old @skills) and @name == old @name
  claim @solved == old @solved and @self_corrections == old @self_corrections
  claim if old @work.is_begun() { identical(@work, old @work) }

  // A problem of an assignment that's over gives way, unless it's begun.
  claim if (old self).to_do() > 0 and @to_do() == 0 {
    @assignment is none and (@reason != :teacher or @work.is_begun())
  }

  left = @left_by_history()
  due = @assigned_work() else return
  if due.left <= left { return }

  @is_left_over = left == 0 or not @is_on_assignment()
  waiting = if @is_left_over { left } else { left - 1 }
  @assignment = if waiting > 0 { Assignment { ..due, left: waiting } } else { none }
  if @is_left_over and @work.is_untouched() { @start_next(seed) }
}

// An earlier release was left this pupil, and has saved her as `found`. She goes on from there,
// with what it dropped put back. `signer` is the name that it would sign with, if it kept her
// history.
pub fn Pupil.take_in_visit(edit self, found: Pupil, signer: Source?) {
  require found.solved >= @solved
  claim @solved == found.solved and @work.problem == found.work.problem

  var skills = @skills
  for difficulty, skill in found.skills {
    // No release forgets a slip, unless it began again from an older class.
    if skill.latest_slip?.difficulty == difficulty or @skill(difficulty).latest_slip is none {
      skills[difficulty] = @skill(difficulty).after_visit(skill, signer)
    }
  }

  is_same_problem = found.work.problem == @work.problem
  var now = Pupil {
    ..found,
    name: @name,
    work: @work.after_visit(found.work),
    is_left_over: found.is_left_over or (@is_left_over and is_same_problem),
    skills,
  }

  if signer is none {
    now.history = @history_leading_to(now)
  } else {
    now.history.ledger.merge(@history.ledger, now.history.assignments.replaced)
    if is_same_problem and now.history.set_aside is none and now.history.solved == @history.solved {
      now.history.set_aside = @history.set_aside
    }
  }

  self = now
}

// Her history, with a note of what must have happened since, for the next signing.
fn Pupil.history_leading_to(self, now: Pupil) -> History {
  var history = @history
  has_marks = not (now.work.lines.is_empty() and now.work.slips.is_empty())
  if now.solved > @solved or (has_marks and not now.work.is_marked_as(@work)) {
    history.has_unsigned_step = true
  }

  if now.level != @level { history.levels.has_unsigned = true }
  if now.assigned_work() is some(due)
      and (due.left > @to_do() or @assigned_work()?.target != due.target) {
    history.assignments.has_unsigned = true
  }

  history
}

// She has solved `count` more in the first release, beginning with `first`.
pub fn Pupil.add_solved(edit self, count: Size, first: Problem?) {
  claim @solved == old @solved + count

  @solved += count
  if count > 0 and first == @work.problem and not @work.is_finished() {
    @history.has_unsigned_step = true
    @start_next(@solved)
  }
}

// Two children who have handed in the same are judged the same, whatever each of them has rubbed
// out, at this step or at an earlier one. So it can't cost a child a standing, or a clean problem.
pub proof fn rubbing_out_is_never_judged(tidy: Pupil, messy: Pupil) {
  require are_judged_alike(tidy, messy) and not tidy.work.is_finished()
  require tidy.work.draft.attempt() == messy.work.draft.attempt()

  claim if after_marking(tidy) returns one {
    if after_marking(messy) returns other { are_judged_alike(one, other) }
  }

  prove every difficulty: Difficulty {
    tidy.work.has_new_try(difficulty) == messy.work.has_new_try(difficulty)
      and tidy.work.has_new_slip(difficulty) == messy.work.has_new_slip(difficulty)
  }
}

// This leaves out the draft and the digits that were given up, which is all that writing changes.
spec fn are_judged_alike(one: Pupil, other: Pupil) -> Bool {
  one.work.problem == other.work.problem
    and one.work.lines.size == other.work.lines.size
    and one.work.slips == other.work.slips
    and one.work.flagged?.attempt == other.work.flagged?.attempt
    and one.solved == other.solved
    and every difficulty: Difficulty {
      identical(one.skill(difficulty), other.skill(difficulty))
        and one.work.tries_of(difficulty) == other.work.tries_of(difficulty)
    }
}

fn after_marking(take pupil: Pupil) -> Pupil {
  require not pupil.work.is_finished()

  _ = pupil.hand_in()
  pupil
}

// A child who hands in three different wrong tries of one kind at a step is then on the teacher's
// list for it, however she was doing before, and whatever else she hands in between them.
pub proof fn a_stuck_child_is_heard(before: Pupil, turns: [List<Stroke>], difficulty: Difficulty) {
  require not before.work.is_finished()

  claim if struggle(before, turns, difficulty) returns (after, tries) {
    tries.size < 3 or after.skill(difficulty).standing() == :needs_explanation
  }
}

// At each turn she writes and hands in, for as long as the step is wrong. Also returns her
// different tries of one kind, without the one that had been turned down before these turns.
fn struggle(
  take pupil: Pupil,
  turns: [List<Stroke>],
  difficulty: Difficulty,
) -> (Pupil, Set<Attempt>) {
  require not pupil.work.is_finished()
  claim result.0.skill(difficulty).open_slips >= result.1.size - 1

  turned_down = copy pupil.work.flagged?.attempt
  var tries = Set<Attempt>()
  for strokes in turns {
    // Only one of them is free.
    invariant pupil.skill(difficulty).open_slips
      >= tries.size - (if pupil.work.tries_of(difficulty) >= 2 { 1 } else { 0 })

    // So a try that isn't among them yet is a new one.
    invariant if pupil.work.flagged?.attempt is some(last) and turned_down != last {
      tries.has(last) or not is_blamed(difficulty, pupil.work.problem, pupil.work.lines.size, last)
    }

    for stroke in strokes { pupil.write(stroke) }
    attempt = pupil.work.draft.attempt()
    verdict = mark(pupil.work.problem, pupil.work.lines.size, attempt)
    if verdict == :right { break }
    spec before = pupil
    _ = pupil.hand_in()
    prove pupil.work.problem == before.work.problem
      and pupil.work.lines.size == before.work.lines.size
    prove pupil.work.tries_of(difficulty)
      == before.work.tries_of(difficulty)
        + (if before.work.has_new_try(difficulty) { 1 } else { 0 })
    prove pupil.skill(difficulty).open_slips
      == before.skill(difficulty).open_slips
        + (if before.work.has_new_slip(difficulty) { 1 } else { 0 })

    if verdict == :slip(difficulty) and turned_down != attempt { _ = tries.add(attempt) }
  }

  (pupil, tries)
}
