// One child: the problem that she's on, and how she's doing. Each larger job is a part, in pupil/.
import json { Json }
import ./assignment { Assignment, Waiting, problems_in_an_assignment }
import ./builder { Level, Target, build }
import ./difficulty { Difficulty }
import ./division { Problem }
import ./draft { Stroke }
import ./history { History }
import ./marking { Attempt, Mark, is_blamed, is_fair, is_right, mark }
import ./releases/release { Release }
import ./skill { Skill }
import ./tally { Source }
import ./work { Slip, Work, after_handing_in }

part pupil/credit, pupil/next_problem, pupil/assigned, pupil/signing, pupil/merging
part releases/pupil_after_visit, pupil/fairness

pub type Name = Text where 1 <= it.char_count() <= 30

pub type Reason = variety | own_slip | teacher
pub Reason is Json

pub type Pupil {
  pub readonly name: Name,
  pub readonly level: Level,
  pub readonly work: Work,
  pub readonly target: Target,
  pub readonly reason: Reason = :variety,
  waiting: Waiting? = none,
  // A file cut her assignment short, and the problem in front of her isn't one of what's left.
  is_left_over: Bool = false,
  pub readonly solved: Size = 0,
  pub readonly self_corrections: Size = 0,
  skills: Map<Difficulty, Skill> = Map(),
  pub readonly history: History = History {},
}
  // The problem in front of a child always contains the difficulty that it's said to.
  claim @target.difficulty.is_at(@work.problem, @target.index)
  // It's also the size of the level that it was built for.
  claim @work.problem.step_count() == @target.level.step_count
  claim @target.level.lowest_divisor <= @work.problem.divisor <= @target.level.highest_divisor
  // A skill that she's practicing has a slip of its own kind, to show and to build problems from.
  claim every difficulty, skill in @skills {
    (skill.open_slips == 0 and skill.explained_slips == 0 and skill.clean_problems_needed == 0)
      or skill.latest_slip?.difficulty == difficulty
  }
  // Nothing that she or the teacher does makes her another child, or takes a solved problem away.
  claim every pub method { @name == old @name and @solved >= old @solved }

pub Pupil is Json { waiting as "assignment" }

pub fn Pupil.new(name: Name, level: Level, seed: Size) -> Pupil {
  claim every difficulty: Difficulty { result.skill(difficulty) == Skill() }

  target = varied_target(level, 0, seed)
  Pupil { name, level, target, work: Work(build(target, seed)) }
}

pub fn Pupil.skill(self, difficulty: Difficulty) -> Skill { @skills.get(difficulty) else Skill() }

pub fn Pupil.write(edit self, stroke: Stroke) {
  claim identical(self, Pupil { ..old self, work: @work })
  claim are_judged_alike(self, old self)

  @work.write(stroke)
}

pub spec fn Pupil.has_had_explained(self, difficulty: Difficulty, before: Pupil) -> Bool {
  was = before.skill(difficulty)
  @differs_only_in(difficulty, before)
    and identical(@skill(difficulty), was.recounted(open: 0, explained: was.open_slips))
}

pub fn Pupil.note_explanation(edit self, difficulty: Difficulty) {
  claim @has_had_explained(difficulty, old self)

  @skills[difficulty] = @skill(difficulty).after_explanation()
}

pub spec fn Pupil.is_put_back(self, before: Pupil, difficulty: Difficulty) -> Bool {
  @differs_only_in(difficulty, before)
    and identical(@skill(difficulty), before.skill(difficulty).after_putting_back())
}

// Her problem, her counts, her history and her other difficulties are all the same.
pub spec fn Pupil.differs_only_in(self, difficulty: Difficulty, before: Pupil) -> Bool {
  identical(self, Pupil { ..before, skills: @skills }) and every other: Difficulty {
    other == difficulty or identical(@skill(other), before.skill(other))
  }
}

pub fn Pupil.put_back(edit self, difficulty: Difficulty) {
  claim @is_put_back(old self, difficulty)

  @skills[difficulty] = @skill(difficulty).after_putting_back()
}
