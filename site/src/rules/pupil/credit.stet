// What a step that she hands in does to her skills and her counts.
part of pupil

// Whether handing the step in now would finish a problem that contains the difficulty, with no slip
// of that kind along the way. For zeros, she mustn't have been told the digit of one either.
spec fn ends_a_clean_problem(work: Work, difficulty: Difficulty) -> Bool {
  require not work.is_finished()

  problem = work.problem
  work.lines.size == problem.step_count() - 1
    and is_right(problem.step(work.lines.size), work.draft.attempt())
    and (any index in 0..problem.step_count() { difficulty.is_at(problem, index) })
    and (every slip in work.slips { slip.difficulty != difficulty })
    and (difficulty != :zero or every slip in work.slips {
      slip.step().digit() > 0 or slip.difficulty is :product | :subtraction
    })
}

pub fn Pupil.hand_in(edit self) -> Mark {
  require not @work.is_finished()
  spec asked = old @work.problem.step(old @work.lines.size)
  spec handed_in = old @work.draft.attempt()

  // The teacher's counts only go up for a slip that's there in the step as it was handed in.
  claim every difficulty: Difficulty {
    if @skill(difficulty).open_slips > (old self).skill(difficulty).open_slips {
      is_fair(difficulty, asked, handed_in) and not is_right(asked, handed_in)
    }
  }

  // A step that's right never sets her back, whatever she tried first.
  claim if is_right(asked, handed_in) {
    every difficulty: Difficulty {
      (before, after) = ((old self).skill(difficulty), @skill(difficulty))
      after.clean_problems_needed <= before.clean_problems_needed
        and after.latest_slip == before.latest_slip
        and (before.standing() != :steady or after.standing() == :steady)
    }
  }

  // A 0 that the coach had to lead her to is no sign that she can manage zeros.
  claim if is_right(asked, handed_in) and @skill(:zero) != (old self).skill(:zero) {
    every slip in old @work.slips {
      slip.step().partial >= slip.problem.divisor or slip.difficulty is :product | :subtraction
    }
  }

  // A new slip is counted, a clean problem is credited, and nothing else changes a skill.
  claim every difficulty: Difficulty {
    before = (old self).skill(difficulty)
    if (old @work).has_new_slip(difficulty) {
      slip = Slip {
        problem: old @work.problem,
        index: old @work.lines.size,
        difficulty,
        attempt: handed_in,
      }

      identical(@skill(difficulty), before.after_slip(slip))
    } else if ends_a_clean_problem(old @work, difficulty) {
      identical(@skill(difficulty), before.after_clean_problem())
    } else {
      identical(@skill(difficulty), before)
    }
  }

  // Her paper is marked by `Work.hand_in`, which remembers her tries.
  claim identical(@work, after_handing_in(old @work))
  claim (result == :right) == is_right(asked, handed_in)
  claim @solved == old @solved + (if @work.is_finished() { 1 } else { 0 })

  // Finishing a problem of her assignment takes one off what's to do, and nothing else here does.
  claim @problems_left()
    == (old self).problems_left()
      - (if @work.is_finished() and (old self).is_on_assignment() { 1 } else { 0 })

  if @work.new_slip() is some(slip) {
    @skills[slip.difficulty] = @skill(slip.difficulty).after_slip(slip)
  }

  is_repeat = @work.unmended_slip() is not none
  verdict = @work.hand_in()
  if verdict != :unfinished and not is_repeat { @history.has_unsigned_step = true }
  if @work.is_finished() { @give_credit() }
  verdict
}

fn Pupil.give_credit(edit self) {
  claim every difficulty: Difficulty {
    before = (old self).skill(difficulty)
    is_clean = difficulty.is_in(@work.problem) and not @work.has_stumbled_on(difficulty)
    identical(@skill(difficulty), if is_clean { before.after_clean_problem() } else { before })
  }

  claim identical(@work, old @work) and @solved == old @solved + 1

  @solved += 1
  @self_corrections += @work.self_corrections()
  for done, difficulty in Difficulty.all {
    invariant every other: Difficulty {
      before = (old self).skill(other)
      is_credited =
        Int(other) < done and other.is_in(@work.problem) and not @work.has_stumbled_on(other)
      identical(@skill(other), if is_credited { before.after_clean_problem() } else { before })
    }

    if difficulty.is_in(@work.problem) and not @work.has_stumbled_on(difficulty) {
      @skills[difficulty] = @skill(difficulty).after_clean_problem()
    }
  }
}
