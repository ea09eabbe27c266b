// Two promises that each span several calls, with the scaffolding for their proofs.
part of pupil

// Two children who have handed in the same are judged the same, whatever each of them has rubbed
// out, at this step or at an earlier one. So it can't cost a child a standing, or a clean problem.
pub proof fn rubbing_out_is_never_judged(tidy: Pupil, messy: Pupil) {
  require are_judged_alike(tidy, messy) and not tidy.work.is_finished()
  require tidy.work.draft.attempt() == messy.work.draft.attempt()

  claim if after_marking(tidy) returns one {
    if after_marking(messy) returns other { are_judged_alike(one, other) }
  }

  prove every difficulty: Difficulty {
    tidy.work.has_new_try(difficulty) == messy.work.has_new_try(difficulty)
      and tidy.work.has_new_slip(difficulty) == messy.work.has_new_slip(difficulty)
  }
}

// This leaves out the draft and the digits that were given up, which is all that writing changes.
spec fn are_judged_alike(one: Pupil, other: Pupil) -> Bool {
  one.work.problem == other.work.problem
    and one.work.lines.size == other.work.lines.size
    and one.work.slips == other.work.slips
    and one.work.flagged?.attempt == other.work.flagged?.attempt
    and one.solved == other.solved
    and every difficulty: Difficulty {
      identical(one.skill(difficulty), other.skill(difficulty))
        and one.work.tries_of(difficulty) == other.work.tries_of(difficulty)
    }
}

fn after_marking(take pupil: Pupil) -> Pupil {
  require not pupil.work.is_finished()

  _ = pupil.hand_in()
  pupil
}

// A child who hands in three different wrong tries of one kind at a step is then on the teacher's
// list for it, however she was doing before, and whatever else she hands in between them.
pub proof fn a_stuck_child_is_heard(before: Pupil, turns: [List<Stroke>], difficulty: Difficulty) {
  require not before.work.is_finished()

  claim if struggle(before, turns, difficulty) returns (after, tries) {
    tries.size < 3 or after.skill(difficulty).standing() == :needs_explanation
  }
}

// At each turn she writes and hands in, for as long as the step is wrong. Also returns her
// different tries of one kind, without the one that had been turned down before these turns.
fn struggle(
  take pupil: Pupil,
  turns: [List<Stroke>],
  difficulty: Difficulty,
) -> (Pupil, Set<Attempt>) {
  require not pupil.work.is_finished()
  claim result.0.skill(difficulty).open_slips >= result.1.size - 1

  turned_down = copy pupil.work.flagged?.attempt
  var tries = Set<Attempt>()
  for strokes in turns {
    // Only one of them is free.
    invariant pupil.skill(difficulty).open_slips
      >= tries.size - (if pupil.work.tries_of(difficulty) >= 2 { 1 } else { 0 })

    // So a try that isn't among them yet is a new one.
    invariant if pupil.work.flagged?.attempt is some(last) and turned_down != last {
      tries.has(last) or not is_blamed(difficulty, pupil.work.problem, pupil.work.lines.size, last)
    }

    for stroke in strokes { pupil.write(stroke) }
    attempt = pupil.work.draft.attempt()
    verdict = mark(pupil.work.problem, pupil.work.lines.size, attempt)
    if verdict == :right { break }
    spec before = pupil
    _ = pupil.hand_in()
    prove pupil.work.problem == before.work.problem
      and pupil.work.lines.size == before.work.lines.size
    prove pupil.work.tries_of(difficulty)
      == before.work.tries_of(difficulty)
        + (if before.work.has_new_try(difficulty) { 1 } else { 0 })
    prove pupil.skill(difficulty).open_slips
      == before.skill(difficulty).open_slips
        + (if before.work.has_new_slip(difficulty) { 1 } else { 0 })

    if verdict == :slip(difficulty) and turned_down != attempt { _ = tries.add(attempt) }
  }

  (pupil, tries)
}
