import ./division { Problem }
import ./marking { Attempt, Written }
import ../testing/releases { as_saved_by }

// She wrote 74 − 69 as `remainder`.
fn slip(remainder: Written) -> Slip {
  Slip {
    problem: Problem { dividend: 7459, divisor: 23 },
    index: 0,
    difficulty: :subtraction,
    attempt: Attempt { digit: 3, product: 69, remainder },
  }
}

fn after_slips(take skill: Skill, remainders: [Written]) -> Skill {
  for remainder in remainders { skill = skill.after_slip(slip(remainder)) }
  skill
}

test "slips from two copies add up, and those that they share count once" {
  shared = after_slips(Skill {}, [15]).signed("tablet")
  tablet = after_slips(shared, [16, 17]).signed("tablet")
  phone = after_slips(shared, [6]).signed("phone")
  both = phone.merged(tablet)
  expect (both.open_slips, both.latest_slip) == (4, some(slip(17)))
  expect both.merged(tablet) == both and both.merged(phone) == both and both.merged(shared) == both
}

test "an explanation clears only the slips that its device knew of" {
  shared = after_slips(Skill {}, [15, 16]).signed("tablet")
  tablet = after_slips(shared, [6]).signed("tablet")

  // As many are open as when the phone last signed, but they aren't the same ones.
  phone = after_slips(after_slips(shared, [7]).after_explanation(), [8, 9]).signed("phone")
  expect phone.merged(tablet).open_slips == 3 and tablet.merged(phone).open_slips == 3
  expect phone.merged(shared) == phone
}

test "her practice follows the copy with slips that the other lacks" {
  shared = after_slips(Skill {}, [15]).signed("tablet")
  practiced = shared.after_clean_problem().signed("phone")
  slipped = after_slips(shared, [16]).after_clean_problem().after_clean_problem().signed("tablet")
  slipped_too = after_slips(shared, [17]).signed("phone")
  for (here, filed, needed, latest) in [
    (shared, practiced, 2, 15),
    (practiced, shared, 2, 15),
    (practiced, slipped, 1, 16),
    (slipped, practiced, 1, 16),
    (practiced, slipped_too, 3, 17),
    (slipped_too, practiced, 3, 17),
    (slipped, slipped_too, 3, 17),
    (slipped_too, slipped, 3, 16),
  ] {
    both = here.merged(filed)
    expect (both.clean_problems_needed, both.latest_slip) == (needed, some(slip(Written(latest))))
  }
}

test "practice from before :files travels, even if its slips had been explained" {
  open_slips = each(0, 3)
  practiced = after_slips(Skill {}, [17, 16, 15]).after_clean_problem()
  earlier =
    as_saved_by(:tries, if open_slips == 0 { practiced.after_explanation() } else { practiced })
  both = Skill {}.merged(earlier.signed("tablet"))
  expect (both.open_slips, both.clean_problems_needed) == (open_slips, 2)
  expect both.latest_slip == slip(15) and both.has_been_met
}

test "two copies that were each explained and put back have each slip once" {
  shared = after_slips(Skill {}, [15, 16]).signed("tablet")
  [phone, tablet] = ["phone", "tablet"].map(
    source => shared.after_explanation().signed(source).after_putting_back().signed(source)
  ) else panic("there are two")
  expect phone.merged(tablet).open_slips == 2 and tablet.merged(phone).open_slips == 2
}

test "an explanation that she's put back from at once leaves no trace for a file" {
  before = after_slips(Skill {}, [15, 16]).signed("tablet")
  expect before.after_explanation().after_putting_back().signed("tablet") == before
}

test "she only gets back the slips that nothing else has cleared" {
  first = after_slips(Skill {}, [15]).signed("tablet")
  phone = after_slips(first, [16, 17]).after_explanation().signed("phone")
  recovered = first.after_clean_problem().after_clean_problem().after_clean_problem()
  tablet = each(first.after_explanation(), recovered).signed("tablet")
  expect phone.merged(first).after_putting_back().open_slips == 3
  expect phone.merged(tablet).after_putting_back().open_slips == 2
}

test "practice on a copy that heard of the explanation clears the slips that she got back" {
  explained = after_slips(Skill {}, [15, 16]).after_explanation().signed("phone")
  var tablet = Skill {}.merged(explained)
  for _ in 0..3 { tablet = tablet.after_clean_problem() }
  phone = explained.after_putting_back().signed("phone")
  expect phone.open_slips == 2
  expect phone.merged(after_slips(tablet, [17]).signed("tablet")).open_slips == 1
}

test "what was cleared before :put_back stays cleared when she's put back" {
  earlier =
    as_saved_by(:ledger, after_slips(Skill {}, [15, 16]).after_explanation().signed("tablet"))
  phone = after_slips(earlier, [6, 7, 8]).after_explanation().signed("phone")
  back = phone.merged(earlier).after_putting_back().signed("phone")
  expect back.open_slips == 3 and back.merged(earlier) == back
  expect earlier.merged(back).open_slips == 3 and Skill {}.merged(back).open_slips == 3
}
