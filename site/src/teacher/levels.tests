import test_tabs { BrowserTab, css, open_tab }
import ../testing/carrying { carry, offer_file, save_file, say_yes }
import ../testing/desk {
  assigned, explain, give, note, open_desk, put_back, roll, set_level, short_list,
}
import ../testing/opening { open_device }
import ../testing/seat {
  finish_problem, press_keys, problem_shown, sit_down, solve_step, try_remainders,
}

with test_tabs

fn problem(tab: BrowserTab) -> (Int, Int) {
  sit_down(tab, "Sisa")
  problem_shown(tab)
}

fn sisa_after(keys: Str) -> BrowserTab {
  tab = open_device("tab")
  sit_down(tab, "Sisa")
  press_keys(tab, keys)
  tab
}

test "a problem that's too hard gives way to a lower level, and her slips in it still count" {
  set_time_limit(120s)
  tab = open_device("tab")
  try_remainders(tab, [15, 14, 16])
  set_level(tab, "Sisa", "valley")
  expect problem(tab).1 <= 9 and roll(tab) == ["Inti 0", "Sisa 0"]
  expect short_list(tab) == ["Sisa 2 slips Wrote 74 − 69 = 16. 7459 ÷ 23, step 1"]
  sit_down(tab, "Sisa")
  finish_problem(tab)
  expect tab.has_text(css(".speech"), "I put a subtraction with borrowing in step 1")
}

test "a figure doesn't tie her to it, whether or not she has rubbed it out" {
  tab = sisa_after(each("3", "3!", "3<"))
  set_level(tab, "Sisa", "valley")
  expect problem(tab).1 <= 9 and tab.texts(css(".box")) == ["", "", ""]
  expect short_list(tab) == []
}

test "she keeps a problem with an accepted step, or one that isn't above her new level" {
  (keys, level) = each(("369 5 ", "valley"), ("3", "summit"))
  tab = sisa_after(keys)
  set_level(tab, "Sisa", level)
  expect problem(tab) == (7459, 23)
}

test "neither an assignment nor a file's level takes away a problem that's begun" {
  set_time_limit(120s)
  (tab, phone) = (sisa_after("3"), open_device("phone"))
  give(tab, "Sisa")
  set_level(phone, "Sisa", "valley")
  _ = carry(phone, tab)
  open_desk(tab, "Class")
  expect tab.value("Level of Sisa") == "valley" and problem(tab) == (7459, 23)
}

test "she keeps a problem that the teacher gave, and still has three to do" {
  set_time_limit(120s)
  tab = open_device("tab")
  give(tab, "Sisa")
  (given, to_do) = (problem(tab), assigned(tab))
  expect 12 <= given.1 <= 39 and to_do.join("").contains("3 to do")
  sit_down(tab, "Sisa")
  press_keys(tab, "3")
  set_level(tab, "Sisa", "valley")
  expect problem(tab) == given and assigned(tab) == to_do
}

test "an own fix goes with the problem that gives way, and counts in one that stays" {
  set_time_limit(120s)
  (level, steps, digit, own_fixes) = each(("valley", 3, "", "0"), ("highland", 4, "1", "1"))
  tab = open_device("tab")
  sit_down(tab, "Inti")
  press_keys(tab, "2<1")
  set_level(tab, "Inti", level)
  sit_down(tab, "Inti")
  (dividend, divisor) = problem_shown(tab)
  expect "{dividend / divisor}".size == steps and tab.texts(css(".box")) == [digit, "", ""]
  expect ((dividend, divisor) == (7028, 7)) == (level == "highland")
  finish_problem(tab)
  open_desk(tab, "Class")
  expect tab.texts(css("tbody td"))[..3] == ["Inti", "1", own_fixes]
}

const two_slips = "Sisa 2 slips Wrote 74 − 69 = 16. 7459 ÷ 23, step 1"

test "a lower level leaves her in the note, and putting her back leaves her the easier problem" {
  set_time_limit(120s)
  tab = open_device("tab")
  try_remainders(tab, [15, 14, 16])
  explain(tab)
  set_level(tab, "Sisa", "valley")
  easier = problem(tab)
  expect easier.1 <= 9 and note(tab)[1..] == ["Sisa"]
  put_back(tab, "Sisa")
  expect short_list(tab) == [two_slips] and problem(tab) == easier
}

fn level_of_sisa(tab: BrowserTab) -> Text {
  open_desk(tab, "Class")
  tab.value("Level of Sisa")
}

test "a file brings the lower level, and its problem only once she has had a step of it accepted" {
  set_time_limit(120s)
  (tablet, phone) = (open_device("tablet"), open_tab("/", browser: "phone"))
  try_remainders(tablet, [15, 14, 16])
  _ = carry(tablet, phone)
  set_level(phone, "Sisa", "valley")
  _ = carry(phone, tablet)
  expect level_of_sisa(tablet) == "valley" and problem(tablet) == (7459, 23)

  easier = problem(phone)
  _ = solve_step(phone)
  _ = carry(phone, tablet)
  expect easier.1 <= 9 and problem(tablet) == easier and tablet.count(css(".writing-quotient")) == 1
  for tab in [tablet, phone] { expect short_list(tab) == [two_slips] }
}

test "files that cross swap two levels, and setting one again settles it" {
  set_time_limit(120s)
  (tablet, phone) = (open_device("tablet"), open_tab("/", browser: "phone"))
  _ = carry(tablet, phone)
  set_level(phone, "Sisa", "summit")
  set_level(tablet, "Sisa", "valley")
  crossed = [(phone, save_file(tablet)), (tablet, save_file(phone))]
  for (tab, file) in crossed {
    _ = offer_file(tab, file.body)
    say_yes(tab)
  }

  expect level_of_sisa(phone) == "valley" and level_of_sisa(tablet) == "summit"
  set_level(phone, "Sisa", "hillside")
  _ = carry(phone, tablet)
  for (tab, file) in crossed {
    expect level_of_sisa(tab) == "hillside" and offer_file(tab, file.body) == "Nothing new"
  }
}
