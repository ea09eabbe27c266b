import test_tabs { BrowserTab, css }
import ../testing/carrying { carry }
import ../testing/desk { assigned, give, open_desk, roll, set_level, short_list }
import ../testing/opening { open_device }
import ../testing/seat { finish_problem, number, press_keys, sit_down, try_remainders }

with test_tabs

fn problem(tab: BrowserTab) -> (Int, Int) {
  sit_down(tab, "Sisa")
  (number(tab, ".writing-dividend"), number(tab, ".writing-divisor"))
}

fn sisa_after(keys: Str) -> BrowserTab {
  tab = open_device("tab")
  sit_down(tab, "Sisa")
  press_keys(tab, keys)
  tab
}

test "a problem that's too hard gives way to a lower level, and her slips in it still count" {
  set_time_limit(120s)
  tab = open_device("tab")
  try_remainders(tab, [15, 14, 16])
  set_level(tab, "Sisa", "valley")
  expect problem(tab).1 <= 9 and roll(tab) == ["Inti 0", "Sisa 0"]
  expect short_list(tab) == ["Sisa 2 slips Wrote 74 − 69 = 16. 7459 ÷ 23, step 1"]
  sit_down(tab, "Sisa")
  finish_problem(tab)
  expect tab.has_text(css(".speech"), "I put a subtraction with borrowing in step 1")
}

test "a figure doesn't tie her to it, whether or not she has rubbed it out" {
  tab = sisa_after(each("3", "3!", "3<"))
  set_level(tab, "Sisa", "valley")
  expect problem(tab).1 <= 9 and tab.texts(css(".box")) == ["", "", ""]
  expect short_list(tab) == []
}

test "she keeps a problem with an accepted step, or one that isn't above her new level" {
  (keys, level) = each(("369 5 ", "valley"), ("3", "summit"))
  tab = sisa_after(keys)
  set_level(tab, "Sisa", level)
  expect problem(tab) == (7459, 23)
}

test "neither an assignment nor a file's level takes away a problem that's begun" {
  set_time_limit(120s)
  (tab, phone) = (sisa_after("3"), open_device("phone"))
  give(tab, "Sisa")
  set_level(phone, "Sisa", "valley")
  _ = carry(phone, tab)
  open_desk(tab, "Class")
  expect tab.value("Level of Sisa") == "valley" and problem(tab) == (7459, 23)
}

test "she keeps a problem that the teacher gave, and still has three to do" {
  set_time_limit(120s)
  tab = open_device("tab")
  give(tab, "Sisa")
  (given, to_do) = (problem(tab), assigned(tab))
  expect 12 <= given.1 <= 39 and to_do.join("").contains("3 to do")
  sit_down(tab, "Sisa")
  press_keys(tab, "3")
  set_level(tab, "Sisa", "valley")
  expect problem(tab) == given and assigned(tab) == to_do
}
