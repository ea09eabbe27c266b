import test_tabs { BrowserTab, css, open_tab, wait }
import ../testing/children { saved_class, saved_sisa }
import ../testing/desk { short_list }
import ../testing/opening { open_class }
import ../testing/seat { hand_in_steps, press_keys }

with test_tabs

fn speech(tab: BrowserTab) -> List<Text> { tab.texts(css(".speech p")) }

// Counts the groups that are drawn, those that go past the end, and those that are only outlined.
fn groups(tab: BrowserTab) -> (Int, Int, Int) {
  (tab.count(css(".fit .group")), tab.count(css(".fit .over")), tab.count(css(".fit .spare")))
}

test "the coach asks for each part, and doesn't give a poor trial away" {
  tab = open_class("/#pupil-1")
  expect speech(tab)[0] == "How many times does 23 fit in 74?"
  press_keys(tab, "4")
  expect speech(tab)[0] == "Multiply 4 × 23."
  press_keys(tab, "92")
  tab.click("Bring down the 5")
  expect speech(tab)[0] == "Compare 92 with 74. Subtract only if 92 isn’t bigger."
  expect tab.count(css(".wrong")) == 0
  press_keys(tab, "!369 5")
  expect speech(tab)[0] == "Look it over, then go on." and speech(tab)[2] == "You’ve tried 4"
  press_keys(tab, " 246 9 492 7 ")
  expect speech(tab) == [
    "Well done, Sisa!",
    "I put a subtraction with borrowing in step 2.",
    "You corrected 1 digit by yourself.",
  ]
}

test "the coach has her compare before she subtracts, and a digit that she then changes is free" {
  tab = open_class("/#pupil-1")
  press_keys(tab, "492 ")
  expect speech(tab)[0] == "Compare 92 with 74. Subtract only if 92 isn’t bigger."
  press_keys(tab, "!369 ")
  expect speech(tab)[0] == "Compare 69 with 74. Subtract only if 69 isn’t bigger."
  press_keys(tab, "5 ")
  expect speech(tab)[0] == "How many times does 23 fit in 55?"
  expect tab.texts(css(".skills .badge")).all(standing => standing == "Not met yet")
}

test "however she reaches the remainder's box, she's asked to compare, in words that tell nothing" {
  (address, asked) = each(
    ("/#pupil-1", "Compare # with 74. Subtract only if # isn’t bigger."),
    ("/?lang=es#pupil-1", "Compara # con 74. Resta solo si # no es mayor."),
  )

  way = each("enter", "tab", ".place-remainder .box", ".tools button:last-child", ".hand-in")
  tab = open_class(address)
  for (digit, product) in [(0, 0), (2, 46), (3, 69), (3, 74), (3, 75), (4, 92), (9, 207)] {
    press_keys(tab, "!{digit}{product}")
    if way.starts_with(".") { tab.click(css(way)) } else { tab.press(way) }
    expect speech(tab)[0] == asked.replace("#", "{product}") and tab.count(css(".wrong")) == 0
  }
}

test "a guess that's too high is drawn running past the end" {
  tab = open_class("/#pupil-1")
  press_keys(tab, "492 18 ")
  expect speech(tab) == ["92 is more than 74, so it can’t be taken away. Try a smaller digit."]
  expect tab.texts(css(".wrong")) == ["4"] and groups(tab) == (4, 1, 0)
  expect tab.attribute(css(".fit .whole"), "width") == "241"
  expect tab.attribute(css(".fit .over"), "x") == "226"

  press_keys(tab, "369 5 246 9 492 7 ")
  expect speech(tab)[0] == "You stuck with it, Sisa!" and speech(tab).size == 2
}

test "a remainder that's too large is drawn with room for another group" {
  tab = open_class("/#pupil-1")
  press_keys(tab, "246 28 ")
  expect speech(tab) == ["23 still fits in the 28 that’s left. Try a bigger digit."]
  expect tab.texts(css(".wrong")) == ["2"] and groups(tab) == (3, 0, 1)
}

test "a subtraction slip is added back" {
  tab = open_class("/#pupil-1")
  press_keys(tab, "369 15 ")
  expect speech(tab) == ["Add it back: 69 + 15 makes 84, not 74. Subtract again."]
  expect tab.texts(css(".wrong")) == ["15"]
  press_keys(tab, "5 ")
  expect speech(tab)[0] == "How many times does 23 fit in 55?"
}

test "a wrong product gets a hint, which stays while she mends it" {
  tab = open_class("/#pupil-1")
  press_keys(tab, "366 8 ")
  expect speech(tab)
    == ["3 × 23 isn’t 66. Multiply again.", "Work out 3 × 20 and 3 × 3, and add them."]
  press_keys(tab, "69 ")
  expect speech(tab) == [
    "Compare 69 with 74. Subtract only if 69 isn’t bigger.",
    "Work out 3 × 20 and 3 × 3, and add them.",
  ]

  tab.visit("/#pupil-2")
  press_keys(tab, "17 0 0  0  424 4 ")
  expect speech(tab)[1] == "3 × 7 is 21. Add one more 7."
}

test "a zero is skipped by bringing down too soon, or by writing the digit after it" {
  tab = open_class("/#pupil-2")
  press_keys(tab, "17 0 ")
  tab.click("Bring down the 2")
  expect speech(tab) == ["7 doesn’t fit in 0. Write 0 in the quotient before you go on."]
  press_keys(tab, "0  428 0 ")
  expect speech(tab) == ["7 doesn’t fit in 2. Write 0 in the quotient before you go on."]
}

test "a wrong digit where a 0 belongs is a skipped zero, and a wrong product beside a 0 isn't" {
  tab = open_class("/#pupil-2")
  hand_in_steps(tab, ["1 7 0", "0 0 0", "3 21 7"])
  expect speech(tab) == ["7 doesn’t fit in 2. Write 0 in the quotient before you go on."]
  expect tab.texts(css(".skills .badge"))
    == ["Not met yet", "Not met yet", "Practicing", "Not met yet", "Not met yet"]

  hand_in_steps(tab, ["0 7 2"])
  expect speech(tab) == ["0 × 7 isn’t 7. Multiply again."]
  expect tab.texts(css(".skills .badge"))
    == ["Not met yet", "Not met yet", "Practicing", "Not met yet", "Practicing"]
}

test "a double tap or a stray Enter isn't a skipped zero" {
  tab = open_class("/#pupil-2")
  press_keys(tab, "17 0")
  tab.double_click(css(".hand-in"))
  wait(2s)
  tab.press("enter")
  expect speech(tab)[0] == "How many times does 7 fit in 0?"
}

test "a round divisor's product is counted on to, and a product by 1 gets no hint" {
  tab = open_tab("/#pupil-1")
  sisa = saved_sisa()
    .replace(`7459, "divisor": 23`, `6459, "divisor": 30`)
    .replace(`"subtraction", "index": 1`, `"large_remainder", "index": 0`)
  tab.store(:unsent, "classroom", saved_class([sisa]))
  tab.reload()
  hand_in_steps(tab, ["2 50 14"])
  expect speech(tab) == ["2 × 30 isn’t 50. Multiply again.", "1 × 30 is 30. Add one more 30."]
  hand_in_steps(tab, ["2 60 4", "1 31 14"])
  expect speech(tab) == ["1 × 30 isn’t 31. Multiply again."]
  expect short_list(tab) == ["Sisa 2 slips Wrote 1 × 30 = 31. 6459 ÷ 30, step 2"]
  expect tab.texts(css(".lesson h2")) == ["Multiplying by the divisor"]
}
