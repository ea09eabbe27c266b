import json
import test_tabs { css, open_tab, role, wait }
import ../rules/classroom { Classroom }
import ../testing/opening { open_class, open_sample_class, stored_class }
import ../testing/seat { hand_in_steps, press_keys, problem_shown, sit_down }
import ../testing/touch { is_within, middle, tap_at }

with test_tabs

test "a child who corrects a trial digit at every step isn't listed" {
  tab = open_class("/#pupil-1")
  press_keys(tab, "492 18!369 5 123 32<<<246 9 5115 !492 7 ")
  expect tab.is_visible("You corrected 3 digits by yourself.")
  tab.click("Teacher")
  expect tab.is_visible("Nobody needs you just now")
}

test "a child who's stuck at one step is listed at her third try, and again after an explanation" {
  teacher = open_class("/#teacher")
  sisa = open_tab("/#pupil-1")
  hand_in_steps(sisa, ["3 69 15", "3 69 14"])
  expect sisa.texts(css(".skills .badge"))[1] == "Practicing"
  expect teacher.is_visible("Nobody needs you just now")

  hand_in_steps(sisa, ["3 69 16"])
  expect teacher.texts(css(".lesson h2")) == ["Subtracting and borrowing"]
  expect teacher.texts(css(".evidence")) == ["Sisa 2 slips Wrote 74 − 69 = 16. 7459 ÷ 23, step 1"]

  teacher.click("I’ve explained it")
  expect teacher.is_visible("Nobody needs you just now")
  hand_in_steps(sisa, ["3 69 6"])
  expect teacher.is_visible("Nobody needs you just now")
  hand_in_steps(sisa, ["3 69 7"])
  expect teacher.texts(css(".evidence")) == ["Sisa 2 slips Wrote 74 − 69 = 7. 7459 ÷ 23, step 1"]
}

test "tries are counted by kind and through reloads, and the same numbers again aren't one" {
  teacher = open_class("/#teacher")
  sisa = open_tab("/#pupil-1")
  hand_in_steps(sisa, ["3 69 15", "3 69 15", "3 69 15"])
  sisa.reload()
  hand_in_steps(sisa, ["3 68 6", "3 69 14"])
  expect sisa.texts(css(".skills .badge"))
    == ["Not met yet", "Practicing", "Not met yet", "Not met yet", "Practicing"]
  expect teacher.is_visible("Nobody needs you just now")

  sisa.reload()
  hand_in_steps(sisa, ["3 69 16"])
  expect teacher.texts(css(".lesson h2")) == ["Subtracting and borrowing"]
  expect teacher.texts(css(".evidence")) == ["Sisa 2 slips Wrote 74 − 69 = 16. 7459 ÷ 23, step 1"]
}

test "the desk's note says which tries are slips, in both languages" {
  (address, rule) = each(
    ("/#teacher", "her second is free, and each later one is another slip"),
    ("/?lang=es#teacher", "el segundo no, y desde el tercero cuenta cada uno"),
  )

  expect open_class(address).has_text(css(".empty p"), rule)
}

test "each kind of slip is listed under its own explanation" {
  (keys, topic, wrote, board) = each(
    (
      "492 18 369 5 369 14 ",
      "Testing a trial digit",
      "Tried 3, and took 69 from 55.",
      "first guess",
    ),
    ("369 15 5 246 11 ", "Subtracting and borrowing", "Wrote 55 − 46 = 11.", "sticks"),
    (
      "246 28 369 5 123 32 ",
      "Remainders left too large",
      "Left 32 over when dividing by 23.",
      "stones",
    ),
    ("366 8 69 5 243 12 ", "Multiplying by the divisor", "Wrote 2 × 23 = 43.", "table"),
  )

  tab = open_class("/#pupil-1")
  press_keys(tab, keys)
  tab.click("Teacher")
  expect tab.texts(css(".lesson h2")) == [topic] and tab.has_text(css(".board"), board)
  expect tab.texts(css(".evidence")) == ["Sisa 2 slips {wrote} 7459 ÷ 23, step 2"]
}

test "the list follows work in other tabs, and an explanation clears only its own group" {
  teacher = open_class("/#teacher")
  press_keys(open_tab("/#pupil-1"), "369 15 5 246 11 9 492 8 ")
  inti = open_tab("/#pupil-2")
  press_keys(inti, "17 0 428 0 ")
  expect teacher.texts(css(".lesson strong")) == ["Sisa"]
  press_keys(inti, "0  428 0 ")
  expect teacher.texts(css(".evidence")) == [
    "Sisa 3 slips Wrote 99 − 92 = 8. 7459 ÷ 23, step 3",
    "Inti 2 slips Wrote no 0 when 7 didn’t fit in 2. 7028 ÷ 7, step 3",
  ]

  teacher.click(css(".lesson-subtraction button"))
  expect teacher.texts(css(".lesson h2")) == ["Zeros in the quotient"]
}

test "a double click doesn't clear the card that slides up under it" {
  tab = open_class("/#pupil-1")
  press_keys(tab, "366 8 69 15 5 243 12 46 11 ")
  tab.click("Teacher")
  tab.double_click(css(".lesson-subtraction button"))
  expect tab.texts(css(".lesson h2")) == ["Multiplying by the divisor"]
}

test "on a phone, a second tap doesn't explain a second card, and the note is in sight" {
  set_time_limit(120s)
  tab = open_tab("/#teacher")
  tab.resize(360, 640)
  tab.click("Look around with a sample class")
  wait(1s)
  tab.hover(css(".lesson-zero button"))
  spot = middle(tab.bounding_box(css(".lesson-zero button")))
  tap_at(tab, spot)
  wait(each(600ms, 1500ms))
  tap_at(tab, spot)
  expect tab.texts(css(".lesson h2")) == ["Testing a trial digit", "Remainders left too large"]
  expect tab.texts(css(".last-explained strong")) == ["Sisa", "Inti"]
  expect is_within(tab.bounding_box(css(".last-explained h2")), 360, 640)

  wait(3s)
  tab.tap(css(".lesson-trial_guess button"))
  expect tab.texts(css(".last-explained strong")) == ["Killa"]
}

test "on any screen and card, the note comes into sight, and nothing under her finger is pressed" {
  set_time_limit(120s)
  (width, height, copies) = each((360, 640, 1), (360, 640, 10), (640, 360, 1), (1280, 720, 10))
  tab = open_sample_class()
  var room = json.decode<Classroom>(stored_class(tab))
  for id in 7..=6 * copies { room.pupils[id] = room.pupils[id - 6] }
  tab.store(:unsent, "classroom", json.encode(room))
  tab.resize(width, height)
  wait(1s)

  // These are the middle card, the first of two, and the only one that's left.
  for card in ["trial_guess", "zero", "large_remainder"] {
    button = css(".lesson-{card} button")
    tab.hover(button)
    box = tab.bounding_box(button)
    tap_at(tab, middle(box))
    shown = tab.screen()
    expect tab.count(button) == 0
    for across in [0.5, 0.05, 0.95] {
      wait(600ms)
      tap_at(tab, (box.x + box.width * across, middle(box).1))
      expect tab.screen() == shown
      expect is_within(tab.bounding_box(css(".last-explained h2")), width, height)
    }

    wait(1s)
  }
}

test "a sample class is offered only while there are no pupils" {
  tab = open_sample_class("visitor")
  expect tab.texts(css(".lesson h2"))
    == ["Zeros in the quotient", "Testing a trial digit", "Remainders left too large"]
  expect tab.texts(css(".lesson strong")) == ["Sisa", "Inti", "Killa", "Mateo"]
  expect not open_class("/#teacher").is_visible("Look around with a sample class")
}

test "the teacher is told when the class can't be read, and not just that nobody needs her" {
  tab = open_tab("/#teacher")
  tab.store(:unsent, "classroom", "torn page")
  tab.reload()
  expect tab.texts(role(:alert)).any(alert => alert.contains("couldn’t be read"))
}

test "README.md's example runs as shown" {
  tab = open_sample_class()
  sit_down(tab, "Sisa")
  expect problem_shown(tab) == (7856, 13)
  press_keys(tab, "6 78 0 ")
  tab.click("Bring down the 6")
  expect tab.texts(css(".speech p"))
    == ["13 doesn’t fit in 5. Write 0 in the quotient before you go on."]

  press_keys(tab, "0  4 52 4 ")
  expect tab.is_visible("13 × 604 + 4 = 7856")
  tab.click("Teacher")
  expect tab.texts(css(".lesson-zero h2")) == ["Zeros in the quotient"]
  expect tab.texts(css(".lesson-zero .evidence"))[0]
    == "Sisa 4 slips Wrote no 0 when 13 didn’t fit in 5. 7856 ÷ 13, step 2"
}
