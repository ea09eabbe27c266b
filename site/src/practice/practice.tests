import test_tabs { BrowserTab, css, open_tab, wait }
import ../testing/opening { open_class }
import ../testing/seat { join, press_keys }

with test_tabs

fn boxes(tab: BrowserTab) -> List<Text> { tab.texts(css(".box")) }
fn quotient(tab: BrowserTab) -> Text { tab.texts(css(".writing-quotient")).join("") }

test "a problem is worked on the keyboard, and its answer is checked" {
  tab = open_class("/#pupil-1")
  press_keys(tab, "369 5 246 09 492 7 ")
  expect quotient(tab) == "324"
  expect tab.texts(css(".writing-product")) == ["69", "46", "92"]
  expect tab.texts(css(".writing-remainder")) == ["5", "9", "7"]
  expect tab.texts(css(".writing-brought_down")) == ["5", "9"]
  expect tab.texts(css(".proof p"))
    == ["23 × 324 + 7 = 7459", "And the remainder, 7, is smaller than 23."]
  expect tab.texts(css(".tally")) == ["1 problem solved"]

  tab.press("enter")
  expect quotient(tab) == "" and tab.is_focused("Quotient digit")
}

test "a step is worked on the keypad, with a change of mind" {
  tab = open_class("/#pupil-1")
  for key in ["4", "9", "2", "Try another digit", "3", "7", "Rub out", "6", "9", "Next box", "5"] {
    tab.click(key)
  }

  expect boxes(tab) == ["3", "69", "5"]
  tab.click("Bring down the 5")
  expect quotient(tab) == "3" and tab.is_visible("Bring down the 9")
}

test "a box that's tapped or tabbed to is written over" {
  tab = open_class("/#pupil-1")
  press_keys(tab, "368 6")
  tab.click("Product 68")
  press_keys(tab, "69")
  tab.press("tab")
  press_keys(tab, "5x")
  expect boxes(tab) == ["3", "69", "5"]
}

test "a half-written step outlasts a reload and another child's turn" {
  tab = open_class("/#pupil-1")
  press_keys(tab, "369 5 24")
  tab.click("Long Division Step Coach")
  tab.click(css(".tiles strong", text: "Inti"))
  press_keys(tab, "17")
  tab.back()
  tab.back()
  tab.reload()
  press_keys(tab, "6")
  expect quotient(tab) == "3" and boxes(tab) == ["2", "46", ""]
}

test "a second Enter doesn't carry her past her answer" {
  tab = open_class("/#pupil-2")
  press_keys(tab, "17 0 0  00 2 428 0  ")
  expect tab.is_visible("7 × 1004 + 0 = 7028")
}

test "zeros that are written in full, with Enter after every number, are no slip" {
  tab = open_class("/#pupil-2")
  press_keys(tab, "1 7 0 0 0 0 0 0 2 4 28 0 ")
  expect tab.is_visible("7 × 1004 + 0 = 7028") and tab.is_visible("Well done, Inti!")
}

test "a 0 that's alone is handed in by a second Enter, or at once by bringing down" {
  tab = open_class("/#pupil-2")
  press_keys(tab, "17 0 0 ")
  expect quotient(tab) == "1" and boxes(tab) == ["0", "", ""]
  expect tab.is_visible("Press Enter again to go on with just the 0.")
  press_keys(tab, " ")
  expect quotient(tab) == "10"
  press_keys(tab, "0")
  tab.click("Bring down the 8")
  expect quotient(tab) == "100"
}

test "a 0 where the divisor fits gets the same words, and is only marked at the second Enter" {
  tab = open_class("/#pupil-1")
  press_keys(tab, "0 ")
  expect tab.texts(css(".skills .badge")).all(standing => standing == "Not met yet")
  expect tab.is_visible("Press Enter again to go on with just the 0.")
  press_keys(tab, " ")
  expect tab.texts(css(".skills .badge"))
    == ["Not met yet", "Not met yet", "Not met yet", "Practicing", "Not met yet"]
}

type Habit = straight_on | enter_after_each | no_working_for_a_zero | written_twice

test "correct work is never a slip, wherever he presses Enter" {
  habits = [each(Habit.all), each(Habit.all)]
  tab = open_class("/#pupil-2")
  for index, (digit, product, remainder) in [(1, 7, 0), (0, 0, 0), (0, 0, 2), (4, 28, 0)] {
    match habits[index % 2] {
      :straight_on => press_keys(tab, "{digit}{product} {remainder} ")
      :no_working_for_a_zero if digit == 0 => press_keys(tab, "0  ")
      :written_twice => {
        press_keys(tab, "{digit} {product} {remainder}")
        tab.click("Quotient digit {digit}")
        press_keys(tab, "{digit} {product} {remainder} ")
      }
      else => press_keys(tab, "{digit} {product} {remainder} ")
    }

    expect quotient(tab) == "1004"[..=index]
  }

  expect tab.is_visible("Well done, Inti!")
}

test "the Enter that follows a quotient digit hands nothing in, whatever is in the other boxes" {
  (earlier, digit) = (each("3", "369", "369 5", "369 15", "0", "00 74"), each(0, 3, 4))
  tab = open_class("/#pupil-1")
  press_keys(tab, earlier)
  tab.click(css(".place-digit .box"))
  press_keys(tab, "{digit} ")
  expect quotient(tab) == "" and tab.count(css(".wrong")) == 0
  expect tab.is_focused(css(".place-product .box"))
}

test "two children work at once in two tabs" {
  sisa = open_class("/#pupil-1")
  inti = open_tab("/#pupil-2")
  for (hers, his) in [("3", "1"), ("69 ", "7 "), ("5 ", "0 ")] {
    press_keys(sisa, hers)
    press_keys(inti, his)
  }

  sisa.reload()
  expect (quotient(sisa), quotient(inti)) == ("3", "1")
}

test "a name that's typed without spaces doesn't push the sheet off a phone" {
  tab = open_tab("/")
  tab.resize(360, 720)
  join(tab, "MARIADELOSANGELESQUISPEMAMANI")
  expect not tab.overflows_horizontally(css("html"))
}

test "a link to a child who isn't in the class opens the first screen" {
  expect open_class("/#pupil-9").is_visible("Who’s practicing?")
}

test "her emblems follow her work, and she can climb a level" {
  tab = open_class("/#pupil-2")
  press_keys(tab, "17 1 0 0  0  428 0 ")
  expect tab.texts(css(".skills .badge"))
    == ["Not met yet", "Practicing", "Steady", "Steady", "Not met yet"]
  expect tab.texts(css(".emblem.filled")) == ["0", "<"]

  tab.type("My level", "summit")
  tab.click("Next problem")
  expect tab.texts(css(".writing-divisor"))[0].size == 2
}

test "the number that's being divided is the one that's highlighted" {
  tab = open_class("/#pupil-1")
  expect tab.attribute(css(".spotlight"), "style") == "grid-area: 1 / 3 / auto / span 2;"
  press_keys(tab, "369 5 ")
  expect tab.attribute(css(".spotlight"), "style") == "grid-area: 3 / 4 / auto / span 2;"
}
