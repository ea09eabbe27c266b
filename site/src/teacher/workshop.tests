import test_tabs { BrowserTab, css, role }
import ../testing/opening { open_class }
import ../testing/seat { number }

fn quotient(tab: BrowserTab) -> Text {
  "{number(tab, ".writing-dividend") / number(tab, ".writing-divisor")}"
}

test "the zero moves to the step that the teacher picks" with test_tabs {
  tab = open_class("/#teacher")
  tab.click("Build problems")
  tab.type("Size of problem", "summit")
  expect tab.is_disabled("Step 1")
  for step in 2..=4 {
    tab.click("Step {step}")
    expect quotient(tab).size == 4 and quotient(tab)[step - 1] == '0'
    expect "{number(tab, ".writing-quotient")}" == quotient(tab)
  }

  tab.type("Size of problem", "valley")
  expect quotient(tab).size == 3 and quotient(tab)[2] == '0'
  before = number(tab, ".writing-dividend")
  tab.click("Build another")
  expect number(tab, ".writing-dividend") != before
}

test "only the child who's picked gets the problems" with test_tabs {
  tab = open_class("/#teacher")
  tab.click("Build problems")
  tab.click("Step 3")
  expect tab.is_disabled("Give 3 problems like this")
  tab.type("Give it to", "si")
  tab.click(role(:option, "Sisa"))
  tab.click("Give 3 problems like this")
  expect tab.texts(css(".assigned")) == ["Sisa has 3 to do: Zeros, step 3"]

  tab.visit("/#pupil-1")
  expect quotient(tab)[2] == '0'
  tab.visit("/#pupil-2")
  expect quotient(tab) == "1004"
}

test "each difficulty is explained with the step's own numbers" {
  with Intl = messages.English {} {
    expect say(why(:trial_guess, Step { partial: 79, divisor: 27 }))
      == "7 ÷ 2 suggests 3, but 79 ÷ 27 only gives 2."
    expect say(why(:trial_guess, Step { partial: 27, divisor: 7 }))
      == "27 is just one short of 4 × 7, so the digit is only 3."
    expect say(why(:subtraction, Step { partial: 55, divisor: 23 })) == "55 − 46 needs borrowing."
    expect say(why(:zero, Step { partial: 2, divisor: 7 })).starts_with("7 doesn’t fit in 2,")
    expect say(why(:large_remainder, Step { partial: 96, divisor: 23 }))
      == "Stopping at 3 would leave 27, where 23 only just fits again."
    expect say(why(:product, Step { partial: 220, divisor: 27 }))
      .starts_with("The product needs 8 × 7,")
  }
}

test "a worksheet has six problems with the difficulty, and the right answers" with test_tabs {
  tab = open_class("/#teacher")
  tab.click("Build problems")
  tab.click("Worksheet")
  answers = tab.texts(css(".answers li"))
  expect answers.size == 6 and tab.count(css("dialog .writing-quotient")) == 0
  for i, answer in answers {
    dividend = number(tab, ".problems li:nth-child({i + 1}) .writing-dividend")
    divisor = number(tab, ".problems li:nth-child({i + 1}) .writing-divisor")
    expect answer == "{dividend / divisor}, remainder {dividend % divisor}" and answer[1] == '0'
  }
}

test "the preview highlights and explains the chosen step" with test_tabs {
  tab = open_class("/#teacher")
  tab.click("Build problems")
  tab.click("Step 3")
  divisor = number(tab, ".writing-divisor")
  last_partial = number(tab, ".writing-dividend") % divisor
  expect tab.is_visible("{divisor} doesn’t fit in {last_partial}, so the quotient needs a 0.")
  expect tab.attribute(css(".spotlight"), "style")?.starts_with("grid-area: 5 /") == true
}

// Picks a target that differs in every part from the one that the screen opens with.
fn pick_hard_product_at_step_four(tab: BrowserTab) {
  tab.click("Build problems")
  tab.click("Products")
  tab.type("Size of problem", "hillside")
  tab.click("Step 4")
}

fn has_hard_product_at_step_four(tab: BrowserTab, sheet: Str) -> Bool {
  divisor = number(tab, "{sheet} .writing-divisor")
  answer = number(tab, "{sheet} .writing-dividend") / divisor
  6 <= divisor <= 9 and 1000 <= answer <= 9999 and answer % 10 >= 6
}

test "the preview and the worksheet follow the teacher's difficulty, size and step" with test_tabs {
  tab = open_class("/#teacher")
  pick_hard_product_at_step_four(tab)
  expect has_hard_product_at_step_four(tab, ".preview")
  tab.click("Worksheet")
  for place in 1..=6 {
    expect has_hard_product_at_step_four(tab, ".problems li:nth-child({place})")
  }
}

test "the problems that are given out follow her difficulty, size and step" with test_tabs {
  tab = open_class("/#teacher")
  pick_hard_product_at_step_four(tab)
  tab.type("Give it to", "si")
  tab.click(role(:option, "Sisa"))
  tab.click("Give 3 problems like this")
  expect tab.texts(css(".assigned")) == ["Sisa has 3 to do: Products, step 4"]
  tab.visit("/#pupil-1")
  expect has_hard_product_at_step_four(tab, ".desk")
}

// Inside Chromium's margins, A4 is 717 pixels wide, and letter paper is 979 high.
fn prints_on_one_page(tab: BrowserTab) -> Bool {
  tab.resize(717, 979)
  tab.set_printing(true)
  sheet = tab.bounding_box(css(".worksheet"))
  tab.set_printing(false)
  sheet.y + sheet.height <= 979.0
}

test "the tallest worksheet fits on letter paper" with test_tabs {
  tab = open_class("/#teacher")
  for step in ["Layout", "Quotient on top", "Build problems"] { tab.click(step) }
  tab.type("Size of problem", "summit")
  tab.click("Worksheet")
  expect prints_on_one_page(tab)
}

test "every layout and size of worksheet fits on A4 and on letter paper" with test_tabs {
  set_time_limit(120s)
  tab = open_class("/#teacher")
  for layout in ["Quotient under the divisor", "Quotient on top", "On one line"] {
    for step in ["Layout", layout, "Build problems"] { tab.click(step) }
    for level in builder.Level.all {
      tab.type("Size of problem", level.name)
      tab.click("Worksheet")
      expect prints_on_one_page(tab)
      tab.click("Close")
    }
  }
}
