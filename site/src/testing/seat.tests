// What a child does on the page, and what she sees there.
import test_tabs { BrowserTab, css, wait }

pub fn join(tab: BrowserTab, name: Str, level: Str? = none) {
  tab.click("Pupils")
  tab.type("New here? Write your name", name)
  if level is some(picked) { tab.type("Where to start", picked) }
  tab.click("Start dividing")
}

pub fn sit_down(tab: BrowserTab, name: Str) {
  tab.click("Pupils")
  tab.click(css(".tiles strong", text: name))
}

// A space is Enter, "<" is Backspace and "!" is Escape. The child then pauses to look.
pub fn press_keys(tab: BrowserTab, keys: Str) {
  for key in keys.chars {
    tab.press(match key {
      ' ' => "enter"
      '<' => "backspace"
      '!' => "escape"
      else => "{key}"
    })
  }

  wait(1s)
}

// Each step is a digit, a product and a remainder, as in "3 69 5", and is written afresh.
pub fn hand_in_steps(tab: BrowserTab, steps: [Str]) {
  for step in steps {
    (digit, working) = step.cut(' ')
    press_keys(tab, "!{digit}{working else ""} ")
  }
}

// Sisa hands in 3, 69 and each of these.
pub fn try_remainders(tab: BrowserTab, remainders: [Int]) {
  sit_down(tab, "Sisa")
  hand_in_steps(tab, remainders.map(remainder => "3 69 {remainder}").map(step => step[..]))
}

pub fn number(tab: BrowserTab, selector: Str) -> Int {
  tab.texts(css(selector)).join("").to_int() else panic("there's no number there")
}

// Works the next step of the problem on the screen, and returns whether it was the last.
pub fn solve_step(tab: BrowserTab) -> Bool {
  (dividend, divisor) = problem_shown(tab)
  later_steps = "{dividend / divisor}".size - 1 - tab.count(css(".writing-quotient"))
  head = dividend / 10.pow(later_steps)
  digit = head / divisor % 10
  hand_in_steps(tab, ["{digit} {digit * divisor} {head % divisor}"])
  later_steps == 0
}

pub fn finish_problem(tab: BrowserTab) {
  while not solve_step(tab) {}
}

// Works the rest of the problem on the screen, and goes on to the next, `count` times.
pub fn solve_problems(tab: BrowserTab, count: Int) {
  for _ in 0..count {
    finish_problem(tab)
    tab.click("Next problem")
  }
}

// The dividend and the divisor.
pub fn problem_shown(tab: BrowserTab) -> (Int, Int) {
  (number(tab, ".writing-dividend"), number(tab, ".writing-divisor"))
}
