// Helpers for page tests with several devices.
import test_tabs { BrowserTab, TestFile, css, role, wait }
import ../desk { hand_in_steps, open_class }

// Sisa has 7459 ÷ 23 and Inti has 7028 ÷ 7, as an earlier release saved them.
pub fn open_device(name: Str) -> BrowserTab { open_class("/#teacher", browser: name) }

pub fn open_desk(tab: BrowserTab, section: Str) {
  tab.click("Teacher")
  tab.click(section)
}

pub fn save_file(tab: BrowserTab) -> TestFile {
  open_desk(tab, "Devices")
  tab.click("Save to a file")
  wait(1s)
  tab.downloads().last() else panic("nothing was downloaded")
}

pub fn choose_file(tab: BrowserTab, contents: [u8]) {
  tab.add_file("chosen.json", "application/json", contents)
  tab.type(css("input[type=file]"), "chosen.json")
  wait(1s)
}

// Returns what the page says about the file.
pub fn offer_file(tab: BrowserTab, contents: [u8]) -> Text {
  open_desk(tab, "Devices")
  choose_file(tab, contents)
  tab.texts(css("dialog p, .devices .alert")).join(" ")
}

pub fn say_yes(tab: BrowserTab) {
  tab.click("Yes, bring it in")
  wait(1s)
  expect tab.texts(css(".devices .alert")) == ["The file was brought in."]
}

pub fn carry(from: BrowserTab, to: BrowserTab) -> TestFile {
  file = save_file(from)
  _ = offer_file(to, file.body)
  say_yes(to)
  file
}

pub fn sit_down(tab: BrowserTab, name: Str) {
  tab.click("Pupils")
  tab.click(css(".tiles strong", text: name))
}

pub fn join(tab: BrowserTab, name: Str) {
  tab.click("Pupils")
  tab.type("New here? Write your name", name)
  tab.click("Start dividing")
}

// Each name, and how many problems she has solved.
pub fn roll(tab: BrowserTab) -> List<Text> {
  open_desk(tab, "Class")
  names = tab.texts(css("tbody td:nth-child(1)"))
  solved = tab.texts(css("tbody td:nth-child(2)"))
  List.filled_by(solved.size, row => "{names[row]} {solved[row]}")
}

pub fn short_list(tab: BrowserTab) -> List<Text> {
  open_desk(tab, "Who needs what")
  tab.texts(css(".evidence"))
}

// Presses the one card's button.
pub fn explain(tab: BrowserTab) {
  open_desk(tab, "Who needs what")
  tab.click("I’ve explained it")
}

// The note's heading and then its children, or nothing if there's no note.
pub fn note(tab: BrowserTab) -> List<Text> {
  open_desk(tab, "Who needs what")
  tab.texts(css(".last-explained h2, .last-explained strong"))
}

pub fn put_back(tab: BrowserTab, name: Str) {
  open_desk(tab, "Who needs what")
  tab.click("Put back {name}")
}

// Gives three problems of the kind that's picked, which is Zeros at step 2 to begin with.
pub fn give(tab: BrowserTab, name: Str) {
  open_desk(tab, "Build problems")
  tab.type("Give it to", name)
  tab.click(role(:option, name))
  tab.click("Give 3 problems like this")
}

pub fn assigned(tab: BrowserTab) -> List<Text> {
  open_desk(tab, "Build problems")
  tab.texts(css(".assigned"))
}

// Sisa hands in 3, 69 and each of these.
pub fn try_remainders(tab: BrowserTab, remainders: [Int]) {
  sit_down(tab, "Sisa")
  hand_in_steps(tab, remainders.map(remainder => "3 69 {remainder}").map(step => step[..]))
}

pub fn number(tab: BrowserTab, selector: Str) -> Int {
  tab.texts(css(selector)).join("").to_int() else panic("there's no number there")
}

// Works the next step of the problem on the screen, and returns whether it was the last.
pub fn solve_step(tab: BrowserTab) -> Bool {
  (dividend, divisor) = (number(tab, ".writing-dividend"), number(tab, ".writing-divisor"))
  later_steps = "{dividend / divisor}".size - 1 - tab.count(css(".writing-quotient"))
  head = dividend / 10.pow(later_steps)
  digit = head / divisor % 10
  hand_in_steps(tab, ["{digit} {digit * divisor} {head % divisor}"])
  later_steps == 0
}

pub fn finish_problem(tab: BrowserTab) {
  while not solve_step(tab) {}
}

// Works the rest of the problem on the screen, and goes on to the next, `count` times.
pub fn solve_problems(tab: BrowserTab, count: Int) {
  for _ in 0..count {
    finish_problem(tab)
    tab.click("Next problem")
  }
}
