// What the teacher does at her desk, and what she sees there.
import test_tabs { BrowserTab, css, role }

pub fn open_desk(tab: BrowserTab, section: Str) {
  tab.click("Teacher")
  tab.click(section)
}

// Each name, and how many problems she has solved.
pub fn roll(tab: BrowserTab) -> List<Text> {
  open_desk(tab, "Class")
  names = tab.texts(css("tbody td:nth-child(1)"))
  solved = tab.texts(css("tbody td:nth-child(2)"))
  List.filled_by(solved.size, row => "{names[row]} {solved[row]}")
}

pub fn remove_child(tab: BrowserTab, name: Str) {
  open_desk(tab, "Class")
  tab.click("Remove {name}")
  tab.click(css("dialog button", text: "Remove"))
}

pub fn remove_sample_class(tab: BrowserTab) {
  tab.click("Teacher")
  tab.click("Remove the sample class")
  tab.click("OK")
}

pub fn set_level(tab: BrowserTab, name: Str, level: Str) {
  open_desk(tab, "Class")
  tab.type("Level of {name}", level)
}

pub fn short_list(tab: BrowserTab) -> List<Text> {
  open_desk(tab, "Who needs what")
  tab.texts(css(".evidence"))
}

// Presses the one card's button.
pub fn explain(tab: BrowserTab) {
  open_desk(tab, "Who needs what")
  tab.click("I’ve explained it")
}

// The note's heading and then its children, or nothing if there's no note.
pub fn note(tab: BrowserTab) -> List<Text> {
  open_desk(tab, "Who needs what")
  tab.texts(css(".last-explained h2, .last-explained strong"))
}

pub fn put_back(tab: BrowserTab, name: Str) {
  open_desk(tab, "Who needs what")
  tab.click("Put back {name}")
}

// Gives three problems of the kind that's picked, which is Zeros at step 2 to begin with.
pub fn give(tab: BrowserTab, name: Str) {
  open_desk(tab, "Build problems")
  tab.type("Give it to", name)
  tab.click(role(:option, name))
  tab.click("Give 3 problems like this")
}

pub fn assigned(tab: BrowserTab) -> List<Text> {
  open_desk(tab, "Build problems")
  tab.texts(css(".assigned"))
}
