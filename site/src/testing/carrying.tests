// Carries the class between devices, by file.
import test_tabs { BrowserTab, TestFile, css, wait }
import ./desk { open_desk }

pub fn save_file(tab: BrowserTab) -> TestFile {
  open_desk(tab, "Devices")
  tab.click("Save to a file")
  wait(1s)
  tab.downloads().last() else panic("nothing was downloaded")
}

pub fn choose_file(tab: BrowserTab, contents: [u8]) {
  tab.add_file("chosen.json", "application/json", contents)
  tab.type(css("input[type=file]"), "chosen.json")
  wait(1s)
}

// Returns what the page says about the file.
pub fn offer_file(tab: BrowserTab, contents: [u8]) -> Text {
  open_desk(tab, "Devices")
  choose_file(tab, contents)
  tab.texts(css("dialog p, .devices .alert")).join(" ")
}

pub fn say_yes(tab: BrowserTab) {
  tab.click("Yes, bring it in")
  wait(1s)
  expect tab.texts(css(".devices .alert")) == ["The file was brought in."]
}

pub fn carry(from: BrowserTab, to: BrowserTab) -> TestFile {
  file = save_file(from)
  _ = offer_file(to, file.body)
  say_yes(to)
  file
}
