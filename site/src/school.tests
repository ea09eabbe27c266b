import test_tabs { open_tab }

with test_tabs

// A test can't kill its browser. Stet copies this area to disk after each write, and no other.
test "the class is saved where a crash can't undo it" {
  tab = open_tab("/")
  tab.type("New here? Write your name", "Sisa")
  tab.click("Start dividing")
  expect tab.stored(:unsent, "classroom")?.contains("Sisa") == true
}
