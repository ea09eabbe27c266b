import test_tabs { TabStorageArea, css, open_tab, role }
import ./testing/desk { remove_child }
import ./testing/opening { open_class, stored_class }
import ./testing/seat { join, press_keys }

with test_tabs

// A test can't kill its browser. Stet copies this area to disk after each write, and no other.
test "the class is saved where a crash can't undo it" {
  tab = open_tab("/")
  join(tab, "Sisa")
  expect tab.stored(:unsent, "classroom")?.contains("Sisa") == true
}

test "a class that the first release saved goes on, and is left there for a rollback" {
  tab = open_class("/#pupil-1", area: :local)
  before = tab.stored(:local, "classroom")
  press_keys(tab, "369 5 ")
  tab.reload()
  expect tab.texts(css(".writing-quotient")) == ["3"]
  tab.click("Pupils")
  expect tab.texts(css(".tiles strong")) == ["Inti", "Sisa"]
  expect tab.stored(:local, "classroom") == before
}

test "a child who's removed is erased from the first release's class too" {
  tab = open_class("/#teacher", area: :local)
  remove_child(tab, "Sisa")
  for area in [TabStorageArea.local, :unsent] {
    text = stored_class(tab, area)
    expect text.contains("Inti") and not text.contains("Sisa")
  }
}

test "a first release's class that can't be read is reported until a new one begins, and kept" {
  tab = open_tab("/")
  tab.store(:local, "classroom", "torn page")
  tab.reload()
  expect tab.has_text(role(:alert), "couldn’t be read")
  join(tab, "Sisa")
  expect tab.count(role(:alert)) == 0 and tab.stored(:local, "classroom") == "torn page"
}

test "work goes on while the device is full, and is saved once there's room" {
  tab = open_class("/#pupil-1")
  tab.set_storage_full(true)
  press_keys(tab, "369 5 ")
  expect tab.is_visible("Your changes couldn't be saved on this device.")
  tab.set_storage_full(false)
  press_keys(tab, "2")
  tab.reload()
  expect tab.texts(css(".writing-quotient")) == ["3"] and tab.texts(css(".box")) == ["2", "", ""]
}
