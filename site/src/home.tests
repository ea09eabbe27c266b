import test_tabs { css, open_tab, role }
import ./testing/desk { remove_child, remove_sample_class }
import ./testing/opening { open_sample_class }
import ./testing/seat { join }

with test_tabs

test "children add their names, which are kept in order" {
  tab = open_tab("/")
  for name in ["Sisa", "Álvaro", "inti"] {
    join(tab, name)
    tab.back()
  }

  tab.reload()
  expect tab.texts(css(".tiles strong")) == ["Álvaro", "inti", "Sisa"]
}

test "a blank name and a repeated one are turned down" {
  tab = open_tab("/")
  tab.click("Start dividing")
  expect tab.texts(role(:alert)) == ["Write your name first."]
  tab.type("New here? Write your name", "Sisa")
  expect tab.count(role(:alert)) == 0
  tab.click("Start dividing")
  tab.back()
  join(tab, " sisa")
  expect tab.has_text(role(:alert), "That name is here already.")
  expect tab.texts(css(".tiles strong")) == ["Sisa"]
}

test "the sample shows 1289 ÷ 23 worked out" {
  tab = open_tab("/")
  expect tab.texts(css(".writing-quotient")) == ["5", "6"]
  expect tab.texts(css(".writing-product")) == ["115", "138"]
  expect tab.texts(css(".writing-remainder")) == ["13", "1"]
}

test "a saved class that can't be read is reported, and a copy is kept" {
  tab = open_tab("/")
  tab.store(:unsent, "classroom", "torn page")
  tab.reload()
  expect tab.has_text(role(:alert), "couldn’t be read")
  join(tab, "Sisa")
  expect tab.stored(:unsent, "classroom.unread") == "torn page"
}

test "a new child starts at the level that she picks" {
  tab = open_tab("/")
  join(tab, "Sisa", level: "summit")
  expect tab.texts(css("h1")) == ["Sisa"] and tab.texts(css(".writing-divisor"))[0].size == 2
  tab.press("4")
  expect tab.texts(css(".box")) == ["4", "", ""]
}

test "a real Rosa isn't sent to the made-up one, whose work goes with the sample class" {
  tab = open_sample_class()
  join(tab, "Rosa")
  expect tab.texts(role(:alert))
    == ["A made-up child in the sample class has that name. Add your surname."]
}

test "the tiles say just which children will go with the sample class" {
  tab = open_sample_class()

  // A real child takes the name of a made-up one who has been removed.
  remove_child(tab, "Rosa")
  for name in ["Rosa", "Nina"] { join(tab, name) }

  tab.click("Pupils")
  (names, notes) = (tab.texts(css(".tiles strong")), tab.texts(css(".tiles small")))
  remove_sample_class(tab)
  tab.click("Pupils")
  kept = tab.texts(css(".tiles strong"))
  expect kept == ["Nina", "Rosa"]
  for i, name in names { expect (notes[i] == "Made-up child") == not kept.has(name) }
}
