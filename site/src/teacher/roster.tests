import test_tabs { css, open_tab, wait }
import ../testing/desk { remove_child, set_level }
import ../testing/opening { open_class }
import ../testing/seat { press_keys }

with test_tabs

test "the table shows each child's counts and skills" {
  tab = open_class("/#pupil-1")
  press_keys(tab, "4!369 5 1!246 11 9 492 7 ")
  tab.click("Teacher")
  tab.click("Class")
  cells = tab.texts(css("tbody td"))
  expect tab.texts(css("th"))[..8].join("|")
    == "Name|Solved|Own fixes|Trial guesses|Subtraction|Zeros|Remainders|Products"
  expect cells[..5] == ["Inti", "0", "0", "Not met yet", "Not met yet"]
  expect cells[10..15] == ["Sisa", "1", "2", "Not met yet", "Practicing"]
}

test "the teacher changes a level" {
  tab = open_class("/#teacher")
  set_level(tab, "Sisa", "valley")
  expect tab.value("Level of Inti") == "hillside"
  tab.visit("/#pupil-1")
  expect tab.texts(css(".writing-divisor"))[0].size == 1
}

test "a child is only removed once the teacher is sure, even while she's at work" {
  tab = open_class("/#teacher")
  sisa = open_tab("/#pupil-1")
  tab.click("Class")
  tab.click("Remove Sisa")
  tab.click("Keep")
  wait(1s)
  expect sisa.is_visible("Bring down the 5")
  remove_child(tab, "Sisa")
  expect sisa.texts(css(".tiles strong")) == ["Inti"]
}
