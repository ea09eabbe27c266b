import test_tabs { BrowserTab, css, open_tab }
import ../testing/carrying { carry, offer_file, save_file }
import ../testing/desk {
  explain, note, put_back, remove_child, remove_sample_class, roll, short_list,
}
import ../testing/opening { open_device, open_sample_class }
import ../testing/seat { finish_problem, hand_in_steps, press_keys, sit_down, try_remainders }

with test_tabs

const subtracting = "Last explained: Subtracting and borrowing"
const zeros = "Last explained: Zeros in the quotient"
const two_slips = "Sisa 2 slips Wrote 74 − 69 = 16. 7459 ÷ 23, step 1"

fn explained_to_sisa(device: Str = "tab") -> BrowserTab {
  tab = open_device(device)
  try_remainders(tab, [15, 14, 16])
  explain(tab)
  tab
}

fn zeros_explained_to_sample() -> BrowserTab {
  tab = open_sample_class()
  tab.click(css(".lesson-zero button"))
  tab
}

test "the note names the group, and each child is put back with her own slips" {
  set_time_limit(120s)
  tab = open_device("tab")
  try_remainders(tab, [15, 14, 16])
  sit_down(tab, "Inti")
  hand_in_steps(tab, ["1 7 1", "1 7 2", "1 7 3", "1 7 4"])
  expect note(tab) == []
  explain(tab)
  expect tab.is_visible("Nobody needs you just now") and note(tab) == [subtracting, "Sisa", "Inti"]
  expect tab.texts(css(".last-explained button")) == ["Put back", "Put back"]

  inti = "Inti 3 slips Wrote 7 − 7 = 4. 7028 ÷ 7, step 1"
  put_back(tab, "Inti")
  expect short_list(tab) == [inti] and note(tab) == [subtracting, "Sisa"]
  put_back(tab, "Sisa")
  expect short_list(tab) == [two_slips, inti] and tab.count(css(".last-explained")) == 0
}

test "the note lasts through a reload, and her slips come back on top of a new one" {
  set_time_limit(120s)
  tab = explained_to_sisa()
  try_remainders(tab, [6])
  expect short_list(tab) == []
  tab.reload()
  expect note(tab) == [subtracting, "Sisa"]
  put_back(tab, "Sisa")
  expect short_list(tab) == ["Sisa 3 slips Wrote 74 − 69 = 6. 7459 ÷ 23, step 1"]
}

test "she only gets back what the latest explanation cleared" {
  set_time_limit(120s)
  tab = explained_to_sisa()
  try_remainders(tab, [6, 7])
  listed = short_list(tab)
  expect listed == ["Sisa 2 slips Wrote 74 − 69 = 7. 7459 ÷ 23, step 1"]
  explain(tab)
  put_back(tab, "Sisa")
  expect short_list(tab) == listed and note(tab) == []
}

test "putting her back leaves what she has solved and written since" {
  set_time_limit(120s)
  tab = explained_to_sisa()
  sit_down(tab, "Sisa")
  finish_problem(tab)
  tab.click("Next problem")
  press_keys(tab, "4")
  put_back(tab, "Sisa")
  expect short_list(tab) == [two_slips] and roll(tab) == ["Inti 0", "Sisa 1"]
  sit_down(tab, "Sisa")
  expect tab.texts(css(".box")) == ["4", "", ""]
}

test "the next explanation replaces the note" {
  set_time_limit(120s)
  tab = zeros_explained_to_sample()
  put_back(tab, "Inti")
  expect tab.texts(css(".lesson-zero strong, .lesson-zero .badge")) == ["Inti", "2 slips"]
  tab.click(css(".lesson-trial_guess button"))
  expect note(tab) == ["Last explained: Testing a trial digit", "Killa"]
  expect tab.texts(css(".lesson strong")) == ["Inti", "Mateo"]
}

test "a child who's removed leaves the note, and a new sample class doesn't bring it back" {
  set_time_limit(120s)
  tab = zeros_explained_to_sample()
  remove_child(tab, "Inti")
  expect note(tab) == [zeros, "Sisa"]
  remove_sample_class(tab)
  expect note(tab) == []
  tab.click("Look around with a sample class")
  expect note(tab) == [] and tab.texts(css(".lesson-zero strong")) == ["Sisa", "Inti"]
}

test "putting her back in one tab shows in the other" {
  set_time_limit(120s)
  (one, other) = (explained_to_sisa(), open_tab("/#teacher"))
  expect note(other) == [subtracting, "Sisa"]
  one.click("Put back Sisa")
  for tab in [one, other] {
    expect tab.texts(css(".evidence")) == [two_slips] and tab.count(css(".last-explained")) == 0
  }
}

test "the note is all in Spanish, and fits a small phone" {
  set_time_limit(120s)
  tab = zeros_explained_to_sample()
  tab.click("Español")
  tab.click("Docente")
  tab.resize(360, 640)
  expect tab.texts(css(".last-explained :is(h2, p, strong, button)")) == [
    "Última explicación: Ceros en el cociente",
    "Si alguien no la escuchó, puede reponer su nombre en la lista.",
    "Sisa",
    "Reponer",
    "Inti",
    "Reponer",
  ]

  expect not tab.overflows_horizontally(css("html"))
  for part in [css(".last-explained"), "Reponer a Sisa", "Reponer a Inti"] {
    box = tab.bounding_box(part)
    expect box.x >= 0 and box.x + box.width <= 360
  }
}

test "the note outlasts a file, and no file of the explanation takes her off the list again" {
  set_time_limit(120s)
  (phone, tablet) = (explained_to_sisa("phone"), open_tab("/", browser: "tablet"))
  explained = carry(phone, tablet)
  expect note(phone) == [subtracting, "Sisa"] and note(tablet) == []
  put_back(phone, "Sisa")
  expect offer_file(phone, explained.body) == "Nothing new"
  expect offer_file(phone, save_file(tablet).body) == "Nothing new"
  expect short_list(phone) == [two_slips]

  // The tablet had already cleared them, and a file reopens nothing.
  _ = carry(phone, tablet)
  expect short_list(tablet) == [] and short_list(phone) == [two_slips]
}

test "a device that never heard of the explanation keeps her listed, whichever file comes later" {
  set_time_limit(120s)
  (phone, tablet) = (open_device("phone"), open_device("tablet"))
  try_remainders(tablet, [15, 14, 16])
  _ = carry(tablet, phone)
  explain(phone)
  explained = save_file(phone)
  put_back(phone, "Sisa")
  _ = carry(phone, tablet)
  expect offer_file(tablet, explained.body) == "Nothing new"
  for tab in [phone, tablet] { expect short_list(tab) == [two_slips] }

  explain(tablet)
  _ = carry(tablet, phone)
  expect short_list(phone) == [] and note(phone) == []
}

test "she leaves the note when a file shows that it was explained to her elsewhere too" {
  set_time_limit(120s)
  (phone, tablet) = (open_device("phone"), open_device("tablet"))
  try_remainders(tablet, [15, 14, 16])
  _ = carry(tablet, phone)
  for tab in [phone, tablet] { explain(tab) }
  _ = carry(tablet, phone)
  expect note(phone) == [] and note(tablet) == [subtracting, "Sisa"]
}

test "a double click neither undoes an explanation nor puts back a second child" {
  set_time_limit(120s)
  tab = open_sample_class()
  tab.double_click(css(".lesson-zero button"))
  expect note(tab) == [zeros, "Sisa", "Inti"]
  tab.double_click("Put back Sisa")
  expect note(tab) == [zeros, "Inti"]
}
