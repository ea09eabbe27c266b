import json
import test_tabs { TestFile, css, open_blank_tab, open_tab, role }
import ../rules/class_file
import ../rules/classroom { Classroom }
import ../testing/carrying { carry, choose_file, offer_file, save_file, say_yes }
import ../testing/desk {
  assigned, give, open_desk, remove_child, remove_sample_class, roll, set_level, short_list,
}
import ../testing/opening { open_device, open_sample_class }
import ../testing/pencil { solve, subtract_wrongly }
import ../testing/seat {
  finish_problem, hand_in_steps, join, number, press_keys, sit_down, solve_problems, try_remainders,
}

with test_tabs

test "a device with no children takes the whole class, but only after a yes" {
  set_time_limit(120s)
  (tablet, empty) = (open_device("tablet"), open_tab("/", browser: "empty"))
  open_desk(tablet, "Layout")
  tablet.click("Quotient on top")
  sit_down(tablet, "Inti")
  solve_problems(tablet, 1)
  try_remainders(tablet, [15, 14])
  press_keys(tablet, "16")
  file = save_file(tablet)

  expect offer_file(empty, file.body)
    == "Inti and Sisa would join. The layout and the writing direction would be the file’s."
  empty.click("No")
  expect empty.stored(:unsent, "classroom") is none

  _ = offer_file(empty, file.body)
  say_yes(empty)
  expect roll(empty) == ["Inti 1", "Sisa 0"]
  sit_down(empty, "Sisa")
  expect empty.count(css(".sheet-roof")) == 1 and empty.texts(css(".box")) == ["3", "69", "16"]
  press_keys(empty, " ")
  expect short_list(empty) == ["Sisa 2 slips Wrote 74 − 69 = 16. 7459 ÷ 23, step 1"]
  expect empty.texts(css(".lesson h2")) == ["Subtracting and borrowing"]
}

test "an explanation on one device clears the slips that it knew of, on both" {
  set_time_limit(120s)
  (phone, tablet) = (open_device("phone"), open_device("tablet"))
  try_remainders(tablet, [15, 14, 16])
  first = carry(tablet, phone)
  expect short_list(phone) == ["Sisa 2 slips Wrote 74 − 69 = 16. 7459 ÷ 23, step 1"]
  phone.click("I’ve explained it")

  try_remainders(tablet, [6])
  _ = carry(tablet, phone)
  expect short_list(phone) == [] and offer_file(phone, first.body) == "Nothing new"

  try_remainders(tablet, [7])
  expect short_list(tablet) == ["Sisa 4 slips Wrote 74 − 69 = 7. 7459 ÷ 23, step 1"]
  for (from, to) in [(tablet, phone), (phone, tablet)] {
    _ = carry(from, to)
    expect short_list(to) == ["Sisa 2 slips Wrote 74 − 69 = 7. 7459 ÷ 23, step 1"]
  }
}

test "a slip on each device puts her on the list, and leaves her a problem on each" {
  set_time_limit(120s)
  (phone, tablet) = (open_device("phone"), open_device("tablet"))
  try_remainders(tablet, [15, 5])
  try_remainders(phone, [14])
  expect short_list(tablet) == [] and short_list(phone) == []
  _ = carry(tablet, phone)
  _ = carry(phone, tablet)
  for (tab, steps_done) in [(phone, 0), (tablet, 1)] {
    expect short_list(tab) == ["Sisa 2 slips Wrote 74 − 69 = 15. 7459 ÷ 23, step 1"]
    sit_down(tab, "Sisa")
    expect tab.count(css(".writing-quotient")) == steps_done
  }
}

test "an explanation doesn't clear the slips that she made on another device" {
  set_time_limit(120s)
  (phone, tablet) = (open_device("phone"), open_device("tablet"))
  try_remainders(phone, [15, 14, 16])
  open_desk(phone, "Who needs what")
  phone.click("I’ve explained it")
  try_remainders(tablet, [6, 7, 8])
  _ = carry(tablet, phone)
  expect short_list(phone) == ["Sisa 2 slips Wrote 74 − 69 = 8. 7459 ÷ 23, step 1"]
}

test "an assignment and a level travel, and are applied once" {
  set_time_limit(120s)
  (phone, tablet) = (open_device("phone"), open_device("tablet"))
  sit_down(tablet, "Inti")
  hand_in_steps(tablet, ["1 7 0"])
  give(phone, "Inti")
  set_level(phone, "Sisa", "summit")

  file = save_file(phone)
  expect offer_file(tablet, file.body) == "The records of Inti and Sisa would change."
  say_yes(tablet)
  expect assigned(tablet) == ["Inti has 3 to do: Zeros, step 2"]
  sit_down(tablet, "Sisa")
  divisor = number(tablet, ".writing-divisor")
  expect divisor >= 23 and 1000 <= number(tablet, ".writing-dividend") / divisor <= 9999
  sit_down(tablet, "Inti")
  expect number(tablet, ".writing-dividend") == 7028 and number(tablet, ".writing-quotient") == 1

  solve_problems(tablet, 4)
  expect offer_file(tablet, file.body) == "Nothing new"
  _ = carry(tablet, phone)
  expect roll(phone) == ["Inti 4", "Sisa 0"] and assigned(phone) == []
}

test "work counts once by way of a third device, and a child who joins again adds to it" {
  set_time_limit(120s)
  (phone, tablet) = (open_device("phone"), open_device("tablet"))
  third = open_tab("/", browser: "third")
  for (name, count) in [("SISA", 2), ("Nina", 1)] {
    join(third, name)
    solve_problems(third, count)
  }

  sit_down(tablet, "Sisa")
  solve_problems(tablet, 1)
  file = carry(third, tablet)
  _ = carry(tablet, phone)
  expect roll(phone) == ["Inti 0", "Nina 1", "Sisa 3"]
  expect offer_file(phone, file.body) == "Nothing new"

  remove_child(third, "Nina")
  join(third, "Nina")
  solve_problems(third, 1)
  _ = carry(third, phone)
  expect roll(phone) == ["Inti 0", "Nina 2", "Sisa 3"]
}

test "a capital doesn't make another child, but an accent or another apostrophe does" {
  set_time_limit(120s)
  (tablet, phone) = (open_tab("/", browser: "tablet"), open_tab("/", browser: "phone"))
  for name in ["José", "Ch’aska"] {
    join(tablet, name)
    finish_problem(tablet)
  }

  for name in ["JOSÉ", "Jose", "Ch'aska"] { join(phone, name) }
  expect offer_file(phone, save_file(tablet).body)
    == "Ch’aska would join. The record of JOSÉ would change."
  say_yes(phone)
  expect roll(phone).sorted() == ["Ch'aska 0", "Ch’aska 1", "JOSÉ 1", "Jose 0"]
}

test "clean problems on one device end her practice on the other" {
  set_time_limit(120s)
  (phone, tablet) = (open_device("phone"), open_device("tablet"))
  sit_down(tablet, "Inti")
  press_keys(tablet, "17 0 ")
  tablet.click("Bring down the 2")

  var files = List<TestFile>()
  for (count, standing) in [(1, "Practicing"), (2, "Practicing"), (1, "Steady")] {
    sit_down(tablet, "Inti")
    solve_problems(tablet, count)
    files.push(carry(tablet, phone))
    sit_down(phone, "Inti")
    expect phone.texts(css(".skills .badge"))[2] == standing
  }

  expect offer_file(phone, files[0].body) == "Nothing new"
}

test "a bad file is refused with its reason, and changes nothing" {
  set_time_limit(120s)
  (phone, tablet) = (open_device("phone"), open_device("tablet"))
  try_remainders(tablet, [5])
  good = save_file(tablet).text()
  before = phone.stored(:unsent, "classroom")
  photograph: List<u8> = [0xff, 0xd8, 0xff, 0xe0, 0, 0x10, 'J', 'F', 'I', 'F', 0]
  expect offer_file(phone, "").starts_with("That file isn’t a class")
  expect offer_file(phone, good[..good.size / 2]).starts_with("That file is cut short")
  expect offer_file(phone, photograph).starts_with("That file isn’t a class")
  expect offer_file(phone, good.replace(`"remainder":5`, `"remainder":6`))
    .starts_with("That file holds work that breaks a rule")
  expect phone.count(role(:alert)) == 1 and phone.stored(:unsent, "classroom") == before
  expect offer_file(phone, good) == "The record of Sisa would change."
}

test "the sample class stays out of a file, and has to go before one comes in" {
  set_time_limit(120s)
  (tablet, sampled) = (open_device("tablet"), open_sample_class("sampled"))
  join(sampled, "Nina")
  expect offer_file(tablet, save_file(sampled).body) == "Nina would join."
  tablet.click("No")

  file = save_file(tablet)
  expect offer_file(sampled, file.body)
    == "Remove the sample class first, and then bring the file in."
  remove_sample_class(sampled)
  expect offer_file(sampled, file.body) == "Inti and Sisa would join."
  say_yes(sampled)
  expect roll(sampled) == ["Inti 0", "Nina 0", "Sisa 0"]
}

test "a file is named by the device's own date and time, even with no children" {
  tab = open_blank_tab()
  tab.set_time_zone("America/Lima")
  tab.visit("/")
  file = save_file(tab)
  expect file.name.starts_with("class-2027-03-01-04-00-") and file.name.ends_with(".json")
  expect tab.texts(css(".devices .alert")) == ["Saved as {file.name}."]
  expect offer_file(tab, file.body) == "Nothing new"
}

test "no file is saved of a class that the device can't store" {
  tab = open_device("tablet")
  tab.set_storage_full(true)
  tab.click("Devices")
  tab.click("Save to a file")
  expect tab.has_text(css(".devices .alert"), "No file was saved") and tab.downloads().is_empty()
  tab.set_storage_full(false)
  file = save_file(tab)
  tab.reload()
  expect offer_file(tab, file.body) == "Nothing new"
}

test "what a child does in another tab while the teacher decides is kept" {
  set_time_limit(120s)
  (phone, tablet) = (open_device("phone"), open_device("tablet"))
  try_remainders(tablet, [15])
  _ = offer_file(phone, save_file(tablet).body)
  sisa = open_tab("/", browser: "phone")
  try_remainders(sisa, [14, 5])
  say_yes(phone)
  expect sisa.texts(css(".writing-quotient")) == ["3"]
  expect short_list(phone) == ["Sisa 2 slips Wrote 74 − 69 = 15. 7459 ÷ 23, step 1"]
}

test "a class is carried in Spanish" {
  file = save_file(open_device("tablet"))
  phone = open_tab("/?lang=es#teacher", browser: "phone")
  phone.click("Dispositivos")
  choose_file(phone, file.body)
  expect phone.texts(css("dialog p")) == ["Inti y Sisa entrarían a la clase."]
  phone.click("Sí, traerlo")
  choose_file(phone, file.body)
  expect phone.is_visible("Nada nuevo") and phone.is_visible("Traer un archivo")
  phone.click("Guardar en un archivo")
  expect phone.downloads()[0].name.starts_with("clase-2027-03-01-")
}

// Each of sixty children has slipped once, and solved two problems.
fn large_file(device: Str) -> Text {
  var room = Classroom {}
  for child in 1..=60 {
    id = room.enroll("María Quispe Huamán {child.zero_pad(2)}", :summit, child)
    subtract_wrongly(edit room.pupils[id])
    for _ in 0..2 { solve(edit room.pupils[id]) }
  }

  json.encode(class_file.save(edit room, device))
}

test "sixty children come in on a small phone, and each is named first" {
  set_time_limit(120s)
  phone = open_tab("/", browser: "phone")
  phone.resize(360, 640)
  for device in ["first", "second"] {
    expect offer_file(phone, large_file(device)).split_text("Huamán").list().size == 61
    expect not phone.overflows_horizontally(css("dialog"))
    say_yes(phone)
  }

  phone.click("Pupils")
  expect phone.texts(css(".tiles small")) == List.filled(60, "4 problems solved")
  expect short_list(phone).size == 60
}
