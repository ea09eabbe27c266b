// An earlier release opens for a while, and then today's page is back.
import json
import test_tabs { BrowserTab, TabStorageArea, css, open_tab, role }
import ./rules/classroom { Classroom }
import ./rules/releases/release { Release }
import ./testing/carrying { carry, offer_file, save_file }
import ./testing/children { saved_class, saved_sisa }
import ./testing/desk { explain, note, put_back, remove_child, roll, short_list }
import ./testing/opening { stored_class }
import ./testing/pencil { hand_in, solve, strokes }
import ./testing/releases { as_saved_by, earlier_releases }
import ./testing/seat { finish_problem, join }

with test_tabs

const subtracting = "Last explained: Subtracting and borrowing"

fn area_of(release: Release) -> TabStorageArea {
  if release == :first { :local } else { :unsent }
}

fn after_work_in(release: Release, tab: BrowserTab, work: fn(edit Classroom)) -> Text {
  text = stored_class(tab, area: area_of(release))
  var room = as_saved_by(release, json.decode<Classroom>(text))
  work(edit room)
  json.encode(as_saved_by(release, room))
}

fn work_in(release: Release, tab: BrowserTab, work: fn(edit Classroom)) {
  tab.store(area_of(release), "classroom", after_work_in(release, tab, work), is_heard: false)
  tab.reload()
}

// In the earlier release, Sisa has solved one problem, and tries 15, 14 and 16 in 7459 ÷ 23.
fn updated_from(release: Release) -> BrowserTab {
  tab = open_tab("/#teacher")
  tab.store(area_of(release), "classroom", saved_class([saved_sisa(solved: 1)]), is_heard: false)
  work_in(
    release,
    tab,
    room => for remainder in [15, 14, 16] { _ = hand_in(edit room.pupils[1], "369r{remainder}") },
  )

  tab
}

fn type_a_figure(edit room: Classroom) { room.pupils[1].write(strokes("4")[0]) }

test "one figure in an earlier release doesn't lose the note, or make her work count twice" {
  set_time_limit(120s)
  release = each(earlier_releases())
  tab = updated_from(release)
  explain(tab)
  file = save_file(tab)
  work_in(release, tab, type_a_figure)
  expect offer_file(tab, file.body) == "Nothing new" and roll(tab) == ["Sisa 1"]
  expect note(tab) == [subtracting, "Sisa"]
  put_back(tab, "Sisa")
  expect short_list(tab) == ["Sisa 2 slips Wrote 74 − 69 = 16. 7459 ÷ 23, step 1"]
}

test "children who join in an earlier release, and problems that are solved there, are kept" {
  set_time_limit(120s)
  release = each(earlier_releases())
  (tab, phone) = (updated_from(release), open_tab("/", browser: "phone"))
  explain(tab)
  file = carry(tab, phone)
  work_in(release, tab, room => {
    solve(edit room.pupils[1])
    inti = room.enroll("Inti", :valley, 1)
    solve(edit room.pupils[inti])
  })

  expect roll(tab) == ["Inti 1", "Sisa 2"] and note(tab) == [subtracting, "Sisa"]
  expect offer_file(tab, file.body) == "Nothing new"
  _ = carry(tab, phone)
  expect roll(phone) == ["Inti 1", "Sisa 2"]
}

test "a class that's only been looked at since the update is safe too" {
  set_time_limit(120s)
  tab = updated_from(:put_back)
  explain(tab)
  file = save_file(tab)

  // This is the device as the release :put_back would have left it.
  for key in tab.stored_keys(:unsent) {
    if key != "classroom" { tab.store(:unsent, key, none, is_heard: false) }
  }

  work_in(:put_back, tab, _ => {})
  work_in(:tries, tab, type_a_figure)
  expect offer_file(tab, file.body) == "Nothing new" and note(tab) == [subtracting, "Sisa"]
}

test "an old tab works beside two of today's" {
  set_time_limit(120s)
  teacher = updated_from(:tries)
  explain(teacher)
  file = save_file(teacher)
  sisa = open_tab("/#pupil-1")
  for _ in 0..2 {
    teacher.store(
      :unsent,
      "classroom",
      after_work_in(:tries, teacher, room => solve(edit room.pupils[1])),
    )
    finish_problem(sisa)
    sisa.click("Next problem")
  }

  expect offer_file(teacher, file.body) == "Nothing new" and roll(teacher) == ["Sisa 5"]
}

test "a class that can't be read comes back from the spare" {
  set_time_limit(120s)
  tab = updated_from(:first)
  explain(tab)
  file = save_file(tab)
  tab.store(:unsent, "classroom", "torn page")
  tab.reload()
  expect tab.count(role(:alert)) == 0 and note(tab) == [subtracting, "Sisa"]
  expect offer_file(tab, file.body) == "Nothing new"
}

test "a child who's removed is erased from every copy, whatever her id is in the first release" {
  set_time_limit(120s)
  tab = updated_from(:first)
  join(tab, "Killa")
  work_in(:first, tab, room => _ = room.enroll("Inti", :valley, 1))
  remove_child(tab, "Inti")
  tab.reload()
  expect roll(tab) == ["Killa 0", "Sisa 1"]
  for area in [TabStorageArea.local, :unsent] {
    for key in tab.stored_keys(area) { expect tab.stored(area, key)?.contains("Inti") == false }
  }
}

// slow/going_back.py plays this with the real release, whose saved form is today's.
test "a class and its files pass both ways with the release :spare_copy" {
  set_time_limit(120s)
  tab = updated_from(:first)
  explain(tab)
  first = save_file(tab)
  work_in(:spare_copy, tab, _ => {})
  expect note(tab) == [subtracting, "Sisa"] and offer_file(tab, first.body) == "Nothing new"
  put_back(tab, "Sisa")
  second = save_file(tab)
  work_in(:spare_copy, tab, _ => {})
  expect roll(tab) == ["Sisa 1"]
  expect short_list(tab) == ["Sisa 2 slips Wrote 74 − 69 = 16. 7459 ÷ 23, step 1"]
  for file in [first, second] { expect offer_file(tab, file.body) == "Nothing new" }
}
