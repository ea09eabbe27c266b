// An earlier release opens for a while, and then today's page is back.
import json
import test_tabs { BrowserTab, TabStorageArea, open_tab }
import ./rules/classroom { Classroom }
import ./rules/pencil { hand_in, solve, strokes }
import ./rules/releases { Release, as_saved_by }
import ./teacher/carrying {
  carry, explain, note, offer_file, put_back, roll, save_file, short_list,
}

with test_tabs

const subtracting = "Last explained: Subtracting and borrowing"

fn area_of(release: Release) -> TabStorageArea {
  if release == :first { :local } else { :unsent }
}

fn work_in(release: Release, tab: BrowserTab, work: fn(edit Classroom)) {
  text = tab.stored(area_of(release), "classroom") else panic("the class is saved")
  var room = as_saved_by(release, json.decode<Classroom>(text))
  work(edit room)
  tab.store(area_of(release), "classroom", json.encode(as_saved_by(release, room)), is_heard: false)
  tab.reload()
}

// In the earlier release, Sisa has solved one problem, and tries 15, 14 and 16 in 7459 ÷ 23.
fn updated_from(release: Release) -> BrowserTab {
  tab = open_tab("/#teacher")
  tab.store(
    area_of(release),
    "classroom",
    `{"next_id": 2, "pupils": [[1, {"name": "Sisa", "level": "highland", "solved": 1,`
      + `"work": {"problem": {"dividend": 7459, "divisor": 23}},`
      + `"target": {"level": "highland", "difficulty": "subtraction", "index": 1}}]]}`,
    is_heard: false,
  )

  work_in(
    release,
    tab,
    room => for remainder in [15, 14, 16] { _ = hand_in(edit room.pupils[1], "369r{remainder}") },
  )

  tab
}

fn type_a_figure(edit room: Classroom) { room.pupils[1].write(strokes("4")[0]) }

test "one figure in an earlier release doesn't lose the note, or make her work count twice" {
  set_time_limit(120s)
  release = each(Release.all)
  tab = updated_from(release)
  explain(tab)
  file = save_file(tab)
  work_in(release, tab, type_a_figure)
  expect offer_file(tab, file.body) == "Nothing new" and roll(tab) == ["Sisa 1"]
  expect note(tab) == [subtracting, "Sisa"]
  put_back(tab, "Sisa")
  expect short_list(tab) == ["Sisa 2 slips Wrote 74 − 69 = 16. 7459 ÷ 23, step 1"]
}

test "children who join in an earlier release, and problems that are solved there, are kept" {
  set_time_limit(120s)
  release = each(Release.all)
  (tab, phone) = (updated_from(release), open_tab("/", browser: "phone"))
  explain(tab)
  file = carry(tab, phone)
  work_in(release, tab, room => {
    solve(edit room.pupils[1])
    inti = room.enroll("Inti", :valley, 1)
    solve(edit room.pupils[inti])
  })

  expect roll(tab) == ["Inti 1", "Sisa 2"] and note(tab) == [subtracting, "Sisa"]
  expect offer_file(tab, file.body) == "Nothing new"
  _ = carry(tab, phone)
  expect roll(phone) == ["Inti 1", "Sisa 2"]
}
