import test_tabs { BrowserTab, css, wait }
import ../desk { hand_in_steps, is_within, middle, open_class, press_keys, tap_at }

with test_tabs

test "on a small phone, the keys stay put as the advice comes and goes" {
  set_time_limit(120s)
  tab = open_class(each("/#pupil-1", "/?lang=es#pupil-1"))
  tab.resize(360, 640)
  at_first = tab.bounding_box("1")
  for step in ["4 92 18", "3 68 6", "3 69 5"] {
    hand_in_steps(tab, [step])
    expect tab.bounding_box("1") == at_first
  }
}

// Inti gets 788888 ÷ 98.
fn seat_at_summit(tab: BrowserTab, width: Int, height: Int, layout: Str) {
  var saved = tab.stored(:unsent, "classroom") else panic("the class is saved")
  saved = saved.replace(`7028, "divisor": 7`, `788888, "divisor": 98`).replace("hillside", "summit")
  tab.store(
    :unsent,
    "classroom",
    saved.replace(`"next_id"`, `"layout": "` + layout + `", "next_id"`),
  )
  tab.resize(width, height)
  tab.click(css(`nav a[href="#home"]`))
  tab.click(css(".tiles strong", text: "Inti"))
}

// These bring out each thing that the llama says, at its longest, in 788888 ÷ 98, which is 8049.
const longest_speeches: List<Str> = [
  "1!2!3!4!5!6!7!0!9882 ",
  "999 ",
  "!8888 888 ",
  "784 ",
  "999 ",
  "!7686 102 ",
  "!0 ",
  " ",
  "!8784 4 ",
  "9882 1 ",
  "!0  ",
  "4392 96 ",
  "9882 8",
]

test "nothing that the llama says moves a key or is cut off, on any screen or in either language" {
  set_time_limit(120s)
  tab = open_class(each("/#teacher", "/?lang=es#teacher"))
  (width, height, layout) = each(
    (360, 640, "corner"),
    (360, 640, "roof"),
    (412, 732, "colon"),
    (740, 640, "corner"),
    (1280, 720, "roof"),
  )

  seat_at_summit(tab, width, height, layout)
  at_first = tab.bounding_boxes(css(".keypad button"))
  expect at_first.size == 14 and at_first.all(key => key.y + key.height <= F64(height))
  for keys in longest_speeches {
    press_keys(tab, keys)
    expect tab.bounding_boxes(css(".keypad button")) == at_first
    speech = tab.bounding_box(css(".speech"))
    expect speech.y + speech.height <= at_first[0].y
    for line in tab.bounding_boxes(css(".speech > *")) {
      expect line.y + line.height <= speech.y + speech.height
    }
  }

  expect tab.texts(css(".writing-quotient")) == ["8", "0", "4"]
}

test "on a phone that's held sideways, the keys are in sight, and stay under her finger" {
  tab = open_class("/#pupil-1")
  tab.resize(640, 360)
  at_first = tab.bounding_box("3")
  tab.hover("3")
  reached = tab.bounding_box("3")
  tap_at(tab, middle(reached))
  expect tab.texts(css(".box")) == ["3", "", ""]
  expect tab.bounding_box("3") == reached and reached == at_first
}
