import test_tabs { BoundingBox, BrowserTab, css, wait }
import ../testing/opening { open_class, stored_class }
import ../testing/seat { hand_in_steps, press_keys }
import ../testing/touch { is_within, middle, tap_at }

with test_tabs

test "on a small phone, the keys stay put as the advice comes and goes" {
  set_time_limit(120s)
  tab = open_class(each("/#pupil-1", "/?lang=es#pupil-1"))
  tab.resize(360, 640)
  at_first = tab.bounding_box("1")
  for step in ["4 92 18", "3 68 6", "3 69 5"] {
    hand_in_steps(tab, [step])
    expect tab.bounding_box("1") == at_first
  }
}

// Inti gets 788888 ÷ 98.
fn seat_at_summit(tab: BrowserTab, width: Int, height: Int, layout: Str) {
  var saved = stored_class(tab)
  saved = saved.replace(`7028,"divisor":7`, `788888,"divisor":98`).replace("hillside", "summit")
  tab.store(:unsent, "classroom", saved.replace("corner", layout))
  tab.resize(width, height)
  tab.click(css(`nav a[href="#home"]`))
  tab.click(css(".tiles strong", text: "Inti"))
  expect tab.count(css(".sheet-{layout}")) == 1
}

// These bring out each thing that the llama says, at its longest, in 788888 ÷ 98, which is 8049.
const longest_speeches: List<Str> = [
  "1!2!3!4!5!6!7!0!9882 ",
  "999 ",
  "!8888 888 ",
  "784 ",
  "999 ",
  "!7686 102 ",
  "!0 ",
  " ",
  "!8784 4 ",
  "9882 1 ",
  "!0  ",
  "4392 96 ",
  "9882 8",
]

test "nothing that the llama says moves a key or is cut off, on any screen or in either language" {
  set_time_limit(120s)
  tab = open_class(each("/#teacher", "/?lang=es#teacher"))
  (width, height, layout) = each(
    (360, 640, "corner"),
    (360, 640, "roof"),
    (412, 732, "colon"),
    (740, 640, "corner"),
    (1280, 720, "roof"),
  )

  seat_at_summit(tab, width, height, layout)
  at_first = tab.bounding_boxes(css(".keypad button"))
  expect at_first.size == 14 and at_first.all(key => key.y + key.height <= F64(height))
  for keys in longest_speeches {
    press_keys(tab, keys)
    expect tab.bounding_boxes(css(".keypad button")) == at_first
    speech = tab.bounding_box(css(".speech"))
    expect speech.y + speech.height <= at_first[0].y
    for line in tab.bounding_boxes(css(".speech > *")) {
      expect line.y + line.height <= speech.y + speech.height
    }
  }

  expect tab.texts(css(".writing-quotient")) == ["8", "0", "4"]
}

test "on a phone that's held sideways, the keys are in sight, and stay under her finger" {
  tab = open_class("/#pupil-1")
  tab.resize(640, 360)
  at_first = tab.bounding_box("3")
  tab.hover("3")
  reached = tab.bounding_box("3")
  tap_at(tab, middle(reached))
  expect tab.texts(css(".box")) == ["3", "", ""]
  expect tab.bounding_box("3") == reached and reached == at_first
}

// 788888 ÷ 98 on the keypad, with a wrong try at each step. After the figures, its keys are Rub
// out, Try another digit, Next box and Bring down.
const keypad = "1234567890<!>="
const taps = "9882>1=!8784>4==0=4391>97=!4392>96=8784>184=!9882>85=<86="

fn key_boxes(tab: BrowserTab) -> List<BoundingBox> { tab.bounding_boxes(css(".keypad button")) }

// She scrolls to a key only if its middle is out of sight. `look` runs before each tap.
fn work_by_taps(tab: BrowserTab, height: Int, look: fn()) {
  var keys = key_boxes(tab)
  for tap in taps.bytes {
    look()
    key = keypad.find(tap) else panic("there's no such key")
    if not 0.0 < middle(keys[key]).1 < F64(height) {
      tab.hover(css(if key < 10 { ".figures :nth-child({key + 1})" } else { ".hand-in" }))
      keys = key_boxes(tab)
    }

    tap_at(tab, middle(keys[key]))
    if tap == '=' { wait(1s) }
    if tab.count(css(".keypad")) > 0 { expect key_boxes(tab) == keys }
  }

  expect tab.is_visible("98 × 8049 + 86 = 788888")
}

fn expect_in_sight(tab: BrowserTab, width: Int, height: Int, parts: Str) {
  boxes = tab.bounding_boxes(css(".speech, {parts}"))
  for index, box in boxes {
    expect is_within(box, width, height) and not boxes[..index].any(other => other.overlaps(box))
  }

  speech = tab.bounding_box(css(".speech"))
  for line in tab.bounding_boxes(css(".speech > *")) {
    expect line.y + line.height <= speech.y + speech.height
  }
}

test "on a sideways screen, the keys, her box and the llama's words are in sight throughout" {
  set_time_limit(120s)
  tab = open_class(each("/#teacher", "/?lang=es#teacher"))
  (width, height) = each((640, 360), (800, 360), (844, 390), (915, 412), (1024, 600))
  seat_at_summit(tab, width, height, each("corner", "roof", "colon"))
  work_by_taps(tab, height, () => expect_in_sight(tab, width, height, ".keypad button, #pencil"))
  expect_in_sight(tab, width, height, ".proof, .next, .controls select")
}

test "on a screen that's too small for all of that, no tap moves a key" {
  set_time_limit(120s)
  tab = open_class("/#teacher")
  (width, height) = each((320, 454), (480, 320), (568, 240))
  seat_at_summit(tab, width, height, "roof")
  work_by_taps(tab, height, () => {})
}
