// Helpers for page tests, which seat children at problems that have been worked out by hand.
import test_tabs { BoundingBox, BrowserTab, TabStorageArea, css, open_tab, wait }

// Sisa has 7459 ÷ 23, whose steps are 74 − 69 = 5, 55 − 46 = 9 and 99 − 92 = 7.
// Inti has 7028 ÷ 7, which is 1004.
const saved_class = `{"next_id": 3, "pupils": [[1, ` + sisa + `], [2, ` + inti + `]]}`

const sisa = `{"name": "Sisa", "level": "highland",`
  + `"work": {"problem": {"dividend": 7459, "divisor": 23}},`
  + `"target": {"level": "highland", "difficulty": "subtraction", "index": 1}}`

const inti = `{"name": "Inti", "level": "hillside",`
  + `"work": {"problem": {"dividend": 7028, "divisor": 7}},`
  + `"target": {"level": "hillside", "difficulty": "zero", "index": 1}}`

pub fn open_class(
  address: Str,
  area: TabStorageArea = :unsent,
  browser: Str = "tab",
) -> BrowserTab {
  tab = open_tab(address, browser)
  tab.store(area, "classroom", saved_class)
  tab.reload()
  tab
}

// A space is Enter, "<" is Backspace and "!" is Escape. The child then pauses to look.
pub fn press_keys(tab: BrowserTab, keys: Str) {
  for key in keys.chars {
    tab.press(match key {
      ' ' => "enter"
      '<' => "backspace"
      '!' => "escape"
      else => "{key}"
    })
  }

  wait(1s)
}

// Each step is a digit, a product and a remainder, as in "3 69 5", and is written afresh.
pub fn hand_in_steps(tab: BrowserTab, steps: [Str]) {
  for step in steps {
    (digit, working) = step.cut(' ')
    press_keys(tab, "!{digit}{working else ""} ")
  }
}

pub fn middle(box: BoundingBox) -> (F64, F64) {
  (box.x + box.width / 2.0, box.y + box.height / 2.0)
}

// Taps whatever is at a point of the window, and scrolls nothing to get there.
pub fn tap_at(tab: BrowserTab, point: (F64, F64)) {
  page = tab.bounding_box(css("body"))
  tab.finger_down(css("body"), point.0 - page.x, point.1 - page.y)
  tab.finger_up()
}

pub fn is_within(box: BoundingBox, width: Int, height: Int) -> Bool {
  box.x >= 0
    and box.y >= 0
    and box.x + box.width <= F64(width)
    and box.y + box.height <= F64(height)
}
