// For tests of where things are on the screen, which run in Chromium.
import test_tabs { BoundingBox, BrowserTab, css }

pub fn middle(box: BoundingBox) -> (F64, F64) {
  (box.x + box.width / 2.0, box.y + box.height / 2.0)
}

// Taps whatever is at a point of the window, and scrolls nothing to get there.
pub fn tap_at(tab: BrowserTab, point: (F64, F64)) {
  page = tab.bounding_box(css("body"))
  tab.finger_down(css("body"), point.0 - page.x, point.1 - page.y)
  tab.finger_up()
}

pub fn is_within(box: BoundingBox, width: Int, height: Int) -> Bool {
  box.x >= 0
    and box.y >= 0
    and box.x + box.width <= F64(width)
    and box.y + box.height <= F64(height)
}
