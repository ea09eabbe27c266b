import test_tabs { css }
import ../testing/opening { open_class }
import ../testing/seat { press_keys }

with test_tabs

test "on a small phone, no box's edge touches the figures of a four-step problem" {
  set_time_limit(120s)
  tab = open_class("/#teacher")
  tab.click("Layout")
  tab.click(each("Quotient under the divisor", "Quotient on top", "On one line"))
  tab.resize(360, 640)
  tab.visit("/#pupil-2")
  press_keys(tab, "856 14")

  for part in ["digit", "product", "remainder"] {
    room = tab.bounding_box(css(".place-{part} .room"))
    for square in tab.bounding_boxes(css(".place-{part} .figure")) {
      // A figure's ink is in the middle of its square, and is at most half as high or wide.
      margin = square.width / 4.0 - 1.0
      expect room.y <= square.y + margin and room.x <= square.x + margin
      expect room.y + room.height >= square.y + square.height - margin
      expect room.x + room.width >= square.x + square.width - margin
    }
  }
}
