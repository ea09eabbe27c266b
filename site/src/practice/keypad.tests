import test_tabs
import ../desk { hand_in_steps, open_class }

with test_tabs

test "on a small phone, the keys stay put as the advice comes and goes" {
  set_time_limit(120s)
  tab = open_class(each("/#pupil-1", "/?lang=es#pupil-1"))
  tab.resize(360, 640)
  at_first = tab.bounding_box("1")
  for step in ["4 92 18", "3 68 6", "3 69 5"] {
    hand_in_steps(tab, [step])
    expect tab.bounding_box("1") == at_first
  }
}
