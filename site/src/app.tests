import test_tabs { css, open_tab, role }
import ./testing/desk { remove_sample_class }
import ./testing/opening { open_class, open_sample_class, stored_class }
import ./testing/seat { join, press_keys }

with test_tabs

test "every screen fits a phone, and the class's table fits a laptop" {
  set_time_limit(120s)
  tab = open_sample_class()
  tab.click("Class")
  expect not tab.overflows_horizontally(css(".roster"))

  tab.resize(360, 720)
  for screen in [
    "Who needs what", "Build problems", "Class", "Layout", "On one line", "Devices", "Pupils",
  ] {
    tab.click(screen)
    expect not tab.overflows_horizontally(css("html"))
  }

  // Killa has the longest problems, and this layout is the widest.
  tab.click(css(".tiles strong", text: "Killa"))
  expect not tab.overflows_horizontally(css("html"))
}

test "the widest name fits a phone wherever it's shown" {
  set_time_limit(120s)
  tab = open_class("/#pupil-1")
  name = "W".repeat(30)
  saved = stored_class(tab)
  tab.store(:unsent, "classroom", saved.replace("Sisa", name))
  tab.resize(360, 720)

  // Two slips put her on the short list, and the coach names her when she finishes.
  press_keys(tab, "369 15 5 246 11 9 492 7 ")
  var too_wide = List<Text>()
  for steps in [
    List<Text>(),
    ["Pupils"],
    ["Teacher"],
    ["Build problems", "Give it to"],
    [role(:option, name)],
    ["Give 3 problems like this"],
    ["Class"],
    ["Who needs what", "I’ve explained it"],
  ] {
    for step in steps { tab.click(step) }
    expect tab.screen().contains(name)
    if tab.overflows_horizontally(css("html")) { too_wide.push(steps.last() else "Practice") }
  }

  expect too_wide == []
}

test "removing the sample class leaves a real child who joined it" {
  tab = open_sample_class()
  join(tab, "Nina")
  remove_sample_class(tab)
  expect not tab.is_visible("Remove the sample class")
  tab.click("Pupils")
  expect tab.texts(css(".tiles strong")) == ["Nina"]
}

test "the same work goes on in Spanish" {
  tab = open_class("/#pupil-1")
  press_keys(tab, "369 5 ")
  tab.click("Español")
  tab.click(css(".tiles strong", text: "Sisa"))
  expect tab.is_visible("¿Cuántas veces cabe 23 en 55?") and tab.is_visible("Bajar el 9")
  tab.click("English")
  expect tab.is_visible("Who’s practicing?")
}

test "a class that can't be read is reported once, wherever the page is opened" {
  tab = open_tab(each("/", "/#home", "/#pupil-1", "/#teacher"))
  expect tab.count(role(:alert)) == 0
  tab.store(:unsent, "classroom", "torn page")
  tab.reload()
  expect tab.count(role(:alert)) == 1 and tab.has_text(role(:alert), "couldn’t be read")
}

test "pressing things at random breaks nothing" {
  set_time_limit(120s)

  tab = open_class(each("/#pupil-1", "/#pupil-2", "/#teacher"))
  expect tab.run_random_steps(60) succeeds
}
