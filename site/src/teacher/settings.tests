import test_tabs { css }
import ../testing/opening { open_class }
import ../testing/seat { join, press_keys }

with test_tabs

test "a problem that's under way moves to the class's layout" {
  set_time_limit(120s)

  // These are the row and the column of the quotient's first digit, and the row of the next
  // product.
  (choice, row, column, product_row) = each(
    ("Quotient under the divisor", 2, 8, 4),
    ("Quotient on top", 1, 4, 5),
    ("On one line", 1, 11, 4),
  )

  tab = open_class("/#pupil-1")
  press_keys(tab, "369 5 ")
  tab.click("Teacher")
  tab.click("Layout")
  tab.click(choice)
  tab.back()
  expect tab.attribute(css(".writing-quotient"), "style")
    == "grid-area: {row} / {column} / auto / span 1;"
  expect tab.attribute(css(".place-product"), "style")
    == "grid-area: {product_row} / 3 / auto / span 3;"
}

test "a child who joins after the layout is changed takes nobody's place" {
  tab = open_class("/#teacher")
  for step in ["Layout", "Quotient on top"] { tab.click(step) }
  join(tab, "Killa")
  tab.click("Pupils")
  expect tab.texts(css(".tiles strong")) == ["Inti", "Killa", "Sisa"]
  for (name, problem) in [("Sisa", "7459 ÷ 23"), ("Inti", "7028 ÷ 7")] {
    tab.click(css(".tiles strong", text: name))
    expect tab.attribute(css(".sheet"), "aria-label") == problem
    tab.back()
  }
}

test "a class can write from the units" {
  tab = open_class("/#teacher")
  tab.click("Layout")
  tab.type("How do they write a product or a remainder?", "from_units")
  tab.visit("/#pupil-1")
  press_keys(tab, "683")
  tab.click("1")
  expect tab.texts(css(".box")) == ["6", "138", ""]
}
