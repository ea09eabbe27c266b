import test_tabs { css, open_tab }

test "a worked division is drawn" with test_tabs {
  tab = open_tab("/")
  expect tab.texts(css(".sheet-corner .writing-quotient")) == ["5", "6"]
  expect tab.texts(css(".sheet-roof .writing-product")) == ["115", "138"]
  expect tab.texts(css(".sheet-colon .writing-remainder")) == ["13", "1"]
}
