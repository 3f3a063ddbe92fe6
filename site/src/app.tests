import test_tabs { open_tab, role }

test "the letter is drawn" with test_tabs {
  tab = open_tab("/")
  expect tab.color_at(role(:img, "The letter"), 600.0, 140.0).a == 255
}
