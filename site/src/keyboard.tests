// What a sighted person can do and find out with only a keyboard.
import test_tabs { css, open_tab, wait }

with test_tabs

test "the keys can show a pit's counts, which the mouse reads from its bars" {
  tab = open_tab("/")
  tab.hover(css("#row-dock .ware-dotted .bar"))
  wait(1s)
  expect tab.texts(css("[role=tooltip]")) == ["Dotted: 2 of 4"]

  tab.press_in("Move Dock", "tab")
  wait(1s)
  expect tab.texts(css("[role=tooltip]"))
    == ["Dock has given 4 of its 100 fragments: 2 Dotted, 1 Cord, 1 Wave."]
}
