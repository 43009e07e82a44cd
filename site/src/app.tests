// The page as a whole. The other .tests files here each have one part of it.
import test_tabs { css, open_tab }
import ./helpers { days_left, dig, menu_button, order, place, result }

with test_tabs

test "the example season in README.md plays as it's shown" {
  set_time_limit(120s)
  tab = open_tab("/?village=1")
  expect tab.texts(menu_button) == ["Marlmere (1)"] and tab.is_visible("45% smooth")
  expect order(tab)[0] == "Alder" and order(tab)[11] == "Lark"

  expect tab.texts(css("#hint")) == ["Elm and Fox. On these finds, their order is a coin toss."]
  dig(tab, "Elm")
  expect tab.texts(css("#latest-finds")) == ["Elm: 3 Wave, 2 Dotted, 1 Lattice"]
  expect days_left(tab) == "23 days left"

  for row, name in [
    "Ivy", "Lark", "Badger", "Gorse", "Kite", "Crow", "Alder", "Jay", "Dock", "Fox", "Elm", "Heron",
  ] {
    place(tab, name, row)
  }

  expect tab.texts(css(".smoothness output")) == ["97% smooth"]

  tab.click("Test: 4 days")
  expect tab.texts(css(".verdict")) == ["Ivy is older than Heron."]
  tab.click("Flip the whole order")

  tab.click("Publish and see the truth")
  expect tab.has_text(css("dialog"), "You still have 19 days to dig.")
  tab.click("Publish")
  expect result(tab)[..2]
    == ["Six centuries, all in order", "66 of 66 pairs of pits in the right order"]
}

test "the guide opens and closes without costing anything" {
  tab = open_tab("/")
  tab.click("How to play")
  expect tab.has_text(css("dialog"), "You have 24 days, and each brings up 6 more.")
  tab.click("Back to the dig")
  expect tab.count(css("dialog")) == 0 and days_left(tab) == "24 days left"
}

test "random use never breaks the page" {
  set_time_limit(180s)
  open_tab("/").run_random_steps(80)
}
