// The page as a whole. The other .tests files here each have one part of it.
import test_tabs { css, open_tab }
import ./helpers { days_left }

with test_tabs

test "the guide opens and closes without costing anything" {
  tab = open_tab("/")
  tab.click("How to play")
  expect tab.has_text(css("dialog"), "You have 24 days, and each brings up 6 more.")
  tab.click("Back to the dig")
  expect tab.count(css("dialog")) == 0 and days_left(tab) == "24 days left"
}

test "random use never breaks the page" {
  set_time_limit(180s)
  open_tab("/").run_random_steps(80)
}
