// What becomes of the moves that a tab makes while the browser's storage is full.
import test_tabs { BrowserTab, css, open_tab }
import ./playing { days_left, dig, order, publish }

with test_tabs

fn is_warning(tab: BrowserTab) -> Bool {
  tab.has_text(css("body"), "Your changes couldn't be saved on this device")
}

test "a season is saved once there's room, though another tab saved first" {
  set_time_limit(120s)
  is_dismissed = each(false, true)
  first = open_tab("/?village=1")
  dig(first, "Alder")
  first.set_storage_full(true)
  dig(first, "Elm")
  expect is_warning(first)
  if is_dismissed { first.click("Dismiss") }
  first.set_storage_full(false)
  second = open_tab("/?village=2")
  dig(second, "Fox")
  dig(first, "Elm", days: 5)
  publish(first)

  first.reload()
  expect first.texts(css(".score strong")) == ["37"]
  for (sample, finds) in [("[data-pit=alder].sample", 10), ("[data-pit=elm].sample", 40)] {
    expect first.count(css("{sample}[data-tip$=' of {finds}.']")) > 0
  }

  second.reload()
  expect days_left(second) == "23 days left"
  expect second.texts(css("#row-fox .sample-size")) == ["10"]
}

test "one move saves all that couldn't be saved before, and ends the warning" {
  first = open_tab("/?village=1")
  dig(first, "Alder")
  first.set_storage_full(true)
  dig(first, "Elm")
  first.click("Flip")
  first.set_storage_full(false)
  dig(open_tab("/?village=2"), "Fox")
  expect is_warning(first)
  dig(first, "Jay")
  expect not is_warning(first)

  first.reload()
  expect days_left(first) == "21 days left" and order(first)[0] == "Lark"
  first.click("Undo")
  expect order(first)[0] == "Alder"
  expect days_left(open_tab("/?village=2")) == "23 days left"
}
