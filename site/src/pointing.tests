// The counts that the mouse reads from the bars, the samples and the names.
import test_tabs { BrowserTab, css, open_tab, wait }
import ./playing { order }

with test_tabs

fn open_wide(address: Str) -> BrowserTab {
  tab = open_tab(address)
  tab.resize(1280, 900)
  tab
}

// Moves the mouse to a point of the window, whatever is there, and lets it rest.
fn rest_at(tab: BrowserTab, x: F64, y: F64) {
  page = tab.bounding_box(css(".page"))
  tab.point_at(css(".page"), x - page.x, y - page.y)
  wait(400ms)
}

fn tips(tab: BrowserTab) -> List<Text> { tab.texts(css("[role=tooltip]")) }

fn read_bar(tab: BrowserTab, pit: Str, style: Str) -> List<Text> {
  box = tab.bounding_box(css("#row-{pit} .ware-{style} .bar"))
  rest_at(tab, box.x + box.width / 2.0, box.y + box.height / 2.0)
  tips(tab)
}

test "the bar below another gives its own count, and its row can be dragged from there" {
  tab = open_wide("/?village=1")
  above = read_bar(tab, "alder", "comb")
  below = read_bar(tab, "badger", "comb")
  expect (above, below) == (["Alder, Comb: 2 of 4"], ["Badger, Comb: 1 of 4"])

  (bar, row) =
    (tab.bounding_box(css("#row-badger .ware-comb .bar")), tab.bounding_box(css("#row-elm")))
  tab.pointer_down()
  for nudge in [4.0, 0.0] {
    rest_at(tab, bar.x + bar.width / 2.0, row.y + row.height / 2.0 + nudge)
  }

  tab.pointer_up()
  expect order(tab)[..5] == ["Alder", "Crow", "Dock", "Elm", "Badger"]
}

test "the counts are the same going down and across as coming back" {
  tab = open_wide("/?village=1")
  stops = [
    ("crow", "cord", "Crow, Cord: 2 of 4"),
    ("dock", "cord", "Dock, Cord: 1 of 4"),
    ("dock", "dotted", "Dock, Dotted: 2 of 4"),
  ]
  for at in [0, 1, 2, 1, 0] {
    (pit, style, tip) = stops[at]
    expect read_bar(tab, pit, style) == [tip]
  }
}
