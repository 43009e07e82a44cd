// The counts that the mouse reads from the bars, the samples and the names.
import test_tabs { BoundingBox, BrowserTab, css, open_tab, wait }
import ./helpers { order, publish, set_aside }
import ./rules/pit { Pit }
import ./rules/style { Style }

with test_tabs

fn open_wide(address: Str) -> BrowserTab {
  tab = open_tab(address)
  tab.resize(1280, 900)
  tab
}

// Moves the mouse to a point of the window, whatever is there, and lets it rest.
fn rest_at(tab: BrowserTab, x: F64, y: F64) {
  page = tab.bounding_box(css(".page"))
  tab.point_at(css(".page"), x - page.x, y - page.y)
  wait(400ms)
}

fn tips(tab: BrowserTab) -> List<Text> { tab.texts(css("[role=tooltip]")) }

fn read_bar(tab: BrowserTab, pit: Str, style: Str) -> List<Text> {
  box = tab.bounding_box(css("#row-{pit} .ware-{style} .bar"))
  rest_at(tab, box.x + box.width / 2.0, box.y + box.height / 2.0)
  tips(tab)
}

test "the bar below another gives its own count, and its row can be dragged from there" {
  tab = open_wide("/?village=1")
  above = read_bar(tab, "alder", "comb")
  below = read_bar(tab, "badger", "comb")
  expect (above, below) == (["Alder, Comb: 2 of 4"], ["Badger, Comb: 1 of 4"])

  (bar, row) =
    (tab.bounding_box(css("#row-badger .ware-comb .bar")), tab.bounding_box(css("#row-elm")))
  tab.pointer_down()
  for nudge in [4.0, 0.0] {
    rest_at(tab, bar.x + bar.width / 2.0, row.y + row.height / 2.0 + nudge)
  }

  tab.pointer_up()
  expect order(tab)[..5] == ["Alder", "Crow", "Dock", "Elm", "Badger"]
}

test "the counts are the same going down and across as coming back" {
  tab = open_wide("/?village=1")
  stops = [
    ("crow", "cord", "Crow, Cord: 2 of 4"),
    ("dock", "cord", "Dock, Cord: 1 of 4"),
    ("dock", "dotted", "Dock, Dotted: 2 of 4"),
  ]
  for at in [0, 1, 2, 1, 0] {
    (pit, style, tip) = stops[at]
    expect read_bar(tab, pit, style) == [tip]
  }
}

data Spot { x: F64, y: F64, tip: Text }

// The middle of everything on the page that has a tip.
fn spots(tab: BrowserTab) -> List<Spot> {
  var selectors = List.filled_by(13, at => "#true-order li:nth-child({at + 1})")
  selectors += List.filled_by(3, at => ".tools > button:nth-child({at + 1})")
  for pit in Pit.all {
    selectors.push("#row-{pit.name} .sample-size")
    for style in Style.all {
      selectors.push("#row-{pit.name} .ware-{style.name} .bar")
      selectors.push(".ware-{style.name} .sample[data-pit={pit.name}]")
    }
  }

  found = selectors.filter(selector => tab.count(css(selector)) > 0)
  expect found.size == tab.count(css("[data-tip]"))
  found.map(selector => {
    BoundingBox { x, y, width, height } = tab.bounding_box(css(selector))
    tip = tab.attribute(css(selector), "data-tip") else panic("{selector} has no tip")
    Spot { x: x + width / 2.0, y: y + height / 2.0, tip }
  })
}

// The mouse goes down each column and along each row, and then back, so it comes to each thing from
// every side. It stops a little short of the middle or past it, as a hand would.
test "whatever is pointed at gives its own tip, from whichever side the mouse comes" {
  set_time_limit(300s)
  is_published = each(false, true)
  tab = open_wide("/?village=100001")
  tab.set_reduced_motion(true)
  tab.set_frame_rate(5)
  set_aside(tab, "Heron")
  if is_published { publish(tab) }
  wait(1s)

  all = spots(tab)
  downward = all.sorted_by(spot => (spot.x.round(), spot.y.round()))
  across = all.sorted_by(spot => (spot.y.round(), spot.x.round()))
  for (tour, slip) in [
    (downward, -3.0),
    (across, 0.0),
    (downward.reversed(), 3.0),
    (across.reversed(), 0.0),
  ] {
    for spot in tour {
      rest_at(tab, spot.x, spot.y + slip)
      expect tips(tab) == [spot.tip]
    }
  }
}
