// The page on a small touch screen.
import test_tabs { BrowserTab, css, open_blank_tab, role, wait }
import ./helpers { aside, days_left, menu_button, order, publish, store_save }

with test_tabs

fn open_phone() -> BrowserTab {
  tab = open_blank_tab()
  tab.add_touch_screen()
  tab.resize(360, 740)
  tab.visit("/")
  tab
}

test "the dig and the reveal both fit a phone, and the days stay in sight" {
  tab = open_phone()
  expect not tab.overflows_horizontally(css("html"))
  tab.tap("Dig Alder")
  diary = tab.bounding_box(css(".diary"))
  expect diary.y + diary.height <= 740.0 and days_left(tab) == "23 days left"

  publish(tab)
  expect not tab.overflows_horizontally(css("html"))
}

test "a finger sets a pit aside, digs it and brings it back, and the page never scrolls sideways" {
  tab = open_phone()
  tab.visit("/?village=199999")
  for target in ["Set a pit aside", role(:menuitem, "Badger"), "Dig Badger"] {
    tab.tap(target)
    wait(1s)
    expect not tab.overflows_horizontally(css("html"))
  }

  expect aside(tab) == ["Badger"] and tab.texts(css(".aside .sample-size")) == ["10"]
  for target in ["Bring Badger back", "Publish and see the truth", "Publish"] {
    tab.tap(target)
    wait(1s)
    expect not tab.overflows_horizontally(css("html"))
  }

  expect tab.texts(css("#your-order li"))[11] == "Badger"
  expect tab.texts(css("#true-order small"))[..2] == ["2820", "2840"]
}

test "a finger undoes a season that was saved before Undo, and all four buttons can be read" {
  tab = open_phone()
  moves = `[{"place":["lark",0]},{"set_aside":"elm"}]`
  store_save(tab, `{"entries":[{"village":100001,"moves":` + moves + "}]}")
  tab.visit("/?village=100001")
  (above, below): (List<Text>, List<Text>) =
    (["Alder", "Badger", "Crow", "Dock"], ["Fox", "Gorse", "Heron", "Ivy", "Jay", "Kite"])
  expect order(tab) == ["Lark"] + above + below and aside(tab) == ["Elm"]
  expect_whole_tools(tab)

  tab.tap("Undo")
  wait(1s)
  expect order(tab) == ["Lark"] + above + ["Elm"] + below and aside(tab).is_empty()
  expect_whole_tools(tab)

  tab.tap("Undo")
  expect order(tab) == above + ["Elm"] + below + ["Lark"] and tab.is_disabled("Undo")
  expect_whole_tools(tab)
}

// Each button is within the window, has room for its words, and comes after the one before it.
fn expect_whole_tools(tab: BrowserTab) {
  labels: List<Text> = ["Undo", "Flip", "Line up styles", "Set a pit aside"]
  expect tab.texts(css(".tools button")) == labels and not tab.overflows_horizontally(css("html"))
  boxes = labels.map(label => tab.bounding_box(label))
  for at, box in boxes {
    expect 0.0 <= box.x
      and box.x + box.width <= 360.0
      and not tab.overflows_horizontally(labels[at])
    expect boxes[..at].all(
      other => other.x + other.width <= box.x or other.y + other.height <= box.y
    )
  }
}

test "the menu's button is whole on a phone, with the longest number or name" {
  (number, label) = each(
    (99_999, "Reedcombe (99999)"),
    (99_952, "Cinderthorpe (99952)"),
    (199_909, "Cinderthorpe (199909)"),
  )
  tab = open_phone()
  tab.visit("/?village={number}")
  for width in [360, 320] {
    tab.resize(width, 740)
    box = tab.bounding_box(menu_button)
    expect tab.texts(menu_button) == [label] and 0.0 <= box.x and box.x + box.width <= F64(width)
    expect not tab.overflows_horizontally(menu_button)
      and not tab.overflows_horizontally(css("html"))
  }
}

test "a finger moves a pit, unless the touch is interrupted" {
  tab = open_phone()
  slide_alder_down(tab)
  tab.cancel_touch()
  expect order(tab)[..3] == ["Alder", "Badger", "Crow"] and tab.is_visible("45% smooth")

  slide_alder_down(tab)
  tab.finger_up()
  expect order(tab)[..3] == ["Badger", "Crow", "Alder"]
}

fn slide_alder_down(tab: BrowserTab) {
  height = tab.bounding_box(css("#row-alder")).height
  tab.finger_down(css("#row-alder"), 20.0, height / 2.0)
  wait(1s)
  tab.finger_move(css(".rows"), 40.0, 2.6 * height)
  wait(300ms)
}
