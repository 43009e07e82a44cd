// Taking back a step, in both kinds of village.
import test_tabs { BrowserTab, css, open_tab }
import ./helpers {
  aside, choose_from_menu, date, days_left, dig, drag_to_row, menu_button, open_saved, order, place,
  publish, set_aside, stored_save, style_of,
}
import ./rules/style { Style }

with test_tabs

const alder_to_lark: List<Text> = [
  "Alder", "Badger", "Crow", "Dock", "Elm", "Fox", "Gorse", "Heron", "Ivy", "Jay", "Kite", "Lark",
]

fn drag_lark_to_top(tab: BrowserTab) {
  drag_to_row(tab, "lark", 0)
  tab.pointer_up()
}

// The heads are drawn in a fixed order, and slid to their places.
fn columns(tab: BrowserTab) -> List<Text> {
  Style.all
    .sorted_by(style => percent_in(style_of(tab, ".column-head:has(.ware-{style.name})")))
    .map(style => "{style.title}")
}

fn percent_in(style: Str) -> Int {
  style.strip_prefix("left: ")?.strip_suffix("%;")?.to_float()?.to_int() else panic("no left edge")
}

test "Undo takes back a flip and then a drag, and is disabled at the start" {
  tab = open_tab("/?village=1")
  expect tab.is_disabled("Undo")
  drag_lark_to_top(tab)
  tab.click("Flip")
  expect order(tab) == alder_to_lark[..11].reversed() + ["Lark"]

  tab.click("Undo")
  expect order(tab) == ["Lark"] + alder_to_lark[..11]
  tab.click("Undo")
  expect order(tab) == alder_to_lark and tab.is_visible("45% smooth")
  expect tab.texts(css("#hint strong")) == ["Elm and Fox."] and days_left(tab) == "24 days left"
  expect tab.is_disabled("Undo")

  saved = stored_save(tab)
  tab.press("ctrl+z")
  expect order(tab) == alder_to_lark and stored_save(tab) == saved
}

test "a move by the keys is one step, a drop in place is none, and the guide keeps Ctrl+Z out" {
  tab = open_tab("/?village=1")
  place(tab, "Alder", 3)
  tab.press_in("Move Fox", "space")
  tab.press("space")
  tab.click("How to play")
  expect tab.has_text(css("dialog"), "Ctrl+Z or Cmd+Z")
  tab.press("ctrl+z")
  tab.click("Back to the dig")
  expect order(tab) == ["Badger", "Crow", "Dock", "Alder"] + alder_to_lark[4..]

  tab.press("ctrl+z")
  expect order(tab) == alder_to_lark and tab.is_disabled("Undo")
}

test "Ctrl+Z and Cmd+Z work wherever the focus is, and no other Z does" {
  keys = each("ctrl+z", "meta+z")
  tab = open_tab("/?village=1")
  for _ in 0..3 { tab.click("Flip") }

  tab.reload()
  for other in ["z", "ctrl+shift+z", "meta+shift+z", "ctrl+alt+z"] {
    tab.press(other)
    expect order(tab)[0] == "Lark"
  }

  tab.press(keys)
  expect order(tab) == alder_to_lark
  tab.press_in("First pit", keys)
  expect order(tab)[0] == "Lark"
  tab.press_in("Move Crow", keys)
  expect order(tab) == alder_to_lark and tab.is_focused("Move Crow")
}

test "Ctrl+Z goes on working when it takes away the button that has the focus" {
  tab = open_tab("/?village=100001")
  tab.click("Flip")
  set_aside(tab, "Elm")
  tab.press_in("Bring Elm back", "ctrl+z")
  tab.press("ctrl+z")
  expect order(tab) == alder_to_lark
}

test "Ctrl+Z waits until a menu or a question is closed" {
  opener = each("Set a pit aside", menu_button, "Publish and see the truth")
  tab = open_tab("/?village=100001")
  tab.click("Flip")
  tab.click(opener)
  tab.press("ctrl+z")
  tab.press("escape")
  expect order(tab)[0] == "Lark"
  tab.press("ctrl+z")
  expect order(tab) == alder_to_lark
}

test "Ctrl+Z waits while the browser's own list of pits is open" {
  tab = open_tab("/?village=1")
  tab.click("Flip")
  tab.click("First pit")
  expect tab.count(css("select:open")) == 1
  tab.press("ctrl+z")
  expect order(tab)[0] == "Lark"
}

test "Ctrl+Z waits while a row is held, even one that hasn't left its place" {
  set_time_limit(120s)
  tab = open_tab("/?village=1")
  tab.click("Flip")
  match each("keys", "click", "drag") {
    "keys" => tab.press_in("Move Fox", "space")
    "click" => tab.click("Move Fox")
    else => drag_to_row(tab, "fox", 2)
  }

  tab.press("ctrl+z")
  tab.press("escape")
  expect order(tab) == alder_to_lark.reversed()
  tab.press("ctrl+z")
  expect order(tab) == alder_to_lark
}

test "Ctrl+Z does nothing after publishing" {
  tab = open_tab("/?village=1")
  tab.click("Flip")
  publish(tab)
  saved = stored_save(tab)
  tab.press("ctrl+z")
  expect tab.texts(css(".score strong")) == ["29"] and stored_save(tab) == saved
}

test "lining up the styles twice is one step" {
  tab = open_tab("/?village=1")
  tab.click("Line up styles")
  tab.click("Line up styles")
  expect columns(tab) == ["Ringed", "Zigzag", "Lattice", "Comb", "Dotted", "Wave", "Cord"]
  tab.click("Undo")
  expect columns(tab) == ["Zigzag", "Cord", "Dotted", "Wave", "Lattice", "Ringed", "Comb"]
  expect tab.is_disabled("Undo")
}

test "Undo puts each pit that was tried aside back where it was" {
  tab = open_tab("/?village=100001")
  set_aside(tab, "Crow")
  set_aside(tab, "Alder")
  tab.click("Bring Alder back")
  expect order(tab)[9..] == ["Lark", "Crow", "Alder"]

  tab.click("Undo")
  expect aside(tab) == ["Alder"] and order(tab) == ["Badger"] + alder_to_lark[3..] + ["Crow"]
  tab.click("Undo")
  expect aside(tab) == ["Crow"] and order(tab) == alder_to_lark[..2] + alder_to_lark[3..]
  expect tab.is_visible("44% smooth")
  tab.click("Undo")
  expect aside(tab).is_empty() and order(tab) == alder_to_lark and tab.is_visible("43% smooth")
}

test "a swap is one step, even after a reload, and the test before it is none" {
  tab = open_tab("/?village=1")
  date(tab, "Crow", "Elm")
  tab.click("Swap the two")
  expect order(tab)[..5] == ["Alder", "Badger", "Elm", "Dock", "Crow"]
  expect tab.is_visible("Your order agrees.")

  tab.reload()
  tab.click("Undo")
  expect order(tab) == alder_to_lark and tab.is_visible("Swap the two")
  expect tab.is_disabled("Undo") and days_left(tab) == "20 days left"
}

test "Undo goes past a dig, and leaves its fragments" {
  tab = open_tab("/?village=1")
  tab.click("Flip")
  dig(tab, "Elm")
  tab.click("Undo")
  expect order(tab) == alder_to_lark and tab.is_disabled("Undo")
  expect tab.texts(css("#row-elm .sample-size")) == ["10"] and days_left(tab) == "23 days left"
}

test "each village has its own steps, and one that's taken back stays so" {
  tab = open_tab("/?village=1")
  tab.click("Flip")
  tab.visit("/?village=2")
  drag_lark_to_top(tab)
  choose_from_menu(tab, "Marlmere (1) 24 days left")
  tab.click("Undo")
  tab.reload()
  expect order(tab) == alder_to_lark and tab.is_disabled("Undo")

  tab.visit("/?village=2")
  expect order(tab) == ["Lark"] + alder_to_lark[..11]
  tab.click("Undo")
  expect order(tab) == alder_to_lark
}

test "two tabs at one village take back the same steps" {
  (first, second) = (open_tab("/?village=1"), open_tab("/?village=1"))
  first.click("Line up styles")
  second.click("Flip")
  first.click("Undo")
  expect order(second) == alder_to_lark and columns(second)[0] == "Ringed"
  second.click("Undo")
  expect columns(first)[0] == "Zigzag" and first.is_disabled("Undo")
}

test "a swap that was saved as two placings opens as it did, and takes two presses" {
  moves = `[{"date":["crow","elm"]},{"place":["crow",4]},{"place":["elm",2]}]`
  tab = open_saved(`{"entries":[{"village":1,"moves":` + moves + "}]}", "/")
  expect order(tab)[..5] == ["Alder", "Badger", "Elm", "Dock", "Crow"]
  tab.click("Undo")
  tab.click("Undo")
  expect order(tab) == alder_to_lark and tab.is_disabled("Undo")
}

test "the buttons leave room for the smoothness at every width" {
  set_time_limit(120s)
  tab = open_tab("/?village={each(1, 100_001)}")
  for width in [320, 360, 645, 760, 965, 1100, 1280] {
    tab.resize(width, 800)
    expect tab.bounding_box(css(".smoothness progress")).width >= 30.0
    expect not tab.overflows_horizontally(css("html"))
  }
}
