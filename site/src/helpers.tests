// What the page tests share.
import json
import test_tabs { BrowserTab, css, open_blank_tab, role, wait }
import ./rules/journal { Entry, Journal }
import ./rules/pit { Pit }
import ./rules/season { Move }
import ./rules/village { VillageNumber }

// Most tests play village 1, Marlmere, whose pits are in this order.
pub const true_order: List<Text> = [
  "Heron", "Elm", "Fox", "Dock", "Jay", "Alder", "Crow", "Kite", "Gorse", "Badger", "Lark", "Ivy",
]

pub fn swapped(names: [Text], first: Str, second: Str) -> List<Text> {
  names.map(name => "{if name == first { second } else if name == second { first } else { name }}")
}

pub fn style_of(tab: BrowserTab, selector: Str) -> Text {
  tab.attribute(css(selector), "style") else panic("{selector} has no style")
}

// Saves and notices.

pub fn store_save(tab: BrowserTab, save: Str?, is_heard: Bool = true) {
  tab.store(:local, "journal", save, is_heard: is_heard)
}

pub fn stored_save(tab: BrowserTab) -> Text? { tab.stored(:local, "journal") }

pub fn open_saved(save: Str, address: Str) -> BrowserTab {
  tab = open_blank_tab()
  store_save(tab, save)
  tab.visit(address)
  tab
}

// Opens a saved season whose pits are already in this order, which is quicker than moving each one.
// A pit that isn't named is aside.
pub fn open_arranged(names: [Text], village: VillageNumber = 1) -> BrowserTab {
  var moves = Pit.all.filter(pit => not names.has(pit.title)).map(pit => Move.set_aside(pit))
  for row, name in names {
    moves.push(:place(Pit.from_name(name.lower_ascii()) else panic("{name} isn't a pit"), row))
  }

  open_saved(json.encode(Journal { entries: [Entry { village, moves }] }), "/")
}

pub const damage_notice = "Some of your saved work couldn't be read."

pub fn notices(tab: BrowserTab) -> List<Text> { tab.texts(css(".notices p")) }

// The village menu.

pub const menu_button = css(".masthead [aria-haspopup]")

pub fn open_menu(tab: BrowserTab) { tab.click(menu_button) }

pub fn choose_from_menu(tab: BrowserTab, item: Str) {
  open_menu(tab)
  tab.click(item)
}

// The menu has to be open.
pub fn listed_villages(tab: BrowserTab) -> List<Text> { tab.texts(css("a[role=menuitem]")) }

// Arranging the pits.

pub fn order(tab: BrowserTab) -> List<Text> { tab.texts(css(".rows .pit-name")) }

// Moves a pit to a row with the keys.
pub fn place(tab: BrowserTab, name: Str, row: Int) {
  from = order(tab).find(name) else panic("{name} isn't in the chart")
  if from == row { return }
  tab.press_in("Move {name}", "space")
  for _ in 0..(from - row).abs() {
    tab.press(if row < from { "up" } else { "down" })
  }

  tab.press("space")
}

// Leaves the pointer down.
pub fn drag_to_row(tab: BrowserTab, pit: Str, row: Int) {
  height = tab.bounding_box(css("#row-{pit}")).height
  tab.point_at(css("#row-{pit}"), 20.0, height / 2.0)
  tab.pointer_down()
  for nudge in [4.0, 0.0] {
    tab.point_at(css(".rows"), 50.0, height * (F64(row) + 0.5) + nudge)
    wait(300ms)
  }
}

pub fn set_aside(tab: BrowserTab, name: Str) {
  tab.click("Set a pit aside")
  tab.click(role(:menuitem, name))
}

pub fn aside(tab: BrowserTab) -> List<Text> { tab.texts(css(".aside .pit-name")) }

// Spending the days.

pub fn days_left(tab: BrowserTab) -> Text { tab.texts(css("#days-left")).join("") }

pub fn dig(tab: BrowserTab, name: Str, days: Int = 1) {
  for _ in 0..days { tab.click("Dig {name}") }
}

pub fn choose_pits(tab: BrowserTab, first: Str, second: Str) {
  tab.type("First pit", first)
  tab.type("Second pit", second)
}

pub fn date(tab: BrowserTab, first: Str, second: Str) {
  choose_pits(tab, first, second)
  tab.click("Test: 4 days")
}

// Publishing, and the reveal.

pub fn publish(tab: BrowserTab) {
  tab.click("Publish and see the truth")
  tab.click("Publish")
}

// Asks to publish, and then doesn't.
pub fn declined_warning(tab: BrowserTab) -> Text {
  tab.click("Publish and see the truth")
  warning = tab.texts(css("dialog")).join("")
  tab.click("Keep working")
  expect tab.count(css("#result")) == 0
  warning
}

pub fn result(tab: BrowserTab) -> List<Text> { tab.texts(css("#result > :is(h2, p)")) }

// The pits that are marked as ones to move, in the published order. Both lists and the threads have
// to agree. `truth` is the true order of the clean pits.
pub fn marked(tab: BrowserTab, truth: [Text]) -> List<Text> {
  names = tab.texts(css("#your-order .misplaced"))
  expect tab.texts(css("#true-order .misplaced")).map(text => text.cut(' ').0[..].text())
    == truth.filter(name => names.has(name))
  for name in truth {
    expect (tab.count(css("#thread-{name.lower_ascii()}.misplaced")) == 1) == names.has(name)
  }

  names
}
