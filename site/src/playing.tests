// What the page tests share. They play village 1, Marlmere, whose pits are in this order.
import test_tabs { BrowserTab, css }

pub const true_order: List<Text> = [
  "Heron", "Elm", "Fox", "Dock", "Jay", "Alder", "Crow", "Kite", "Gorse", "Badger", "Lark", "Ivy",
]

pub fn order(tab: BrowserTab) -> List<Text> { tab.texts(css(".pit-name")) }

// Moves a pit to a row with the keys.
pub fn place(tab: BrowserTab, name: Str, row: Int) {
  from = order(tab).find(name) else panic("{name} isn't in the chart")
  if from == row { return }
  tab.press_in("Move {name}", "space")
  for _ in 0..(from - row).abs() {
    tab.press(if row < from { "up" } else { "down" })
  }

  tab.press("space")
}

pub fn arrange(tab: BrowserTab, names: [Text]) {
  for row, name in names { place(tab, name, row) }
}

pub fn style_of(tab: BrowserTab, selector: Str) -> Text {
  tab.attribute(css(selector), "style") else panic("{selector} has no style")
}

pub fn dig(tab: BrowserTab, name: Str, days: Int = 1) {
  for _ in 0..days { tab.click("Dig {name}") }
}

pub fn days_left(tab: BrowserTab) -> Text { tab.texts(css("#days-left")).join("") }

// Publishes while there are still days to spare, which the page asks about.
pub fn publish_early(tab: BrowserTab) {
  tab.click("Publish and see the truth")
  tab.click("Publish")
}
