// The bars, dents and swells, and moving the rows and columns.
import test_tabs { BrowserTab, css, open_tab }
import ./helpers { drag_to_row, open_arranged, order, place, style_of, true_order }

with test_tabs

test "each pit starts with bars for its four surface finds" {
  tab = open_tab("/")
  expect order(tab).size == 12 and order(tab)[0] == "Alder"
  expect tab.count(css("#row-dock .bar")) == 3
  expect tab.name_of(css("#row-dock .ware-dotted .bar")) == "2 Dotted"
  expect style_of(tab, "#row-dock .ware-dotted .bar") == "width: 50%;"
  expect style_of(tab, "#row-dock .ware-wave .bar") == "width: 25%;"
}

test "a dent shows where a bar is shorter than one above it and one below it" {
  tab = open_tab("/")

  // Lattice has a quarter of Fox and all of Heron, and none of Gorse, which is between them.
  expect tab.count(css(".ware-lattice .dent")) == 1
  expect style_of(tab, "#row-gorse .ware-lattice .dent") == "width: 25%;"
  place(tab, "Gorse", 0)
  expect tab.count(css(".ware-lattice .dent")) == 0
}

test "a swell passes through its own style's outline at each row" {
  tab = open_tab("/")
  path = lattice_swell(tab) else ""

  // Down the right side, Lattice is nothing at Dock, a quarter at Elm and Gorse, and all of Heron.
  for point in ["0.0,350.0", "125.0,450.0", "125.0,650.0", "500.0,750.0", "0.0,850.0"] {
    expect path.contains(" {point}C")
  }
}

test "the smoothness follows the order" {
  set_time_limit(120s)
  tab = open_tab("/")

  // The 48 fragments lie in outlines that have room for 106. In the true order they happen to
  // leave no dent at all.
  expect tab.is_visible("45% smooth")
  for row, name in true_order { place(tab, name, row) }

  expect order(tab) == true_order
  expect tab.is_visible("100% smooth") and tab.count(css(".pit-row .dent")) == 0

  place(tab, "Heron", 1)
  expect not tab.is_visible("100% smooth") and tab.count(css(".pit-row .dent")) == 1
}

test "the swells follow a drag, and Escape puts everything back" {
  tab = open_tab("/")
  before = lattice_swell(tab)
  drag_to_row(tab, "gorse", 0)
  expect lattice_swell(tab) != before and not tab.is_visible("45% smooth")
  tab.press("escape")
  tab.pointer_up()
  expect lattice_swell(tab) == before and tab.is_visible("45% smooth")
  expect order(tab)[6] == "Gorse"
}

test "a pit stays where it's dropped" {
  tab = open_tab("/")
  drag_to_row(tab, "badger", 3)
  tab.pointer_up()
  expect order(tab)[..5] == ["Alder", "Crow", "Dock", "Badger", "Elm"]
}

fn lattice_swell(tab: BrowserTab) -> Text? { tab.attribute(css(".ware-lattice .swell path"), "d") }

test "Flip turns the order over, and the styles line up with it" {
  tab = open_arranged(true_order)
  tab.click("Line up styles")
  expect style_of(tab, ".column-head:has(.ware-ringed)") == "left: 0%;"
  expect style_of(tab, "#row-ivy .ware-ringed") == "left: 0%;"
  tab.click("Flip")
  tab.click("Line up styles")
  expect order(tab) == true_order.reversed()
  expect style_of(tab, ".backdrop .ware-lattice") == "left: 0%;"
}
