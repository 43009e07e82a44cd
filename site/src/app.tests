import test_tabs { BrowserTab, css, open_tab }
import ./helpers {
  date, days_left, declined_warning, dig, drag_to_row, open_arranged, order, place, style_of,
  true_order,
}

with test_tabs

test "each pit starts with bars for its four surface finds" {
  tab = open_tab("/")
  expect order(tab).size == 12 and order(tab)[0] == "Alder"
  expect tab.count(css("#row-dock .bar")) == 3
  expect tab.name_of(css("#row-dock .ware-dotted .bar")) == "2 Dotted"
  expect style_of(tab, "#row-dock .ware-dotted .bar") == "width: 50%;"
  expect style_of(tab, "#row-dock .ware-wave .bar") == "width: 25%;"
}

test "a dent shows where a bar is shorter than one above it and one below it" {
  tab = open_tab("/")

  // Lattice has a quarter of Fox and all of Heron, and none of Gorse, which is between them.
  expect tab.count(css(".ware-lattice .dent")) == 1
  expect style_of(tab, "#row-gorse .ware-lattice .dent") == "width: 25%;"
  place(tab, "Gorse", 0)
  expect tab.count(css(".ware-lattice .dent")) == 0
}

test "a swell passes through its own style's outline at each row" {
  tab = open_tab("/")
  path = lattice_swell(tab) else ""

  // Down the right side, Lattice is nothing at Dock, a quarter at Elm and Gorse, and all of Heron.
  for point in ["0.0,350.0", "125.0,450.0", "125.0,650.0", "500.0,750.0", "0.0,850.0"] {
    expect path.contains(" {point}C")
  }
}

test "the smoothness follows the order" {
  set_time_limit(120s)
  tab = open_tab("/")

  // The 48 fragments lie in outlines that have room for 106. In the true order they happen to
  // leave no dent at all.
  expect tab.is_visible("45% smooth")
  for row, name in true_order { place(tab, name, row) }

  expect order(tab) == true_order
  expect tab.is_visible("100% smooth") and tab.count(css(".pit-row .dent")) == 0

  place(tab, "Heron", 1)
  expect not tab.is_visible("100% smooth") and tab.count(css(".pit-row .dent")) == 1
}

test "the swells follow a drag, and Escape puts everything back" {
  tab = open_tab("/")
  before = lattice_swell(tab)
  drag_to_row(tab, "gorse", 0)
  expect lattice_swell(tab) != before and not tab.is_visible("45% smooth")
  tab.press("escape")
  tab.pointer_up()
  expect lattice_swell(tab) == before and tab.is_visible("45% smooth")
  expect order(tab)[6] == "Gorse"
}

test "a pit stays where it's dropped" {
  tab = open_tab("/")
  drag_to_row(tab, "badger", 3)
  tab.pointer_up()
  expect order(tab)[..5] == ["Alder", "Crow", "Dock", "Badger", "Elm"]
}

fn lattice_swell(tab: BrowserTab) -> Text? { tab.attribute(css(".ware-lattice .swell path"), "d") }

test "Flip turns the order over, and the styles line up with it" {
  tab = open_arranged(true_order)
  tab.click("Line up styles")
  expect style_of(tab, ".column-head:has(.ware-ringed)") == "left: 0%;"
  expect style_of(tab, "#row-ivy .ware-ringed") == "left: 0%;"
  tab.click("Flip")
  tab.click("Line up styles")
  expect order(tab) == true_order.reversed()
  expect style_of(tab, ".backdrop .ware-lattice") == "left: 0%;"
}

test "a day's digging fills the sieve and adds to the bars" {
  tab = open_tab("/")
  expect days_left(tab) == "24 days left" and tab.count(css(".sherd")) == 0
  expect tab.count(css(".day.free")) == 20 and tab.count(css(".day.kept_for_test")) == 4

  // Elm's surface had three Wave and one Lattice.
  dig(tab, "Elm")
  expect days_left(tab) == "23 days left" and tab.count(css(".day.dug")) == 1
  expect tab.texts(css("#latest-finds")) == ["Elm: 3 Wave, 2 Dotted, 1 Lattice"]
  expect tab.count(css(".sherd")) == 6 and tab.count(css(".sherd .ware-dotted")) == 2
  expect tab.texts(css("#row-elm .sample-size")) == ["10"]
  expect style_of(tab, "#row-elm .ware-wave .bar") == "width: 60%;"

  dig(tab, "Elm")
  expect tab.texts(css("#latest-finds")) == ["Elm: 5 Wave, 1 Lattice"]
  expect tab.name_of(css("#row-elm .ware-wave .bar")) == "11 Wave"
}

test "a pit that's dug out can't be dug again" {
  set_time_limit(120s)
  tab = open_tab("/")
  dig(tab, "Fox", days: 16)
  expect tab.texts(css("#row-fox .sample-size")) == ["100"]
  expect tab.is_disabled("Dig Fox") and tab.is_enabled("Dig Elm")
}

test "the page asks before the test's days are dug away" {
  set_time_limit(120s)
  tab = open_tab("/")
  dig(tab, "Fox", days: 10)
  dig(tab, "Elm", days: 11)
  tab.click("Save the days")
  expect days_left(tab) == "4 days left"

  dig(tab, "Elm")
  tab.click("Dig anyway")
  dig(tab, "Elm", days: 2)
  expect days_left(tab) == "1 day left"
  dig(tab, "Elm")
  expect days_left(tab) == "0 days left" and tab.is_disabled("Dig Alder")
  expect tab.has_text(css("#laboratory"), "There aren't 4 days left for it.")
}

test "the hint follows the order, and its button digs the smaller sample" {
  tab = open_tab("/")

  // Alder and Crow have the same finds, and so do Elm and Fox, but only those two are neighbors.
  expect tab.texts(css("#hint")) == ["Elm and Fox. On these finds, their order is a coin toss."]
  place(tab, "Elm", 11)
  place(tab, "Alder", 1)
  expect tab.texts(css("#hint strong")) == ["Alder and Crow."]
  expect tab.bounding_box(css(".doubt")).y.is_near(tab.bounding_box(css("#row-alder")).y, 1.0)

  tab.click("Take the hint and dig Alder")
  expect tab.texts(css("#row-alder .sample-size")) == ["10"] and days_left(tab) == "23 days left"
}

test "the test offers the two ends of the order, until a pit is chosen" {
  tab = open_tab("/")
  expect (tab.value("First pit"), tab.value("Second pit")) == ("alder", "lark")
  tab.type("Second pit", "Jay")
  place(tab, "Crow", 0)
  place(tab, "Elm", 11)
  expect (tab.value("First pit"), tab.value("Second pit")) == ("crow", "jay")
}

test "a pit can't be tested against itself" {
  tab = open_tab("/")
  tab.type("Second pit", "Alder")
  expect tab.is_disabled("Test: 4 days") and tab.has_text(css("#laboratory"), "two different")
}

test "the test costs four days, is only offered once, and is checked against the order" {
  tab = open_tab("/")
  date(tab, "Badger", "Heron")
  expect days_left(tab) == "20 days left" and tab.count(css("#laboratory form")) == 0
  expect tab.texts(css(".report p"))
    == ["Badger is older than Heron.", "Your order has them the other way round."]
  expect tab.count(css(".day.free")) == 20 and tab.count(css(".day.tested")) == 4
  expect tab.texts(css("#row-badger .dated")) == ["older"]

  tab.click("Flip the whole order")
  expect tab.is_visible("Your order agrees.") and order(tab)[0] == "Lark"
}

test "a pit can be dug on the site, where it empties from the top" {
  tab = open_tab("/")
  tab.click("Dig Jay on the site")
  expect tab.texts(css("#row-jay .sample-size")) == ["10"]
    and tab.count(css("#site-jay .spade")) == 1
  expect style_of(tab, "#site-jay .fill").contains("inset(10% ")
  expect style_of(tab, "#site-ivy .fill").contains("inset(4% ")
}

test "each pit's two buttons dig that pit and no other" {
  set_time_limit(120s)
  for where_it_is in ["", " on the site"] {
    tab = open_tab("/", browser: "digger{where_it_is}")
    tab.click("Flip")
    for dug, name in order(tab) {
      tab.click("Dig {name}{where_it_is}")
      expect tab.texts(css(".sample-size"))
        == List.filled_by(12, row => "{if row <= dug { 10 } else { 4 }}")
    }
  }
}

test "the guide opens and closes without costing anything" {
  tab = open_tab("/")
  tab.click("How to play")
  expect tab.has_text(css("dialog"), "You have 24 days, and each brings up 6 more.")
  tab.click("Back to the dig")
  expect tab.count(css("dialog")) == 0 and days_left(tab) == "24 days left"
}

test "random use never breaks the page" {
  set_time_limit(180s)
  open_tab("/").run_random_steps(80)
}

test "the hint's words change as the samples grow" {
  set_time_limit(120s)
  tab = open_arranged(true_order)
  expect tab.texts(css("#hint")) == ["Elm and Fox. On these finds, their order is a coin toss."]
  for name in true_order { dig(tab, name) }

  expect tab.texts(css("#hint")) == ["Elm and Fox. On these finds, their order is shaky."]
  tab.click("Take the hint and dig Elm")
  expect tab.is_enabled("Take the hint and dig Fox")
}

test "the hint is for a pit that has nothing in common with the others" {
  tab = open_tab("/?village=275")

  // Badger has only Lattice, and no other pit has any, so it could belong at either end.
  expect tab.name_of(css("#row-badger .bar")) == "4 Lattice"
  expect tab.count(css(".ware-lattice .bar")) == 1
  expect tab.texts(css("#hint"))
    == ["Alder and Badger. On these finds, their order is a coin toss."]
}

test "the hint doesn't take two pits that are centuries apart for a coin toss" {
  tab = open_tab("/?village=1929")

  // Jay and Kite share no style, and an exact analysis has them 3.34 standard errors apart. The
  // closest neighbors are Ivy and Jay, at 0.44.
  expect tab.texts(css("#hint")) == ["Ivy and Jay. On these finds, their order is shaky."]
}

test "the hint says when even the least certain neighbors are settled, or nearly" {
  tab = open_arranged([
    "Heron", "Crow", "Elm", "Kite", "Fox", "Gorse", "Dock", "Badger", "Jay", "Lark", "Alder", "Ivy",
  ])
  expect tab.texts(css("#hint"))
    == ["Lark and Alder. On these finds, their order is there to be read."]
  place(tab, "Lark", 0)
  expect tab.texts(css("#hint"))
    == ["Jay and Alder. On these finds, their order is nearly settled."]
}

test "once the test is given up, the diary keeps no days for it, and publishing counts the rest" {
  set_time_limit(120s)
  tab = open_tab("/?village=1")
  dig(tab, "Fox", days: 10)
  dig(tab, "Elm", days: 11)
  tab.click("Dig anyway")
  expect tab.count(css(".day.free")) == 3 and tab.count(css(".day.kept_for_test")) == 0
  expect declined_warning(tab).contains("You still have 3 days to dig.")

  dig(tab, "Elm", days: 2)
  expect declined_warning(tab).contains("You still have 1 day to dig.")
}
