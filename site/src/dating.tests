// The dating test, and the advice that comes with it.
import random
import test_tabs { BrowserTab, css, open_tab }
import ./helpers {
  choose_pits, date, days_left, declined_warning, open_arranged, order, place, publish, set_aside,
  swapped, true_order,
}

with test_tabs

fn warns_of_close_pits(tab: BrowserTab) -> Bool {
  tab.has_text(css("#laboratory"), "can't show which way up the order goes")
}

fn remedies(tab: BrowserTab) -> List<Text> { tab.texts(css("#laboratory button")) }

test "the test offers the two ends of the order, until a pit is chosen" {
  tab = open_tab("/")
  expect (tab.value("First pit"), tab.value("Second pit")) == ("alder", "lark")
  tab.type("Second pit", "Jay")
  place(tab, "Crow", 0)
  place(tab, "Elm", 11)
  expect (tab.value("First pit"), tab.value("Second pit")) == ("crow", "jay")
}

test "a pit can't be tested against itself" {
  tab = open_tab("/")
  tab.type("Second pit", "Alder")
  expect tab.is_disabled("Test: 4 days") and tab.has_text(css("#laboratory"), "two different")
}

test "the test costs four days, is only offered once, and is checked against the order" {
  tab = open_tab("/")
  date(tab, "Badger", "Heron")
  expect days_left(tab) == "20 days left" and tab.count(css("#laboratory form")) == 0
  expect tab.texts(css(".report p"))
    == ["Badger is older than Heron.", "Your order has them the other way round."]
  expect tab.count(css(".day.free")) == 20 and tab.count(css(".day.tested")) == 4
  expect tab.texts(css("#row-badger .dated")) == ["older"]

  tab.click("Flip the whole order")
  expect tab.is_visible("Your order agrees.") and order(tab)[0] == "Lark"
}

test "two neighbors that are the wrong way round can be swapped, which saves a good order" {
  tab = open_arranged(swapped(true_order, "Elm", "Fox"))
  choose_pits(tab, "Elm", "Fox")
  expect warns_of_close_pits(tab)
  tab.click("Test: 4 days")
  expect tab.texts(css(".verdict")) == ["Fox is older than Elm."] and warns_of_close_pits(tab)
  expect remedies(tab) == ["Swap the two", "Flip the whole order"]

  tab.click("Swap the two")
  tab.reload()
  expect order(tab) == true_order
    and tab.is_visible("Your order agrees.")
    and warns_of_close_pits(tab)
  expect remedies(tab).is_empty() and days_left(tab) == "20 days left"
  publish(tab)
  expect tab.texts(css(".score strong")) == ["66"]
}

test "the warning and the swap go once two rows lie between the tested pits" {
  tab = open_arranged(swapped(true_order, "Elm", "Dock"))
  date(tab, "Elm", "Dock")
  expect remedies(tab) == ["Swap the two", "Flip the whole order"] and warns_of_close_pits(tab)

  place(tab, "Elm", 4)
  expect order(tab)[1..5] == ["Dock", "Fox", "Jay", "Elm"]
  expect remedies(tab) == ["Flip the whole order"] and not warns_of_close_pits(tab)
}

test "the advice goes by the rows between the pits, and a swap always raises the score" {
  set_time_limit(180s)
  (between, is_wrong) = (each(0, 1, 2, 3, 10), each(false, true))
  var rng = random.new(between), names = copy true_order
  rng.shuffle(edit names)
  row = rng.below(11 - between)
  (first, second) = (names[row], names[row + between + 1])
  if (pairs_right([first, second]) == 0) != is_wrong { names.reverse() }

  tab = open_arranged(names)
  choose_pits(tab, first, second)
  expect warns_of_close_pits(tab) == (between <= 1)
  tab.click("Test: 4 days")
  expect warns_of_close_pits(tab) == (between <= 1)
  if not is_wrong {
    expect remedies(tab).is_empty()
  } else if between > 1 {
    expect remedies(tab) == ["Flip the whole order"]
  } else {
    expect remedies(tab) == ["Swap the two", "Flip the whole order"]
    tab.click("Swap the two")
    expect order(tab) == swapped(names, first, second) and days_left(tab) == "20 days left"
    expect pairs_right(order(tab)) > pairs_right(names)
  }
}

fn pairs_right(names: [Text]) -> Int {
  ages = names.filter_map(name => true_order.find(name))
  List.filled_by(ages.size, row => ages[..row].count(age => age < ages[row])).sum()
}

test "before the test, the warning follows the order, and needs two different pits" {
  tab = open_arranged(true_order)
  choose_pits(tab, "Heron", "Dock")
  expect not warns_of_close_pits(tab)
  place(tab, "Elm", 3)
  expect warns_of_close_pits(tab)
  choose_pits(tab, "Dock", "Dock")
  expect not warns_of_close_pits(tab)
}

test "closeness leaves out the pit that's aside, and only the verdict stays while a tested one is" {
  set_time_limit(120s)
  tab = open_tab("/?village=100001")
  choose_pits(tab, "Alder", "Dock")
  expect not warns_of_close_pits(tab) and tab.count(css("option[value=badger]")) == 2
  set_aside(tab, "Badger")
  expect warns_of_close_pits(tab) and tab.count(css("option[value=badger]")) == 0

  tab.click("Test: 4 days")
  set_aside(tab, "Alder")
  expect tab.texts(css("#laboratory :is(p, button)")) == ["Dock is older than Alder."]
  expect days_left(tab) == "20 days left" and tab.texts(css(".aside .dated")) == ["younger"]
  expect declined_warning(tab).contains("You still have 20 days to dig.")

  tab.click("Bring Alder back")
  expect order(tab)[10..] == ["Badger", "Alder"]
  expect tab.is_visible("Your order has them the other way round.")

  // It's the same for the older of the two, in an order that disagreed.
  set_aside(tab, "Dock")
  expect tab.texts(css("#laboratory :is(p, button)")) == ["Dock is older than Alder."]
  expect declined_warning(tab).contains("You still have 20 days to dig.")
}

test "a chosen pit that's set aside gives way to an end of the order, and a swap leaves it aside" {
  tab = open_tab("/?village=100001")
  choose_pits(tab, "Jay", "Lark")
  set_aside(tab, "Lark")
  expect (tab.value("First pit"), tab.value("Second pit")) == ("jay", "kite")

  tab.click("Test: 4 days")
  tab.click("Swap the two")
  expect order(tab)[8..] == ["Ivy", "Kite", "Jay"] and tab.is_visible("Your order agrees.")
  expect tab.is_visible("Bring Lark back")
}

test "a double click on the test neither flips the order nor publishes it" {
  for second in ["Heron", "Lark"] {
    tab = open_tab("/", browser: second)
    tab.type("Second pit", second)
    tab.double_click("Test: 4 days")
    expect tab.count(css(".verdict")) == 1 and tab.texts(css(".pit-name"))[0] == "Alder"
  }
}
