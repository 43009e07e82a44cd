// Digging, and the diary of the days that it spends.
import test_tabs { css, open_tab }
import ./helpers { days_left, declined_warning, dig, order, style_of }

with test_tabs

test "a day's digging fills the sieve and adds to the bars" {
  tab = open_tab("/")
  expect days_left(tab) == "24 days left" and tab.count(css(".sherd")) == 0
  expect tab.count(css(".day.free")) == 20 and tab.count(css(".day.kept_for_test")) == 4

  // Elm's surface had three Wave and one Lattice.
  dig(tab, "Elm")
  expect days_left(tab) == "23 days left" and tab.count(css(".day.dug")) == 1
  expect tab.texts(css("#latest-finds")) == ["Elm: 3 Wave, 2 Dotted, 1 Lattice"]
  expect tab.count(css(".sherd")) == 6 and tab.count(css(".sherd .ware-dotted")) == 2
  expect tab.texts(css("#row-elm .sample-size")) == ["10"]
  expect style_of(tab, "#row-elm .ware-wave .bar") == "width: 60%;"

  dig(tab, "Elm")
  expect tab.texts(css("#latest-finds")) == ["Elm: 5 Wave, 1 Lattice"]
  expect tab.name_of(css("#row-elm .ware-wave .bar")) == "11 Wave"
}

test "a pit that's dug out can't be dug again" {
  set_time_limit(120s)
  tab = open_tab("/")
  dig(tab, "Fox", days: 16)
  expect tab.texts(css("#row-fox .sample-size")) == ["100"]
  expect tab.is_disabled("Dig Fox") and tab.is_enabled("Dig Elm")
}

test "the page asks before the test's days are dug away" {
  set_time_limit(120s)
  tab = open_tab("/")
  dig(tab, "Fox", days: 10)
  dig(tab, "Elm", days: 11)
  tab.click("Save the days")
  expect days_left(tab) == "4 days left"

  dig(tab, "Elm")
  tab.click("Dig anyway")
  dig(tab, "Elm", days: 2)
  expect days_left(tab) == "1 day left"
  dig(tab, "Elm")
  expect days_left(tab) == "0 days left" and tab.is_disabled("Dig Alder")
  expect tab.has_text(css("#laboratory"), "There aren't 4 days left for it.")
}

test "once the test is given up, the diary keeps no days for it, and publishing counts the rest" {
  set_time_limit(120s)
  tab = open_tab("/?village=1")
  dig(tab, "Fox", days: 10)
  dig(tab, "Elm", days: 11)
  tab.click("Dig anyway")
  expect tab.count(css(".day.free")) == 3 and tab.count(css(".day.kept_for_test")) == 0
  expect declined_warning(tab).contains("You still have 3 days to dig.")

  dig(tab, "Elm", days: 2)
  expect declined_warning(tab).contains("You still have 1 day to dig.")
}

test "a pit can be dug on the site, where it empties from the top" {
  tab = open_tab("/")
  tab.click("Dig Jay on the site")
  expect tab.texts(css("#row-jay .sample-size")) == ["10"]
    and tab.count(css("#site-jay .spade")) == 1
  expect style_of(tab, "#site-jay .fill").contains("inset(10% ")
  expect style_of(tab, "#site-ivy .fill").contains("inset(4% ")
}

test "each pit's two buttons dig that pit and no other" {
  set_time_limit(120s)
  for where_it_is in ["", " on the site"] {
    tab = open_tab("/", browser: "digger{where_it_is}")
    tab.click("Flip")
    for dug, name in order(tab) {
      tab.click("Dig {name}{where_it_is}")
      expect tab.texts(css(".sample-size"))
        == List.filled_by(12, row => "{if row <= dug { 10 } else { 4 }}")
    }
  }
}
