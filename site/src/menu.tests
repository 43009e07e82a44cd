// The village menu, and the reveal's buttons that also lead on to another village.
import json
import test_tabs { css, open_blank_tab, open_tab }
import ./helpers {
  choose_from_menu, days_left, dig, listed_villages, menu_button, open_menu, open_saved, publish,
  store_save,
}
import ./rules/journal { Journal }
import ./rules/village { village_name }

with test_tabs

test "a new village starts afresh, and the menu leads back to the old one" {
  tab = open_tab("/")
  dig(tab, "Elm", days: 2)
  tab.type("Second pit", "Jay")
  choose_from_menu(tab, "New ordinary village")
  expect tab.address() != "/?village=1" and days_left(tab) == "24 days left"
  expect tab.value("Second pit") == "lark"

  choose_from_menu(tab, "Marlmere (1) 22 days left")
  expect tab.address() == "/?village=1" and days_left(tab) == "22 days left"
}

test "a published village keeps its score, and Back returns to its reveal" {
  tab = open_tab("/")
  publish(tab)
  tab.type("Year", "40")
  tab.click("Dig a new ordinary village")
  expect days_left(tab) == "24 days left"
  open_menu(tab)
  expect listed_villages(tab) == ["Marlmere (1) 37 of 66 right"]
  tab.press("escape")
  tab.back()
  expect tab.texts(css("#year")) == ["3200 BC"]
}

test "the menu still leads back to a season after nine more villages" {
  set_time_limit(120s)
  tab = open_tab("/")
  dig(tab, "Elm", days: 2)
  for _ in 0..9 {
    choose_from_menu(tab, "New ordinary village")
    tab.click("Flip")
  }

  choose_from_menu(tab, "Marlmere (1) 22 days left")
  expect tab.address() == "/?village=1" and days_left(tab) == "22 days left"
}

test "every village that's kept can be opened from the menu" {
  set_time_limit(120s)
  worked_on = each(1, 9, 50, 60)
  var journal = Journal {}
  for village in 1..=worked_on { journal.record(village, [:dig(:elm)]) }

  tab = open_blank_tab()
  tab.resize(360, 640)
  store_save(tab, json.encode(journal))
  tab.visit("/?village=777")
  open_menu(tab)
  expect listed_villages(tab)
    == journal.entries.map(entry => "{village_name(entry.village)} ({entry.village}) 23 days left")
  for village in 1..=worked_on {
    expect tab.count(css("a[role=menuitem][href='?village={village}']")) == 1
  }

  // The one that was left longest ago is last, and a small screen has to scroll to it.
  tab.press("end")
  last = tab.bounding_box(css(":focus"))
  expect 0.0 <= last.y and last.y + last.height <= 640.0
  tab.press("enter")
  expect tab.address() == "/?village=1" and days_left(tab) == "23 days left"
}

test "the menu tells two villages of the same name apart" {
  tab = open_tab("/")
  dig(tab, "Elm")
  tab.visit("/?village=144")
  dig(tab, "Elm")
  tab.visit("/?village=2")
  open_menu(tab)
  expect listed_villages(tab) == ["Marlmere (144) 23 days left", "Marlmere (1) 23 days left"]
  expect tab.texts(menu_button) == ["Ochrestead (2)"]
}

test "no two rows of the menu look alike, even with more villages than names" {
  set_time_limit(120s)
  var journal = Journal {}
  for index in 0..150 { journal.record(1 + 671 * index, [:flip]) }

  tab = open_saved(json.encode(journal), "/?village=2")
  open_menu(tab)
  expect Set.of(listed_villages(tab)).size == 150
}

test "a screen reader is told the village, and that its menu has others" {
  for (number, name) in [
    (1, "Marlmere"),
    (2, "Ochrestead"),
    (99_999, "Reedcombe"),
    (100_001, "Sedgeholt"),
  ] {
    expect open_tab("/?village={number}").name_of(menu_button)
      == "{name} ({number}), and other villages"
  }
}

test "the menu and the reveal of either kind of village lead to a new one of either kind" {
  set_time_limit(180s)
  here = each(1, 100_001)
  tab = open_tab("/?village={here}")
  publish(tab)
  for (kind, first, last) in [("ordinary", 1, 99_999), ("disturbed", 100_001, 199_999)] {
    for is_by_menu in [false, true] {
      tab.visit("/?village={here}")
      if is_by_menu { open_menu(tab) }
      tab.click(if is_by_menu { "New {kind} village" } else { "Dig a new {kind} village" })
      number = tab.address().strip_prefix("/?village=")?.to_int() else 0
      expect first <= number <= last and number != here and days_left(tab) == "24 days left"
    }
  }
}

test "the menu copies a link in the middle of a season, which goes on" {
  tab = open_tab("/?village=100001")
  dig(tab, "Elm")
  choose_from_menu(tab, "Copy a link to Sedgeholt")
  expect (tab.copied() else "").ends_with("/?village=100001")
  expect tab.is_visible("Link copied. It opens the same twelve pits, undug.")
  expect days_left(tab) == "23 days left"
}

test "a friend's link opens the same pits, undug" {
  tab = open_tab("/?village=2")
  undug = tab.screen()
  dig(tab, "Elm")
  publish(tab)
  tab.click("Challenge a friend to Ochrestead")
  expect (tab.copied() else "").ends_with("/?village=2")
  expect open_tab("/?village=2", browser: "friend").screen() == undug
}
