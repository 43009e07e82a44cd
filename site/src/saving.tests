import json
import test_tabs { css, open_blank_tab, open_tab }
import ./helpers {
  aside, choose_from_menu, damage_notice, days_left, dig, listed_villages, menu_button, notices,
  open_menu, open_saved, order, publish, set_aside, store_save,
}
import ./rules/journal { Journal }
import ./rules/pit { Pit }
import ./rules/score { wrong_pairs }
import ./rules/village { Village, VillageNumber, village_name }

with test_tabs

test "a reload gives back neither days nor the test" {
  tab = open_tab("/")
  dig(tab, "Elm")
  tab.click("Test: 4 days")
  tab.click("Flip")
  before = tab.screen()
  tab.reload()
  expect tab.screen() == before and days_left(tab) == "19 days left"

  publish(tab)
  tab.reload()
  expect tab.count(css("#result")) == 1
}

test "two tabs at one village spend the same days" {
  (first, second) = (open_tab("/"), open_tab("/"))
  dig(first, "Elm")
  dig(second, "Fox")
  dig(first, "Elm")
  expect days_left(first) == "21 days left" and days_left(second) == "21 days left"
}

test "a dig that's confirmed after another tab has used the days does nothing" {
  set_time_limit(120s)
  (first, second) = (open_tab("/"), open_tab("/"))
  dig(first, "Elm", days: 10)
  dig(first, "Fox", days: 11)
  second.click("Test: 4 days")
  first.click("Dig anyway")
  expect days_left(first) == "0 days left" and first.texts(css("#row-fox .sample-size")) == ["64"]
}

test "a tab stays at its village while another digs elsewhere" {
  (first, second) = (open_tab("/"), open_tab("/?village=2"))
  dig(second, "Elm")
  expect first.address() == "/?village=1" and days_left(first) == "24 days left"
  expect open_tab("/").address() == "/?village=2"
}

test "a link with a bad number opens the first village" {
  for number in ["0", "100000", "pots", ""] {
    expect open_tab("/?village={number}").address() == "/?village=1"
  }
}

test "a damaged save starts a fresh season" {
  tab = open_saved(`{"entries":[{"village":1,"moves":[{"place":["elm",12]}]}]}`, "/")
  dig(tab, "Elm")
  expect days_left(tab) == "23 days left" and order(tab)[4] == "Elm"
}

test "the game goes on when nothing can be saved" {
  tab = open_tab("/")
  tab.set_storage_full(true)
  dig(tab, "Elm", days: 2)
  expect days_left(tab) == "22 days left"
}

test "a new village starts afresh, and the menu leads back to the old one" {
  tab = open_tab("/")
  dig(tab, "Elm", days: 2)
  tab.type("Second pit", "Jay")
  choose_from_menu(tab, "New ordinary village")
  expect tab.address() != "/?village=1" and days_left(tab) == "24 days left"
  expect tab.value("Second pit") == "lark"

  choose_from_menu(tab, "Marlmere (1) 22 days left")
  expect tab.address() == "/?village=1" and days_left(tab) == "22 days left"
}

test "a published village keeps its score, and Back returns to its reveal" {
  tab = open_tab("/")
  publish(tab)
  tab.type("Year", "40")
  tab.click("Dig a new ordinary village")
  expect days_left(tab) == "24 days left"
  open_menu(tab)
  expect listed_villages(tab) == ["Marlmere (1) 37 of 66 right"]
  tab.press("escape")
  tab.back()
  expect tab.texts(css("#year")) == ["3200 BC"]
}

test "a friend's link opens the same pits, undug" {
  tab = open_tab("/?village=2")
  undug = tab.screen()
  dig(tab, "Elm")
  publish(tab)
  tab.click("Challenge a friend to Ochrestead")
  expect (tab.copied() else "").ends_with("/?village=2")
  expect open_tab("/?village=2", browser: "friend").screen() == undug
}

test "the menu copies a link in the middle of a season, which goes on" {
  tab = open_tab("/?village=100001")
  dig(tab, "Elm")
  choose_from_menu(tab, "Copy a link to Sedgeholt")
  expect (tab.copied() else "").ends_with("/?village=100001")
  expect tab.is_visible("Link copied. It opens the same twelve pits, undug.")
  expect days_left(tab) == "23 days left"
}

test "going from one reveal to another starts its story from the founding" {
  tab = open_tab("/?village=2")
  publish(tab)
  tab.visit("/?village=1")
  publish(tab)
  tab.type("Year", "40")
  choose_from_menu(tab, css("a[role=menuitem]"))
  expect tab.value("Year") == "0" and tab.is_visible("Pause")
}

// This has every kind of move, spelled as the first release saved them.
const first_release_save = """
  \{"entries":[\{"village":99999,"moves":[
    \{"dig":"elm"},\{"dig":"kite"},\{"date":["kite","elm"]},\{"place":["kite",11]},
    "flip","line_up_columns",\{"dig":"elm"}
  ]},\{"village":1,"moves":["publish"]}]}
  """

test "a save from the first release opens the same season in a browser" {
  tab = open_saved(first_release_save, "/")
  expect tab.address() == "/?village=99999" and days_left(tab) == "17 days left"
  expect order(tab)[..4] == ["Kite", "Lark", "Jay", "Ivy"]
  expect tab.texts(css(".verdict")) == ["Elm is older than Kite."]
  expect tab.texts(css("#latest-finds")) == ["Elm: 4 Cord, 2 Dotted"]
  expect tab.name_of(css("#row-elm .ware-cord .bar")) == "9 Cord"
  expect tab.name_of(css("#row-kite .ware-comb .bar")) == "6 Comb"

  // From the top, the pits have 11, 4, 1, 0, 2, 2, 2, 1, 0, 2, 0 and 0 older ones below them.
  publish(tab)
  expect tab.texts(css(".score")) == ["25 of 66 pairs of pits in the right order"]
  expect tab.texts(css("#true-order li"))[..3] == ["Kite 2030", "Crow 2070", "Alder 2120"]
  open_menu(tab)
  expect listed_villages(tab) == ["Marlmere (1) 37 of 66 right"]
}

test "going Back from the question publishes neither village" {
  tab = open_tab("/")
  choose_from_menu(tab, "New ordinary village")
  tab.click("Publish and see the truth")
  expect tab.count(css("dialog")) == 1
  tab.back()
  expect tab.count(css("dialog")) == 0 and days_left(tab) == "24 days left"
  tab.forward()
  expect days_left(tab) == "24 days left"
}

test "publishing in one tab ends the season in the other" {
  (first, second) = (open_tab("/"), open_tab("/"))
  second.click("Flip")
  publish(first)
  for tab in [first, second] {
    expect tab.texts(css(".score")) == ["29 of 66 pairs of pits in the right order"]
    expect order(tab).is_empty()
  }
}

test "the menu still leads back to a season after nine more villages" {
  set_time_limit(120s)
  tab = open_tab("/")
  dig(tab, "Elm", days: 2)
  for _ in 0..9 {
    choose_from_menu(tab, "New ordinary village")
    tab.click("Flip")
  }

  choose_from_menu(tab, "Marlmere (1) 22 days left")
  expect tab.address() == "/?village=1" and days_left(tab) == "22 days left"
}

test "every village that's kept can be opened from the menu" {
  set_time_limit(120s)
  worked_on = each(1, 9, 50, 60)
  var journal = Journal {}
  for village in 1..=worked_on { journal.record(village, [:dig(:elm)]) }

  tab = open_blank_tab()
  tab.resize(360, 640)
  store_save(tab, json.encode(journal))
  tab.visit("/?village=777")
  open_menu(tab)
  expect listed_villages(tab)
    == journal.entries.map(entry => "{village_name(entry.village)} ({entry.village}) 23 days left")
  for village in 1..=worked_on {
    expect tab.count(css("a[role=menuitem][href='?village={village}']")) == 1
  }

  // The one that was left longest ago is last, and a small screen has to scroll to it.
  tab.press("end")
  last = tab.bounding_box(css(":focus"))
  expect 0.0 <= last.y and last.y + last.height <= 640.0
  tab.press("enter")
  expect tab.address() == "/?village=1" and days_left(tab) == "23 days left"
}

test "an unfinished season outlasts any number of published ones" {
  set_time_limit(300s)
  tab = open_tab("/")
  dig(tab, "Elm", days: 2)
  for village in 2..=52 {
    tab.visit("/?village={village}")
    publish(tab)
  }

  tab.visit("/?village=1")
  expect days_left(tab) == "22 days left"
  open_menu(tab)
  listed = listed_villages(tab)
  expect listed.size == 50
  for number in 3..=52 {
    expect listed[52 - number].ends_with(
      " {66 - wrong_pairs(Pit.all, Village(number))} of 66 right"
    )
  }

  tab.visit("/?village=2")
  expect days_left(tab) == "24 days left"
}

test "the menu tells two villages of the same name apart" {
  tab = open_tab("/")
  dig(tab, "Elm")
  tab.visit("/?village=144")
  dig(tab, "Elm")
  tab.visit("/?village=2")
  open_menu(tab)
  expect listed_villages(tab) == ["Marlmere (144) 23 days left", "Marlmere (1) 23 days left"]
  expect tab.texts(menu_button) == ["Ochrestead (2)"]
}

test "no two rows of the menu look alike, even with more villages than names" {
  set_time_limit(120s)
  var journal = Journal {}
  for index in 0..150 { journal.record(1 + 671 * index, [:flip]) }

  tab = open_saved(json.encode(journal), "/?village=2")
  open_menu(tab)
  expect Set.of(listed_villages(tab)).size == 150
}

test "the menu and the reveal of either kind of village lead to a new one of either kind" {
  set_time_limit(180s)
  here = each(1, 100_001)
  tab = open_tab("/?village={here}")
  publish(tab)
  for (kind, first, last) in [("ordinary", 1, 99_999), ("disturbed", 100_001, 199_999)] {
    for is_by_menu in [false, true] {
      tab.visit("/?village={here}")
      if is_by_menu { open_menu(tab) }
      tab.click(if is_by_menu { "New {kind} village" } else { "Dig a new {kind} village" })
      number = tab.address().strip_prefix("/?village=")?.to_int() else 0
      expect first <= number <= last and number != here and days_left(tab) == "24 days left"
    }
  }
}

test "the fifty published villages that are kept are of both kinds together" {
  set_time_limit(400s)
  tab = open_tab("/?village=100001")
  dig(tab, "Fox", days: 2)
  set_aside(tab, "Elm")
  var rows = List<Text>()
  for turn in 1..=51 {
    village = VillageNumber(if turn <= 25 { turn } else { 100_002 + turn - 26 })
    tab.visit("/?village={village}")
    if turn > 48 { set_aside(tab, Village(village).mixing?.pit.title else "") }
    publish(tab)
    score = tab.texts(css(".score strong"))[0]
    rows.insert(0, "{village_name(village)} ({village}) {score} of 66 right")
  }

  tab.visit("/?village=100001")
  expect days_left(tab) == "22 days left" and aside(tab) == ["Elm"]
  tab.visit("/?village=1")
  expect days_left(tab) == "24 days left"
  open_menu(tab)
  expect listed_villages(tab) == rows[..50] + ["Sedgeholt (100001) 22 days left"]
}

test "a disturbed village is rescued from a damaged save, with its pit aside" {
  record = `{"village":100001,"moves":[{"set_aside":"fox"},"bring_back",{"set_aside":"elm"}]}`
  tab = open_saved(`{"entries":[` + record + `,{"village":100000,"moves":["fl`, "/")
  expect tab.address() == "/?village=100001" and aside(tab) == ["Elm"] and order(tab)[10] == "Fox"
  expect notices(tab) == [damage_notice]
}

test "a screen reader is told the village, and that its menu has others" {
  for (number, name) in [
    (1, "Marlmere"),
    (2, "Ochrestead"),
    (99_999, "Reedcombe"),
    (100_001, "Sedgeholt"),
  ] {
    expect open_tab("/?village={number}").name_of(menu_button)
      == "{name} ({number}), and other villages"
  }
}
