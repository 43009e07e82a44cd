// What's kept through a reload, shared between tabs, and in the end forgotten.
import test_tabs { css, open_tab }
import ./helpers {
  aside, days_left, dig, listed_villages, open_menu, open_saved, order, publish, set_aside,
}
import ./rules/pit { Pit }
import ./rules/score { wrong_pairs }
import ./rules/village { Village, VillageNumber, village_name }

with test_tabs

test "a reload gives back neither days nor the test" {
  tab = open_tab("/")
  dig(tab, "Elm")
  tab.click("Test: 4 days")
  tab.click("Flip")
  before = tab.screen()
  tab.reload()
  expect tab.screen() == before and days_left(tab) == "19 days left"

  publish(tab)
  tab.reload()
  expect tab.count(css("#result")) == 1
}

test "two tabs at one village spend the same days" {
  (first, second) = (open_tab("/"), open_tab("/"))
  dig(first, "Elm")
  dig(second, "Fox")
  dig(first, "Elm")
  expect days_left(first) == "21 days left" and days_left(second) == "21 days left"
}

test "a dig that's confirmed after another tab has used the days does nothing" {
  set_time_limit(120s)
  (first, second) = (open_tab("/"), open_tab("/"))
  dig(first, "Elm", days: 10)
  dig(first, "Fox", days: 11)
  second.click("Test: 4 days")
  first.click("Dig anyway")
  expect days_left(first) == "0 days left" and first.texts(css("#row-fox .sample-size")) == ["64"]
}

// This has every kind of move, spelled as the first release saved them.
const first_release_save = """
  \{"entries":[\{"village":99999,"moves":[
    \{"dig":"elm"},\{"dig":"kite"},\{"date":["kite","elm"]},\{"place":["kite",11]},
    "flip","line_up_columns",\{"dig":"elm"}
  ]},\{"village":1,"moves":["publish"]}]}
  """

test "a save from the first release opens the same season in a browser" {
  tab = open_saved(first_release_save, "/")
  expect tab.address() == "/?village=99999" and days_left(tab) == "17 days left"
  expect order(tab)[..4] == ["Kite", "Lark", "Jay", "Ivy"]
  expect tab.texts(css(".verdict")) == ["Elm is older than Kite."]
  expect tab.texts(css("#latest-finds")) == ["Elm: 4 Cord, 2 Dotted"]
  expect tab.name_of(css("#row-elm .ware-cord .bar")) == "9 Cord"
  expect tab.name_of(css("#row-kite .ware-comb .bar")) == "6 Comb"

  // From the top, the pits have 11, 4, 1, 0, 2, 2, 2, 1, 0, 2, 0 and 0 older ones below them.
  publish(tab)
  expect tab.texts(css(".score")) == ["25 of 66 pairs of pits in the right order"]
  expect tab.texts(css("#true-order li"))[..3] == ["Kite 2030", "Crow 2070", "Alder 2120"]
  open_menu(tab)
  expect listed_villages(tab) == ["Marlmere (1) 37 of 66 right"]
}

test "publishing in one tab ends the season in the other" {
  (first, second) = (open_tab("/"), open_tab("/"))
  second.click("Flip")
  publish(first)
  for tab in [first, second] {
    expect tab.texts(css(".score")) == ["29 of 66 pairs of pits in the right order"]
    expect order(tab).is_empty()
  }
}

test "an unfinished season outlasts any number of published ones" {
  set_time_limit(300s)
  tab = open_tab("/")
  dig(tab, "Elm", days: 2)
  for village in 2..=52 {
    tab.visit("/?village={village}")
    publish(tab)
  }

  tab.visit("/?village=1")
  expect days_left(tab) == "22 days left"
  open_menu(tab)
  listed = listed_villages(tab)
  expect listed.size == 50
  for number in 3..=52 {
    expect listed[52 - number].ends_with(
      " {66 - wrong_pairs(Pit.all, Village(number))} of 66 right"
    )
  }

  tab.visit("/?village=2")
  expect days_left(tab) == "24 days left"
}

test "the fifty published villages that are kept are of both kinds together" {
  set_time_limit(400s)
  tab = open_tab("/?village=100001")
  dig(tab, "Fox", days: 2)
  set_aside(tab, "Elm")
  var rows = List<Text>()
  for turn in 1..=51 {
    village = VillageNumber(if turn <= 25 { turn } else { 100_002 + turn - 26 })
    tab.visit("/?village={village}")
    if turn > 48 { set_aside(tab, Village(village).mixing?.pit.title else "") }
    publish(tab)
    score = tab.texts(css(".score strong"))[0]
    rows.insert(0, "{village_name(village)} ({village}) {score} of 66 right")
  }

  tab.visit("/?village=100001")
  expect days_left(tab) == "22 days left" and aside(tab) == ["Elm"]
  tab.visit("/?village=1")
  expect days_left(tab) == "24 days left"
  open_menu(tab)
  expect listed_villages(tab) == rows[..50] + ["Sedgeholt (100001) 22 days left"]
}
