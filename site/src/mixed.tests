// The score and the reveal of a disturbed village. Most of these play village 100001.
import test_tabs { BrowserTab, css }
import ./playing { declined_warning, open_arranged, publish, result, swapped }

with test_tabs

// From the youngest. Heron is mixed, and its own date is between Elm's and Crow's.
const clean: List<Text> = [
  "Kite", "Alder", "Lark", "Jay", "Elm", "Crow", "Dock", "Ivy", "Gorse", "Fox", "Badger",
]

fn published(names: [Text]) -> BrowserTab {
  tab = open_arranged(names, village: 100_001)
  publish(tab)
  tab
}

fn marked(tab: BrowserTab) -> List<Text> { tab.texts(css("#your-order .misplaced")) }

test "with the mixed pit aside, the true order of the rest is flawless" {
  tab = published(clean)
  expect result(tab) == [
    "Six centuries, all in order",
    "66 of 66 points: 55 of 55 clean pairs in the right order, and 11 for the mixed pit",
    "You read it all from 48 of the 1,200 fragments in the ground.",
  ]
  expect tab.count(css(".misplaced")) == 0
}

test "two clean neighbors that are swapped cost one, and just they are marked" {
  tab = published(swapped(clean, "Lark", "Jay"))
  expect result(tab)[0] == "Very nearly right" and tab.texts(css(".score strong")) == ["65"]
  expect marked(tab) == ["Jay", "Lark"]
}

test "the lesson compares an order with the true one of the same eleven pits" {
  tab = open_arranged(clean, village: 100_001)
  truth = tab.texts(css(".smoothness output"))[0].cut(' ').0
  tab.close()
  expect result(published(clean[1..] + ["Kite"]))[2]
    .contains("The true one would have been {truth},")
}

test "in an order that's upside down, the mixed pit still scores, and counts in the lesson" {
  expect result(published(clean.reversed())) == [
    "History, upside down",
    "11 of 66 points: 0 of 55 clean pairs in the right order, and 11 for the mixed pit",
    "Flipped, it would have scored 66. Pottery can't say which way time runs.",
  ]
}

test "with no pit aside, the mixed pit slips past, and its row makes no difference" {
  set_time_limit(180s)
  row = each(0..12)
  tab = open_arranged(clean[..row] + ["Heron"] + clean[row..], village: 100_001)
  expect declined_warning(tab).contains("no pit is aside. You haven't used your dating test")
  publish(tab)
  expect result(tab)[..2] == [
    "The mixed pit slipped past",
    "55 of 66 points: 55 of 55 clean pairs in the right order, and 0 for the mixed pit",
  ]
  expect tab.count(css(".misplaced")) == 0
}

test "a clean pit that's aside loses its pairs too" {
  names = clean.filter(name => name != "Elm") + ["Heron"]
  upright = published(names)
  expect result(upright)[..2] == [
    "The mixed pit slipped past",
    "45 of 66 points: 45 of 45 clean pairs in the right order, and 0 for the mixed pit",
  ]
  expect upright.count(css(".misplaced")) == 0
  upright.close()

  flipped = published(names.reversed())
  expect result(flipped)[0] == "History, upside down"
    and flipped.texts(css(".score strong")) == ["0"]
  expect flipped.has_text(css("#lesson"), "Flipped, it would have scored 45.")
}
