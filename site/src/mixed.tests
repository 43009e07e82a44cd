// The score and the reveal of a disturbed village. Most of these play village 100001.
import test_tabs { BrowserTab, css, open_tab }
import ./helpers { declined_warning, marked, open_arranged, publish, result, style_of, swapped }

with test_tabs

// From the youngest. Heron is mixed, and its own date is between Elm's and Crow's.
const clean: List<Text> = [
  "Kite", "Alder", "Lark", "Jay", "Elm", "Crow", "Dock", "Ivy", "Gorse", "Fox", "Badger",
]

fn published(names: [Text]) -> BrowserTab {
  tab = open_arranged(names, village: 100_001)
  publish(tab)
  tab
}

test "with the mixed pit aside, the true order of the rest is flawless" {
  tab = published(clean)
  expect result(tab) == [
    "Six centuries, all in order",
    "66 of 66 points: 55 of 55 clean pairs in the right order, and 11 for the mixed pit",
    "You read it all from 48 of the 1,200 fragments in the ground.",
  ]
  expect tab.count(css(".misplaced")) == 0
}

test "two clean neighbors that are swapped cost one, and just they are marked" {
  tab = published(swapped(clean, "Lark", "Jay"))
  expect result(tab)[0] == "Very nearly right" and tab.texts(css(".score strong")) == ["65"]
  expect marked(tab, clean) == ["Jay", "Lark"]
}

test "the lesson compares an order with the true one of the same eleven pits" {
  tab = open_arranged(clean, village: 100_001)
  truth = tab.texts(css(".smoothness output"))[0].cut(' ').0
  tab.close()
  expect result(published(clean[1..] + ["Kite"]))[2]
    .contains("The true one would have been {truth},")
}

test "in an order that's upside down, the mixed pit still scores, and counts in the lesson" {
  expect result(published(clean.reversed())) == [
    "History, upside down",
    "11 of 66 points: 0 of 55 clean pairs in the right order, and 11 for the mixed pit",
    "Flipped, it would have scored 66. Pottery can't say which way time runs.",
  ]
}

test "with no pit aside, the mixed pit slips past, and its row makes no difference" {
  set_time_limit(180s)
  row = each(0..12)
  tab = open_arranged(clean[..row] + ["Heron"] + clean[row..], village: 100_001)
  expect declined_warning(tab).contains("no pit is aside. You haven't used your dating test")
  publish(tab)
  expect result(tab)[..2] == [
    "The mixed pit slipped past",
    "55 of 66 points: 55 of 55 clean pairs in the right order, and 0 for the mixed pit",
  ]
  expect tab.count(css(".misplaced")) == 0
}

test "an order that's published as it opens misses the mixed pit, whose tip says what it held" {
  tab = open_tab("/?village=100001")
  publish(tab)
  expect result(tab) == [
    "The mixed pit slipped past",
    "20 of 66 points: 20 of 55 clean pairs in the right order, and 0 for the mixed pit",
    "Catching it was worth 11. Look for a pit whose styles were never common at the same time.",
  ]
  expect tab.attribute(css("#true-order li", text: "Heron 1910"), "data-tip")
    == "Heron was 28% Comb, 27% Lattice, 22% Zigzag, 12% Wave, 11% Cord. You found 2 Comb, 1 Zigzag, 1 Lattice."
}

test "a clean pit that's aside loses its pairs too" {
  names = clean.filter(name => name != "Elm") + ["Heron"]
  upright = published(names)
  expect result(upright)[..2] == [
    "The mixed pit slipped past",
    "45 of 66 points: 45 of 45 clean pairs in the right order, and 0 for the mixed pit",
  ]
  expect upright.count(css(".misplaced")) == 0
  upright.close()

  flipped = published(names.reversed())
  expect result(flipped)[0] == "History, upside down"
    and flipped.texts(css(".score strong")) == ["0"]
  expect flipped.has_text(css("#lesson"), "Flipped, it would have scored 45.")
}

test "the reveal names the mixed pit, and gives both of its dates and what came from each" {
  tab = published(clean)
  expect tab.texts(css("#mixed-pit :is(h2, p)")) == [
    "Heron was the mixed pit",
    "You set Heron aside.",
    "50 fragments from 1910 BC, its own date",
    "28 Comb, 12 Wave, 10 Cord",
    "50 fragments from 2180 BC, 270 years earlier",
    "27 Lattice, 22 Zigzag, 1 Cord",
  ]
  expect tab.texts(css("#your-order li")) == clean and tab.count(css("#thread-heron")) == 0
  expect tab.texts(css("#true-order li"))[4..7] == ["Elm 1900", "Heron 1910", "Crow 1920"]
  expect tab.texts(css("#true-order .mixed")) == ["Heron 1910", "Heron 2180"]

  // The two dates are 31 and 58 of 60 decades before the end.
  expect style_of(tab, ".centuries .mixed-date:nth-of-type(1)").starts_with("top: 51.6")
  expect style_of(tab, ".centuries .mixed-date:nth-of-type(2)").starts_with("top: 96.6")

  // Elm's name is moved up two decades. Its thread goes to the name, and a line from there to 1900.
  expect tab.attribute(css("#thread-elm"), "d") == "M0 40.9C5 40.9 5 46.7 10 46.7"
  expect tab.attribute(css(".leader:nth-child(5)"), "d") == "M0 46.7L7 50.0H10"

  tab.type("Year", "60")
  expect tab.count(css("#site-heron .ware-lattice")) == 5
    and tab.count(css("#site-heron .ware-comb")) == 6
}

test "the reveal names a clean pit that was aside, or says that none was" {
  (names, words) = each(
    (clean[1..] + ["Heron"], "You set Kite aside."),
    (clean + ["Heron"], "You set no pit aside."),
  )
  tab = published(names)
  expect tab.texts(css("#mixed-pit > :is(h2, p)")) == ["Heron was the mixed pit", words]
  expect tab.texts(css("#your-order .mixed")) == ["Heron"] and tab.count(css(".thread.mixed")) == 2
  expect tab.count(css("#true-order li")) == 13
}

// Village 102397 has pits in the first and last decades, and two dates in one. No village's names
// have to move further than those of 129486.
test "every name and date can be read, however close the pits are in time" {
  set_time_limit(180s)
  tab = open_tab("/?village={each(100_001, 102_397, 129_486, 199_999)}")
  publish(tab)
  for width in [360, 700, 1280] {
    tab.resize(width, 800)
    (head, styles) = (tab.bounding_box(css(".heads")), tab.bounding_box(css(".future")))
    var taken = head.y + head.height
    for at in 1..=13 {
      name = tab.bounding_box(css("#true-order li:nth-child({at})"))
      date = tab.bounding_box(css("#true-order li:nth-child({at}) small"))
      expect taken <= min(name.y, date.y)
      expect date.height >= 9.0 and date.x + date.width <= styles.x
      expect not tab.overflows_horizontally(css("#true-order li:nth-child({at})"))
      taken = max(name.y + name.height, date.y + date.height)
    }

    expect taken <= tab.bounding_box(css(".legend span:first-child")).y
    expect not tab.overflows_horizontally(css("html"))
  }
}
