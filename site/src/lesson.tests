// When the lesson blames the samples, and when it names what the player missed.
import test_tabs
import ./helpers { date, open_arranged, publish, result, set_aside, swapped, true_order }

with test_tabs

// At village 17, this is 96% smooth.
const mostly_backward: List<Text> = [
  "Dock", "Badger", "Elm", "Crow", "Gorse", "Fox", "Heron", "Ivy", "Lark", "Kite", "Alder", "Jay",
]

test "an order that a flip would have improved is told so, after any verdict that it ignored" {
  (is_tested, first) = each(
    (false, ""),
    (
      true,
      "The test said that Dock is older than Jay, but you published them the other way round. ",
    ),
  )
  tab = open_arranged(mostly_backward, village: 17)
  if is_tested { date(tab, "Dock", "Jay") }
  publish(tab)
  expect result(tab) == [
    "The centuries are muddled",
    "13 of 66 pairs of pits in the right order",
    "{first}Flipped, it would have had 53 right. Pottery can't say which way time runs.",
  ]
}

test "the same order, flipped, is put down to the samples" {
  tab = open_arranged(mostly_backward, village: 17)
  tab.click("Flip")
  publish(tab)
  expect result(tab)[1..] == [
    "53 of 66 pairs of pits in the right order",
    "Your order was 96% smooth, and the true one 87%. The samples were too small to lead you further.",
  ]
}

test "a wrong pair that was tested is put down to ignoring the test" {
  tab = open_arranged(swapped(true_order, "Elm", "Fox"))
  date(tab, "Fox", "Elm")
  publish(tab)
  expect result(tab)[1..] == [
    "65 of 66 pairs of pits in the right order",
    "The test said that Fox is older than Elm, but you published them the other way round.",
  ]
}

test "an ignored verdict is the whole lesson in a disturbed village too" {
  names: List<Text> = [
    "Alder", "Kite", "Lark", "Jay", "Elm", "Crow", "Dock", "Ivy", "Gorse", "Fox", "Badger",
  ]
  tab = open_arranged(names, village: 100_001)
  date(tab, "Alder", "Kite")
  publish(tab)
  expect result(tab) == [
    "Very nearly right",
    "65 of 66 points: 54 of 55 clean pairs in the right order, and 11 for the mixed pit",
    "The test said that Alder is older than Kite, but you published them the other way round.",
  ]
}

test "a wrong pair that wasn't tested is still put down to the samples" {
  tab = open_arranged(swapped(true_order, "Elm", "Fox"))
  if each(false, true) { date(tab, "Heron", "Ivy") }
  publish(tab)
  expect result(tab)[2].ends_with("The samples were too small to lead you further.")
}

test "a verdict isn't ignored if one of its pits is aside" {
  names: List<Text> = [
    "Alder", "Kite", "Lark", "Jay", "Elm", "Crow", "Dock", "Ivy", "Gorse", "Fox", "Badger", "Heron",
  ]
  tab = open_arranged(names, village: 100_001)
  date(tab, "Heron", "Badger")
  set_aside(tab, "Heron")
  publish(tab)
  expect result(tab)[1].starts_with("65 of 66 points")
  expect result(tab)[2]
    == "Your order was 97% smooth, and the true one 97%. The samples were too small to lead you further."
}
