// Publishing, and the score, the marks and the story that follow it.
import test_tabs { BrowserTab, css, open_tab, wait }
import ./helpers {
  choose_from_menu, days_left, declined_warning, dig, marked, open_arranged, place, publish, result,
  style_of, swapped, true_order,
}
import ./rules/chronicle
import ./rules/village { Village }

with test_tabs

test "the true order is flawless" {
  tab = open_arranged(true_order)
  dig(tab, "Elm", days: 2)
  publish(tab)
  expect result(tab) == [
    "Six centuries, all in order",
    "66 of 66 pairs of pits in the right order",
    "You read it all from 60 of the 1,200 fragments in the ground.",
  ]
  expect tab.count(css(".misplaced")) == 0 and tab.count(css(".pit-row")) == 0
  expect tab.is_focused(css("#result"))
}

test "a swap that the samples couldn't show is marked, and put down to them" {
  tab = open_arranged(true_order)
  place(tab, "Fox", 1)
  publish(tab)
  expect result(tab)[..2] == ["Very nearly right", "65 of 66 pairs of pits in the right order"]
  expect tab.has_text(css("#lesson"), "too small")
  expect tab.texts(css("#your-order .misplaced")) == ["Fox", "Elm"]
  expect tab.texts(css("#true-order .misplaced")) == ["Elm 2670", "Fox 2730"]

  // Fox was in the second of twelve rows, and was filled 13 of 60 decades before the end.
  expect tab.attribute(css("#thread-fox"), "d") == "M0 12.5C5 12.5 5 21.7 10 21.7"
}

test "an order that's upside down is marked as it stands" {
  tab = open_arranged(true_order.reversed())
  publish(tab)
  expect result(tab)[..2] == ["History, upside down", "0 of 66 pairs of pits in the right order"]
  expect tab.has_text(css("#lesson"), "Flipped, it would have had 66 right.")
}

test "a pit that has strayed seven rows costs seven pairs, whichever way up the order is" {
  var names = true_order
  stray = names.remove(2)
  names.insert(9, stray)
  upright = open_arranged(names)
  publish(upright)
  expect result(upright)[..2]
    == ["The broad story is there", "59 of 66 pairs of pits in the right order"]
  upright.close()

  flipped = open_arranged(names.reversed())
  publish(flipped)
  expect result(flipped)[..2]
    == ["History, upside down", "7 of 66 pairs of pits in the right order"]
  expect flipped.has_text(css("#lesson"), "Flipped, it would have had 59 right.")
}

test "the true chart has the dates, the peaks and the player's samples" {
  tab = open_tab("/")
  publish(tab)

  // From A to L, the pits have 5, 8, 5, 3, 1, 1, 3, 0, 3, 0, 0 and 0 younger ones below them.
  expect result(tab)[1] == "37 of 66 pairs of pits in the right order"
  expect tab.texts(css("#lesson"))
    == ["Your order was 45% smooth. The true one would have been 100%, so the clues were there."]
  expect tab.texts(css("#true-order li")).map(text => text.cut(' ').0[..].text()) == true_order
  for column, style in ["ringed", "zigzag", "comb", "cord", "dotted", "wave", "lattice"] {
    edge = "left: {column * 100 / 7}"
    expect style_of(tab, ".column-head:has(.ware-{style})").starts_with(edge)
    expect style_of(tab, ".centuries .ware-{style}").starts_with(edge)
  }

  expect tab.texts(css(".year")).first() == "3200 BC"
    and tab.texts(css(".year")).last() == "2600 BC"
  expect tab.name_of(css(".centuries .ware-zigzag svg")) == "Zigzag peaked in 3100 BC, at 67%"

  expect style_of(tab, "#true-order li:last-child") == "top: 95%;"

  // Lattice had 71 jars in the last decade, which is at the top.
  expect (tab.attribute(css(".ware-lattice .popularity"), "d") else "").starts_with("M35.5,0.0C")
  sample = ".ware-ringed .sample[data-pit=ivy]"
  expect style_of(tab, sample) == "top: 95%; width: 75%;"
  expect tab.attribute(css(sample), "data-tip") == "Ivy was 51% Ringed. You found 3 of 4."
}

test "publishing always asks first, and names any loose end" {
  set_time_limit(120s)
  tab = open_tab("/")
  expect declined_warning(tab).contains("You haven't used your dating test")

  tab.type("Second pit", "Heron")
  tab.click("Test: 4 days")
  expect declined_warning(tab).contains("Alder is older than Heron, but your order has it above")

  tab.click("Flip")
  expect declined_warning(tab).contains("You still have 20 days to dig.")

  dig(tab, "Elm", days: 10)
  dig(tab, "Fox", days: 10)
  expect declined_warning(tab).contains("You won't be able to change it afterward.")
}

test "going Back from the question publishes neither village" {
  tab = open_tab("/")
  choose_from_menu(tab, "New ordinary village")
  tab.click("Publish and see the truth")
  expect tab.count(css("dialog")) == 1
  tab.back()
  expect tab.count(css("dialog")) == 0 and days_left(tab) == "24 days left"
  tab.forward()
  expect days_left(tab) == "24 days left"
}

fn year(tab: BrowserTab) -> Text { tab.texts(css("#year")).join("") }

test "the centuries play by themselves, and can be paused and replayed" {
  tab = open_tab("/")
  wait(5s)
  publish(tab)
  expect year(tab) == "3200 BC"
  wait(3100ms)
  tab.click("Pause")
  wait(5s)
  expect year(tab) == "3100 BC"

  tab.click("Play")
  wait(20s)
  expect year(tab) == "2600 BC" and style_of(tab, ".future") == "height: 0%;"
  tab.click("Replay")
  wait(400ms)
  expect year(tab) == "3190 BC"
}

test "the slider stops the clock, and shows that decade's fashions" {
  tab = open_tab("/")
  publish(tab)
  tab.type("Year", "30")
  wait(2s)
  expect year(tab) == "2900 BC" and style_of(tab, ".future") == "height: 50%;"
  expect tab.texts(css(".trend small")) == ["Going out", "All the rage", "Coming in"]
  expect tab.texts(css(".trend strong")) == ["Comb 28%", "Cord 47%", "Dotted 20%"]
  expect tab.is_visible("“My daughter won't coil anything but Cord.”")
}

test "the village grows, and its talk changes with the fashion" {
  tab = open_tab("/?village=1")
  publish(tab)
  for (decade, when, huts, talk) in [
    (
      0,
      "3200 BC",
      1,
      "We brought Ringed jars over the hills with us. What else would a jar look like?",
    ),
    (40, "2800 BC", 5, "Cord? My grandmother kept eels in one of those."),
    (60, "2600 BC", 6, "Lattice will never go out of fashion."),
  ] {
    tab.type("Year", "{decade}")
    expect year(tab) == when and tab.count(css(".thatch")) == huts
    expect tab.texts(css(".gossip")) == ["“{talk}”"]
  }
}

test "a style that's coming in is shown, though it's still rare" {
  tab = open_tab("/")
  publish(tab)
  tab.type("Year", "5")
  expect year(tab) == "3150 BC"
  expect tab.texts(css(".trend small")) == ["Going out", "All the rage", "Coming in"]
  expect tab.texts(css(".trend strong")) == ["Ringed 40%", "Zigzag 55%", "Comb 5%"]
}

test "in every decade, the reveal draws just the trends that the rules give" {
  set_time_limit(120s)

  // This village has a style going out with just one jar, and one coming in with just one.
  past = Village(11).history
  tab = open_tab("/?village=11")
  publish(tab)
  var rarest = 100
  for decade in 0..=60 {
    trends = chronicle.trends(past, decade)
    var expected = List<Text>()
    for (label, shown) in [
      ("Going out", trends.fading),
      ("All the rage", some(trends.favorite)),
      ("Coming in", trends.rising),
    ] {
      style = shown else continue
      expected += [label, "{style.title} {past.popularity(style, decade)}%"]
      rarest = min(rarest, past.popularity(style, decade))
    }

    tab.type("Year", "{decade}")
    expect tab.texts(css(".trend :is(small, strong)")) == expected
  }

  expect rarest == 1
}

test "going from one reveal to another starts its story from the founding" {
  tab = open_tab("/?village=2")
  publish(tab)
  tab.visit("/?village=1")
  publish(tab)
  tab.type("Year", "40")
  choose_from_menu(tab, css("a[role=menuitem]"))
  expect tab.value("Year") == "0" and tab.is_visible("Pause")
}

test "with reduced motion, the reveal opens at its end and stays still" {
  tab = open_tab("/")
  tab.set_reduced_motion(true)
  publish(tab)
  expect year(tab) == "2600 BC" and tab.is_visible("Replay")
}

test "the village's jars change with the years, and its pits appear as they're filled" {
  tab = open_tab("/")
  publish(tab)
  tab.type("Year", "0")
  expect jars(tab, ["ringed", "zigzag", "cord"]) == [13, 7, 0]
  expect tab.texts(css(".site .name")).is_empty()

  tab.type("Year", "30")
  expect jars(tab, ["ringed", "zigzag", "comb", "cord", "dotted"]) == [0, 1, 5, 10, 4]
  expect tab.texts(css(".site .name")) == ["Badger", "Crow", "Gorse", "Ivy", "Kite", "Lark"]
  expect tab.count(css("#site-badger .ware-zigzag")) == 13

  tab.type("Year", "31")
  expect tab.texts(css(".site .name")).first() == "Alder"
}

fn jars(tab: BrowserTab, styles: [Str]) -> List<Int> {
  styles.map(style => tab.count(css(".wares .ware-{style}")))
}

fn score_and_marks(names: [Text]) -> (Text, List<Text>) {
  tab = open_arranged(names)
  publish(tab)
  shown = (tab.texts(css(".score strong")).join(""), marked(tab, true_order))
  tab.close()
  shown
}

test "one stray pit is the only one that's marked" {
  expect score_and_marks(true_order[1..] + ["Heron"]) == ("55", ["Heron"])
}

test "when several sets of pits would mend the order, they're all marked" {
  set_time_limit(120s)
  expect score_and_marks(swapped(true_order, "Elm", "Fox")) == ("65", ["Fox", "Elm"])
  expect score_and_marks(swapped(true_order, "Elm", "Dock")) == ("63", ["Dock", "Fox", "Elm"])
  expect score_and_marks(true_order.reversed()) == ("0", true_order.reversed())
  expect score_and_marks(true_order) == ("66", [])
}
