// The digging hint, as the page words it and acts on it.
import test_tabs { css, open_tab }
import ./helpers { days_left, dig, open_arranged, place, true_order }

with test_tabs

test "the hint follows the order, and its button digs the smaller sample" {
  tab = open_tab("/")

  // Alder and Crow have the same finds, and so do Elm and Fox, but only those two are neighbors.
  expect tab.texts(css("#hint")) == ["Elm and Fox. On these finds, their order is a coin toss."]
  place(tab, "Elm", 11)
  place(tab, "Alder", 1)
  expect tab.texts(css("#hint strong")) == ["Alder and Crow."]
  expect tab.bounding_box(css(".doubt")).y.is_near(tab.bounding_box(css("#row-alder")).y, 1.0)

  tab.click("Take the hint and dig Alder")
  expect tab.texts(css("#row-alder .sample-size")) == ["10"] and days_left(tab) == "23 days left"
}

test "the hint's words change as the samples grow" {
  set_time_limit(120s)
  tab = open_arranged(true_order)
  expect tab.texts(css("#hint")) == ["Elm and Fox. On these finds, their order is a coin toss."]
  for name in true_order { dig(tab, name) }

  expect tab.texts(css("#hint")) == ["Elm and Fox. On these finds, their order is shaky."]
  tab.click("Take the hint and dig Elm")
  expect tab.is_enabled("Take the hint and dig Fox")
}

test "the hint says when even the least certain neighbors are settled, or nearly" {
  tab = open_arranged([
    "Heron", "Crow", "Elm", "Kite", "Fox", "Gorse", "Dock", "Badger", "Jay", "Lark", "Alder", "Ivy",
  ])
  expect tab.texts(css("#hint"))
    == ["Lark and Alder. On these finds, their order is there to be read."]
  place(tab, "Lark", 0)
  expect tab.texts(css("#hint"))
    == ["Jay and Alder. On these finds, their order is nearly settled."]
}

test "the hint is for a pit that has nothing in common with the others" {
  tab = open_tab("/?village=275")

  // Badger has only Lattice, and no other pit has any, so it could belong at either end.
  expect tab.name_of(css("#row-badger .bar")) == "4 Lattice"
  expect tab.count(css(".ware-lattice .bar")) == 1
  expect tab.texts(css("#hint"))
    == ["Alder and Badger. On these finds, their order is a coin toss."]
}

test "the hint doesn't take two pits that are centuries apart for a coin toss" {
  tab = open_tab("/?village=1929")

  // Jay and Kite share no style, and an exact analysis has them 3.34 standard errors apart. The
  // closest neighbors are Ivy and Jay, at 0.44.
  expect tab.texts(css("#hint")) == ["Ivy and Jay. On these finds, their order is shaky."]
}
