// What the page rescues from a damaged save, and what it says of it.
import test_tabs { css, open_tab, wait }
import ./helpers {
  aside, choose_from_menu, damage_notice, days_left, dig, listed_villages, notices, open_menu,
  open_saved, order, store_save,
}

with test_tabs

const damaged_save = """
  \{"entries":[
    \{"village":2,"moves":[\{"dig":"oak"}]},
    \{"village":1,"moves":[\{"dig":"elm"},\{"dig":"elm"}]},
    \{"village":1,"moves":["publish"]}
  ]}
  """

test "an unreadable move costs only its own village, and the player is told until they move" {
  tab = open_saved(damaged_save, "/?village=1")
  expect days_left(tab) == "22 days left" and notices(tab) == [damage_notice]
  dig(tab, "Elm")
  tab.reload()
  expect days_left(tab) == "21 days left" and notices(tab).is_empty()

  tab.visit("/?village=2")
  open_menu(tab)
  expect days_left(tab) == "24 days left" and tab.count(css("a[role=menuitem]")) == 1
  expect tab.attribute(css("a[role=menuitem]"), "href") == "?village=1"
}

test "the player is told when none of the save can be read" {
  tab = open_saved(`{"entries":[`, "/")
  expect tab.address() == "/?village=1" and days_left(tab) == "24 days left"
  expect notices(tab) == [damage_notice]
  dig(tab, "Elm")
  tab.reload()
  expect days_left(tab) == "23 days left" and notices(tab).is_empty()
}

test "the notice of damage stays until it's dismissed, and comes back until a move is saved" {
  set_time_limit(120s)
  tab = open_saved(each(damaged_save, damaged_save[..120], "pots"), "/?village=1")
  tab.click("Dismiss")
  expect notices(tab).is_empty()
  tab.reload()
  tab.set_storage_full(true)
  dig(tab, "Elm")
  tab.set_storage_full(false)
  tab.reload()
  expect notices(tab) == [damage_notice]

  dig(tab, "Elm")
  wait(1m)
  expect notices(tab) == [damage_notice]
  tab.click("Dismiss")
  dig(tab, "Elm")
  expect notices(tab).is_empty()
}

test "the notice of damage doesn't follow the player to another village, or back" {
  tab = open_saved(damaged_save, "/?village=2")
  expect notices(tab) == [damage_notice]
  choose_from_menu(tab, css("a[role=menuitem]"))
  expect tab.address() == "/?village=1" and notices(tab).is_empty()
  tab.back()
  expect tab.address() == "/?village=2" and notices(tab).is_empty()
}

test "open tabs hear of damage, and both go on from what's left" {
  (first, second) = (open_tab("/?village=1"), open_tab("/?village=2"))
  store_save(first, damaged_save)
  dig(second, "Elm")
  dig(first, "Elm")
  expect (days_left(first), days_left(second)) == ("21 days left", "23 days left")
  expect notices(first) == [damage_notice] and notices(second) == [damage_notice]
}

test "a damaged save's text is put aside before a move writes over it" {
  (save, key) = each(
    (damaged_save, "journal.replaced"),
    (damaged_save[..120], "journal.replaced"),
    ("pots", "journal.unread"),
  )
  tab = open_saved(save, "/")
  dig(tab, "Elm", days: 2)
  expect tab.stored(:local, key) == save
}

test "one wrong letter at the start of a save costs no village, and the player is told" {
  records = `{"village":2,"moves":[{"dig":"elm"}]},{"village":1,"moves":[{"dig":"elm"},"flip"]}`
  tab = open_saved(`{"entrier":[` + records + "]}", "/?village=1")
  expect notices(tab) == [damage_notice]
    and days_left(tab) == "23 days left"
    and order(tab)[0] == "Lark"
  dig(tab, "Fox")
  tab.reload()
  expect notices(tab).is_empty() and days_left(tab) == "22 days left"
  tab.visit("/?village=2")
  expect days_left(tab) == "23 days left"
}

test "the player is told of that letter even if no record is whole" {
  tab = open_saved(`{"entrier":[{"village":2,"moves":[{"dig":"oak"}]}]}`, "/?village=2")
  expect notices(tab) == [damage_notice] and days_left(tab) == "24 days left"
}

test "a record in the save's own list counts ahead of one that has strayed from it" {
  strayed = `{"village":1,"moves":["publish"]},{"village":2,"moves":[{"dig":"elm"}]}`
  tab = open_saved(`{"lost":[` + strayed + `],"entries":[{"village":1,"moves":["flip"]}]}`, "/")
  expect tab.address() == "/?village=1" and notices(tab) == [damage_notice]
  expect tab.count(css("#result")) == 0
  expect days_left(tab) == "24 days left" and order(tab)[0] == "Lark"
  open_menu(tab)
  expect listed_villages(tab) == ["Ochrestead (2) 23 days left"]
}

test "an empty save isn't damaged, and nor is a missing one" {
  expect notices(open_tab("/")).is_empty()
  expect notices(open_saved(`{"entries":[]}`, "/")).is_empty()
}

test "a damaged save starts a fresh season" {
  tab = open_saved(`{"entries":[{"village":1,"moves":[{"place":["elm",12]}]}]}`, "/")
  dig(tab, "Elm")
  expect days_left(tab) == "23 days left" and order(tab)[4] == "Elm"
}

test "a disturbed village is rescued from a damaged save, with its pit aside" {
  record = `{"village":100001,"moves":[{"set_aside":"fox"},"bring_back",{"set_aside":"elm"}]}`
  tab = open_saved(`{"entries":[` + record + `,{"village":100000,"moves":["fl`, "/")
  expect tab.address() == "/?village=100001" and aside(tab) == ["Elm"] and order(tab)[10] == "Fox"
  expect notices(tab) == [damage_notice]
}
