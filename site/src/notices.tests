// What the page does, and says, when it can't read what it was given.
import test_tabs { css, open_tab, wait }
import ./helpers {
  choose_from_menu, damage_notice, days_left, dig, listed_villages, notices, open_menu, open_saved,
  order, store_save,
}
import ./rules/village { village_name }

with test_tabs

const damaged_save = """
  \{"entries":[
    \{"village":2,"moves":[\{"dig":"oak"}]},
    \{"village":1,"moves":[\{"dig":"elm"},\{"dig":"elm"}]},
    \{"village":1,"moves":["publish"]}
  ]}
  """

test "an unreadable move costs only its own village, and the player is told until they move" {
  tab = open_saved(damaged_save, "/?village=1")
  expect days_left(tab) == "22 days left" and notices(tab) == [damage_notice]
  dig(tab, "Elm")
  tab.reload()
  expect days_left(tab) == "21 days left" and notices(tab).is_empty()

  tab.visit("/?village=2")
  open_menu(tab)
  expect days_left(tab) == "24 days left" and tab.count(css("a[role=menuitem]")) == 1
  expect tab.attribute(css("a[role=menuitem]"), "href") == "?village=1"
}

test "the player is told when none of the save can be read" {
  tab = open_saved(`{"entries":[`, "/")
  expect tab.address() == "/?village=1" and days_left(tab) == "24 days left"
  expect notices(tab) == [damage_notice]
  dig(tab, "Elm")
  tab.reload()
  expect days_left(tab) == "23 days left" and notices(tab).is_empty()
}

test "the notice of damage stays until it's dismissed, and comes back until a move is saved" {
  set_time_limit(120s)
  tab = open_saved(each(damaged_save, damaged_save[..120], "pots"), "/?village=1")
  tab.click("Dismiss")
  expect notices(tab).is_empty()
  tab.reload()
  tab.set_storage_full(true)
  dig(tab, "Elm")
  tab.set_storage_full(false)
  tab.reload()
  expect notices(tab) == [damage_notice]

  dig(tab, "Elm")
  wait(1m)
  expect notices(tab) == [damage_notice]
  tab.click("Dismiss")
  dig(tab, "Elm")
  expect notices(tab).is_empty()
}

test "the notice of damage doesn't follow the player to another village, or back" {
  tab = open_saved(damaged_save, "/?village=2")
  expect notices(tab) == [damage_notice]
  choose_from_menu(tab, css("a[role=menuitem]"))
  expect tab.address() == "/?village=1" and notices(tab).is_empty()
  tab.back()
  expect tab.address() == "/?village=2" and notices(tab).is_empty()
}

test "open tabs hear of damage, and both go on from what's left" {
  (first, second) = (open_tab("/?village=1"), open_tab("/?village=2"))
  store_save(first, damaged_save)
  dig(second, "Elm")
  dig(first, "Elm")
  expect (days_left(first), days_left(second)) == ("21 days left", "23 days left")
  expect notices(first) == [damage_notice] and notices(second) == [damage_notice]
}

test "a damaged save's text is put aside before a move writes over it" {
  (save, key) = each(
    (damaged_save, "journal.replaced"),
    (damaged_save[..120], "journal.replaced"),
    ("pots", "journal.unread"),
  )
  tab = open_saved(save, "/")
  dig(tab, "Elm", days: 2)
  expect tab.stored(:local, key) == save
}

const not_a_village = "That link names no village, so this is Ochrestead (2)."

test "a mistyped link says so, and names the village that was opened" {
  tab = open_tab("/?village=2")
  dig(tab, "Elm")
  for typed in ["5.", "0", "100000", ""] {
    tab.visit("/?village={typed}")
    wait(1m)
    expect tab.address() == "/?village=2" and days_left(tab) == "23 days left"
    expect notices(tab) == [not_a_village]
  }

  for address in ["/?village=5", "/"] {
    tab.visit(address)
    expect notices(tab).is_empty()
  }
}

test "a link opens the village that it spells, or else says that it doesn't" {
  set_time_limit(300s)
  tab = open_saved(`{"entries":[{"village":2,"moves":["flip"]}]}`, "/?from=friend")
  expect notices(tab).is_empty()
  for digits in ["0", "1", "2", "99999", "100000", "18446744073709551621"] {
    for (before, after) in [("", ""), ("00", ""), ("-", ""), ("%20", ""), ("", ".5"), ("", ")")] {
      tab.visit("/?from=friend&village={before}{digits}{after}")
      if digits is "1" | "2" | "99999" and before is "" | "00" and after == "" {
        expect tab.has_text(css(".masthead p"), village_name(digits.to_int() else panic("digits")))
        expect notices(tab).is_empty()
      } else {
        expect tab.address() == "/?village=2" and notices(tab) == [not_a_village]
      }
    }
  }
}

test "links name disturbed villages from 100001 to 199999" {
  for number in [100_001, 199_999] {
    tab = open_tab("/?village={number}")
    expect tab.address() == "/?village={number}" and notices(tab).is_empty()
  }

  for number in [100_000, 200_000] {
    expect notices(open_tab("/?village={number}"))
      == ["That link names no village, so this is Marlmere (1)."]
  }
}

test "a link that's cut short, or can't be decoded, names no village either" {
  for query in ["village", "village=5%", "village=%FF"] {
    expect notices(open_tab("/?{query}"))
      == ["That link names no village, so this is Marlmere (1)."]
  }
}

test "both notices can show, and each stays until it's dismissed or its village is left" {
  tab = open_saved(`{"entries":[{"village":2,"moves":["flip"]},7]}`, "/?village=5.")
  dig(tab, "Elm")
  dig(open_tab("/?village=3"), "Elm")
  expect notices(tab) == [not_a_village, damage_notice]
  tab.click(css("#notice-bad_link + button"))
  expect notices(tab) == [damage_notice]

  dig(tab, "Elm")
  tab.visit("/?village=5.")
  expect notices(tab) == [not_a_village]
  choose_from_menu(tab, "New ordinary village")
  expect notices(tab).is_empty()
  tab.back()
  expect tab.address() == "/?village=2" and notices(tab).is_empty()
}

test "one wrong letter at the start of a save costs no village, and the player is told" {
  records = `{"village":2,"moves":[{"dig":"elm"}]},{"village":1,"moves":[{"dig":"elm"},"flip"]}`
  tab = open_saved(`{"entrier":[` + records + "]}", "/?village=1")
  expect notices(tab) == [damage_notice]
    and days_left(tab) == "23 days left"
    and order(tab)[0] == "Lark"
  dig(tab, "Fox")
  tab.reload()
  expect notices(tab).is_empty() and days_left(tab) == "22 days left"
  tab.visit("/?village=2")
  expect days_left(tab) == "23 days left"
}

test "the player is told of that letter even if no record is whole" {
  tab = open_saved(`{"entrier":[{"village":2,"moves":[{"dig":"oak"}]}]}`, "/?village=2")
  expect notices(tab) == [damage_notice] and days_left(tab) == "24 days left"
}

test "a record in the save's own list counts ahead of one that has strayed from it" {
  strayed = `{"village":1,"moves":["publish"]},{"village":2,"moves":[{"dig":"elm"}]}`
  tab = open_saved(`{"lost":[` + strayed + `],"entries":[{"village":1,"moves":["flip"]}]}`, "/")
  expect tab.address() == "/?village=1" and notices(tab) == [damage_notice]
  expect tab.count(css("#result")) == 0
  expect days_left(tab) == "24 days left" and order(tab)[0] == "Lark"
  open_menu(tab)
  expect listed_villages(tab) == ["Ochrestead (2) 23 days left"]
}

test "an empty save isn't damaged, and nor is a missing one" {
  expect notices(open_tab("/")).is_empty()
  expect notices(open_saved(`{"entries":[]}`, "/")).is_empty()
}
