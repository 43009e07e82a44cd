// Which village an address opens, and what the page says if it names none.
import test_tabs { css, open_tab, wait }
import ./helpers { choose_from_menu, damage_notice, days_left, dig, notices, open_saved }
import ./rules/village { village_name }

with test_tabs

const not_a_village = "That link names no village, so this is Ochrestead (2)."

test "a link with a bad number opens the first village" {
  for number in ["0", "100000", "pots", ""] {
    expect open_tab("/?village={number}").address() == "/?village=1"
  }
}

test "a mistyped link says so, and names the village that was opened" {
  tab = open_tab("/?village=2")
  dig(tab, "Elm")
  for typed in ["5.", "0", "100000", ""] {
    tab.visit("/?village={typed}")
    wait(1m)
    expect tab.address() == "/?village=2" and days_left(tab) == "23 days left"
    expect notices(tab) == [not_a_village]
  }

  for address in ["/?village=5", "/"] {
    tab.visit(address)
    expect notices(tab).is_empty()
  }
}

test "a link opens the village that it spells, or else says that it doesn't" {
  set_time_limit(300s)
  tab = open_saved(`{"entries":[{"village":2,"moves":["flip"]}]}`, "/?from=friend")
  expect notices(tab).is_empty()
  for digits in ["0", "1", "2", "99999", "100000", "18446744073709551621"] {
    for (before, after) in [("", ""), ("00", ""), ("-", ""), ("%20", ""), ("", ".5"), ("", ")")] {
      tab.visit("/?from=friend&village={before}{digits}{after}")
      if digits is "1" | "2" | "99999" and before is "" | "00" and after == "" {
        expect tab.has_text(css(".masthead p"), village_name(digits.to_int() else panic("digits")))
        expect notices(tab).is_empty()
      } else {
        expect tab.address() == "/?village=2" and notices(tab) == [not_a_village]
      }
    }
  }
}

test "links name disturbed villages from 100001 to 199999" {
  for number in [100_001, 199_999] {
    tab = open_tab("/?village={number}")
    expect tab.address() == "/?village={number}" and notices(tab).is_empty()
  }

  for number in [100_000, 200_000] {
    expect notices(open_tab("/?village={number}"))
      == ["That link names no village, so this is Marlmere (1)."]
  }
}

test "a link that's cut short, or can't be decoded, names no village either" {
  for query in ["village", "village=5%", "village=%FF"] {
    expect notices(open_tab("/?{query}"))
      == ["That link names no village, so this is Marlmere (1)."]
  }
}

test "both notices can show, and each stays until it's dismissed or its village is left" {
  tab = open_saved(`{"entries":[{"village":2,"moves":["flip"]},7]}`, "/?village=5.")
  dig(tab, "Elm")
  dig(open_tab("/?village=3"), "Elm")
  expect notices(tab) == [not_a_village, damage_notice]
  tab.click(css("#notice-bad_link + button"))
  expect notices(tab) == [damage_notice]

  dig(tab, "Elm")
  tab.visit("/?village=5.")
  expect notices(tab) == [not_a_village]
  choose_from_menu(tab, "New ordinary village")
  expect notices(tab).is_empty()
  tab.back()
  expect tab.address() == "/?village=2" and notices(tab).is_empty()
}

test "a tab stays at its village while another digs elsewhere" {
  (first, second) = (open_tab("/"), open_tab("/?village=2"))
  dig(second, "Elm")
  expect first.address() == "/?village=1" and days_left(first) == "24 days left"
  expect open_tab("/").address() == "/?village=2"
}
