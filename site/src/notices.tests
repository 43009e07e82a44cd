// What the page does, and says, when it can't read what it was given.
import test_tabs { BrowserTab, css, open_blank_tab }
import ./playing { days_left, dig }

with test_tabs

const unread = "Some of your saved work couldn't be read."

fn open_saved(save: Str, address: Str) -> BrowserTab {
  tab = open_blank_tab()
  tab.store(:local, "journal", save)
  tab.visit(address)
  tab
}

fn notices(tab: BrowserTab) -> List<Text> { tab.texts(css(".notices p")) }

const damaged_save = """
  \{"entries":[
    \{"village":2,"moves":[\{"dig":"oak"}]},
    \{"village":1,"moves":[\{"dig":"elm"},\{"dig":"elm"}]},
    \{"village":1,"moves":["publish"]}
  ]}
  """

test "an unreadable move costs only its own village, and the player is told until they move" {
  tab = open_saved(damaged_save, "/?village=1")
  expect days_left(tab) == "22 days left" and notices(tab) == [unread]
  dig(tab, "Elm")
  tab.reload()
  expect days_left(tab) == "21 days left" and notices(tab).is_empty()

  tab.visit("/?village=2")
  tab.click(css(".masthead [aria-haspopup]"))
  expect days_left(tab) == "24 days left" and tab.count(css("a[role=menuitem]")) == 1
  expect tab.attribute(css("a[role=menuitem]"), "href") == "?village=1"
}

test "the player is told when none of the save can be read" {
  tab = open_saved(`{"entries":[`, "/")
  expect tab.address() == "/?village=1" and days_left(tab) == "24 days left"
  expect notices(tab) == [unread]
  dig(tab, "Elm")
  tab.reload()
  expect days_left(tab) == "23 days left" and notices(tab).is_empty()
}
