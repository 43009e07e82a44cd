// What becomes of the moves that a tab makes while the browser's storage is full.
import json
import random
import test_tabs { BrowserTab, css, open_blank_tab, open_tab }
import ./helpers {
  choose_from_menu, damage_notice, days_left, dig, listed_villages, notices, open_menu, order,
  publish, store_save, stored_save,
}
import ./rules/journal { Entry, Journal }
import ./rules/pit { Pit }
import ./rules/season { Move, replay }
import ./rules/village { Village, VillageNumber, village_label }

with test_tabs

fn warns_of_failed_save(tab: BrowserTab) -> Bool {
  tab.has_text(css("body"), "Your changes couldn't be saved on this device")
}

test "the game goes on when nothing can be saved" {
  tab = open_tab("/")
  tab.set_storage_full(true)
  dig(tab, "Elm", days: 2)
  expect days_left(tab) == "22 days left"
}

test "a season is saved once there's room, though another tab saved first" {
  set_time_limit(120s)
  is_dismissed = each(false, true)
  first = open_tab("/?village=1")
  dig(first, "Alder")
  first.set_storage_full(true)
  dig(first, "Elm")
  expect warns_of_failed_save(first)
  if is_dismissed { first.click("Dismiss") }
  first.set_storage_full(false)
  second = open_tab("/?village=2")
  dig(second, "Fox")
  dig(first, "Elm", days: 5)
  publish(first)

  first.reload()
  expect first.texts(css(".score strong")) == ["37"]
  for (sample, finds) in [("[data-pit=alder].sample", 10), ("[data-pit=elm].sample", 40)] {
    expect first.count(css("{sample}[data-tip$=' of {finds}.']")) > 0
  }

  second.reload()
  expect days_left(second) == "23 days left"
  expect second.texts(css("#row-fox .sample-size")) == ["10"]
}

test "one move saves all that couldn't be saved before, and ends the warning" {
  first = open_tab("/?village=1")
  dig(first, "Alder")
  first.set_storage_full(true)
  dig(first, "Elm")
  first.click("Flip")
  first.set_storage_full(false)
  dig(open_tab("/?village=2"), "Fox")
  expect warns_of_failed_save(first)
  dig(first, "Jay")
  expect not warns_of_failed_save(first)

  first.reload()
  expect days_left(first) == "21 days left" and order(first)[0] == "Lark"
  first.click("Undo")
  expect order(first)[0] == "Alder"
  expect days_left(open_tab("/?village=2")) == "23 days left"
}

test "an Undo saves the moves that wait at every village, in the order that they were worked on" {
  first = open_tab("/?village=2")
  dig(first, "Fox")
  first.visit("/?village=3")
  dig(first, "Alder")
  first.set_storage_full(true)
  dig(first, "Elm")
  choose_from_menu(first, "Ochrestead (2) 23 days left")
  first.click("Flip")
  first.set_storage_full(false)
  dig(open_tab("/?village=4"), "Jay")
  expect warns_of_failed_save(first)
  first.click("Undo")
  expect not warns_of_failed_save(first)

  first.reload()
  expect first.address() == "/?village=2"
  expect days_left(first) == "23 days left" and order(first)[0] == "Alder"
  open_menu(first)
  expect listed_villages(first) == ["Reedwick (3) 22 days left", "Rushgarth (4) 23 days left"]
}

// What one tab should have. Its lists of moves are those of villages 1, 2 and 3.
data ModelTab {
  village: VillageNumber = 1,
  unsaved: [List<Move>; 3] = [List<Move>(); 3],
  has_failed_to_save: Bool = false,
  notices: List<Text> = [],
}

data Model { saved: [List<Move>; 3], tabs: [ModelTab; 2], is_full: Bool = false }

fn Model.play(edit self, who: Int, move: Move) {
  @tabs[who].unsaved[@tabs[who].village - 1].push(move)
  @tabs[who].has_failed_to_save = @is_full
  if @is_full { return }
  for at in 0..3 {
    moves = replace(edit @tabs[who].unsaved[at], [])
    @saved[at] += moves
    edit other = @tabs[1 - who]
    if moves.is_empty() or other.unsaved[at].is_empty() { continue }
    other.unsaved[at] = []
    if not other.notices.has(dropped(at + 1)) { other.notices.push(dropped(at + 1)) }
  }
}

fn dropped(village: VillageNumber) -> Text {
  "Another tab saved at {village_label(village)}, so the moves that this tab couldn't save there were dropped."
}

fn saved_moves(tab: BrowserTab) -> List<List<Move>> {
  journal = json.decode<Journal>(stored_save(tab) else "")
  List.filled_by(3, at => journal.moves_at(at + 1))
}

test "however two tabs take turns and storage fills, a move is saved, warned of or said to be dropped" {
  set_time_limit(300s)
  var dice = random.new(each(1, 2, 3))
  entries = List.filled_by(3, at => Entry { village: at + 1, moves: [:flip] })
  store_save(open_blank_tab(), json.encode(Journal { entries }))
  tabs = [open_tab("/?village=1"), open_tab("/?village=1")]
  var model = Model { saved: [List.filled(1, Move.flip); 3], tabs: [ModelTab {}; 2] }
  for _ in 0..40 {
    who = dice.below(2)
    match dice.below(8) {
      0 | 1 => {
        model.is_full = not model.is_full
        tabs[who].set_storage_full(model.is_full)
      }
      2 | 3 => {
        village = VillageNumber((model.tabs[who].village + dice.below(2)) % 3 + 1)
        choose_from_menu(tabs[who], css("a[href='?village={village}']"))
        model.tabs[who].village = village
        model.tabs[who].notices = []
      }
      4 => {
        tabs[who].click("Flip")
        model.play(who, :flip)
      }
      else => {
        pit = Pit.all[dice.below(12)]
        dig(tabs[who], pit.title)
        model.play(who, :dig(pit))
      }
    }

    expect saved_moves(tabs[who]) == model.saved
    for at, tab in tabs {
      ModelTab { village, unsaved, .. } = copy model.tabs[at]
      season = replay(Village(village), model.saved[village - 1] + unsaved[village - 1])
      expect days_left(tab) == "{season.days_left()} days left"
      expect order(tab) == season.notebook.arrangement.order.map(pit => pit.title.text())
      expect warns_of_failed_save(tab) == model.tabs[at].has_failed_to_save
        and notices(tab) == model.tabs[at].notices
    }
  }
}

test "where another tab has saved, its season stands, and the tab whose moves are dropped says so" {
  (first, second) = (open_tab("/?village=1"), open_tab("/?village=1"))
  first.set_storage_full(true)
  dig(first, "Elm")
  publish(first)
  first.set_storage_full(false)
  dig(second, "Fox")
  expect days_left(first) == "23 days left" and notices(first) == [dropped(1)]

  dig(first, "Jay")
  expect not warns_of_failed_save(first) and saved_moves(first)[0] == [:dig(:fox), :dig(:jay)]
  first.click("Dismiss")
  expect notices(first).is_empty() and notices(second).is_empty()
}

test "a tab that missed another's save finds out at its next move" {
  tab = open_tab("/?village=1")
  tab.set_storage_full(true)
  dig(tab, "Elm")
  tab.set_storage_full(false)
  save = `{"entries":[{"village":1,"moves":[{"dig":"elm"}]},{"village":2,"moves":["flip"]}]}`
  store_save(tab, save, is_heard: false)
  dig(tab, "Jay")
  expect saved_moves(tab)[..2] == [[:dig(:elm), :dig(:jay)], [:flip]]
  expect notices(tab) == [dropped(1)]
}

test "clearing the save to make room doesn't cost the season that couldn't be saved" {
  tab = open_tab("/?village=1")
  dig(tab, "Alder")
  tab.set_storage_full(true)
  dig(tab, "Elm")
  tab.set_storage_full(false)
  store_save(tab, none)
  dig(tab, "Jay")
  expect saved_moves(tab)[0] == [:dig(:alder), :dig(:elm), :dig(:jay)]
  expect notices(tab).is_empty()
}

test "a save that's damaged while moves wait is rescued and put aside like any other" {
  (save, key, rescued) = each(
    (`{"entries":[{"village":2,"moves":["flip"]},`, "journal.replaced", 1),
    ("pots", "journal.unread", 0),
  )
  tab = open_tab("/?village=1")
  tab.set_storage_full(true)
  dig(tab, "Elm")
  tab.set_storage_full(false)
  store_save(tab, save)
  dig(tab, "Jay")
  expect saved_moves(tab)[..2] == [[:dig(:elm), :dig(:jay)], List.filled(rescued, Move.flip)]
  expect notices(tab) == [damage_notice]
  expect tab.stored(:local, key) == save
}
