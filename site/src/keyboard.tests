// What a sighted person can do and find out with only a keyboard.
import test_tabs { BrowserTab, css, open_tab, wait }
import ./helpers { dig, publish }
import ./rules/pit { Pit }
import ./rules/season { replay }
import ./rules/style { Style }
import ./rules/village { Village }

with test_tabs

test "the keys can show a pit's counts, which the mouse reads from its bars" {
  tab = open_tab("/")
  tab.hover(css("#row-dock .ware-dotted .bar"))
  wait(1s)
  expect tab.texts(css("[role=tooltip]")) == ["Dock, Dotted: 2 of 4"]

  tab.press_in("Move Dock", "tab")
  wait(1s)
  expect tab.texts(css("[role=tooltip]"))
    == ["Dock has given 4 of its 100 fragments: 2 Dotted, 1 Cord, 1 Wave."]
}

test "Tab reaches every pit's counts, and after publishing what it really held" {
  set_time_limit(180s)
  number = each(1, 99_999, 100_001)
  village = Village(number)
  notebook = replay(village, [:dig(:elm), :dig(:elm)]).notebook
  tab = open_tab("/?village={number}")
  dig(tab, "Elm", days: 2)
  while_digging = tips_on_the_way(tab, "Move Alder", "Flip")
  publish(tab)
  afterward = tips_on_the_way(tab, "Year", "Dig a new ordinary village")

  for pit in Pit.all {
    digging = while_digging.filter(tip => tip.starts_with(pit.title)).join("")
    revealed = afterward.filter(tip => tip.starts_with(pit.title)).join("")
    for style in Style.all {
      (found, held) = (notebook.count(pit, style), village.inventory(pit)[Int(style)])
      expect digging.contains(" {found} {style.title}") == (found > 0)
      expect revealed.contains(" {found} {style.title}") == (found > 0)
      expect revealed.contains(" {held}% {style.title}") == (held > 0)
    }
  }
}

// The tooltip of each place that Tab stops at.
fn tips_on_the_way(tab: BrowserTab, from: Str, to: Str) -> List<Text> {
  var tips = List<Text>()
  tab.focus(from)
  while not tab.is_focused(to) {
    tab.press("tab")
    if tab.attribute(css(":focus"), "data-tip") is some(tip) { tips.push(tip) }
  }

  tips
}

test "in a narrow window, Tab brings a pit's handle out from under the diary" {
  tab = open_tab("/")
  tab.resize(900, 600)
  tab.press_in("Dig Gorse", "tab")
  handle = tab.bounding_box("Move Heron")
  expect tab.is_focused("Move Heron")
  expect handle.y + handle.height <= tab.bounding_box(css(".diary")).y
}

test "the diary never covers the focus, or a pit that the keys are carrying" {
  set_time_limit(180s)
  (width, height) = each((320, 568), (900, 600))
  tab = open_tab("/")
  tab.resize(width, height)
  tab.focus("Move Alder")
  while not tab.is_focused("Publish and see the truth") {
    tab.press("tab")
    expect is_clear_of_diary(tab, css(":focus"))
  }

  tab.press_in("Move Alder", "space")
  for _ in 1..12 {
    tab.press("down")
    wait(500ms)
    expect is_clear_of_diary(tab, "Move Alder")
  }
}

fn is_clear_of_diary(tab: BrowserTab, target: Str) -> Bool {
  (box, diary) = (tab.bounding_box(target), tab.bounding_box(css(".diary")))
  box.y + box.height <= diary.y or box.y >= diary.y + diary.height
}
