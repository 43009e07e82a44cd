// Setting a pit aside. These play village 100001, Sedgeholt, whose mixed pit is Heron.
import test_tabs { BrowserTab, css, open_tab, role }
import ./helpers {
  aside, days_left, declined_warning, dig, open_saved, order, place, set_aside, style_of,
}
import ./rules/style { Style }
import ./rules/village { Village }

with test_tabs

fn open_disturbed() -> BrowserTab { open_tab("/?village=100001") }

test "a disturbed village says that one pit is mixed, and its guide explains" {
  tab = open_disturbed()
  expect tab.has_text(css(".masthead p"), "one pit is mixed")
  tab.click("How to play")
  expect tab.has_text(css("dialog"), "half of one pit's fragments are 200 to 300 years older")
}

test "an ordinary village has no mixed pit, and none can be set aside, even by an edited save" {
  tab = open_saved(`{"entries":[{"village":1,"moves":[{"set_aside":"elm"}]}]}`, "/?village=1")
  expect order(tab).size == 12 and order(tab)[4] == "Elm"
  expect not tab.screen().contains("aside") and not tab.screen().contains("mixed")
  expect not declined_warning(tab).contains("aside")
}

test "setting another pit aside brings back the first, to the bottom row" {
  tab = open_disturbed()
  set_aside(tab, "Crow")
  set_aside(tab, "Alder")
  rest: List<Text> = [
    "Badger", "Dock", "Elm", "Fox", "Gorse", "Heron", "Ivy", "Jay", "Kite", "Lark", "Crow",
  ]
  expect order(tab) == rest
  tab.reload()
  expect order(tab) == rest and aside(tab) == ["Alder"]

  tab.click("Flip")
  tab.click("Bring Alder back")
  expect order(tab) == rest.reversed() + ["Alder"]
  expect aside(tab).is_empty() and days_left(tab) == "24 days left"
}

test "the keys set a pit aside, arrange the rest and bring it back, without losing the focus" {
  tab = open_disturbed()
  tab.press_in("Set a pit aside", "enter")
  tab.press("down")
  tab.press("enter")
  expect aside(tab) == ["Badger"] and tab.is_focused("Set a pit aside")

  place(tab, "Alder", 10)
  tab.press_in("Bring Badger back", "enter")
  expect order(tab)[9..] == ["Lark", "Alder", "Badger"] and tab.is_focused("Set a pit aside")
}

test "a double click in the menu doesn't dig the pit that's under it" {
  tab = open_disturbed()
  tab.resize(1280, 800)
  tab.click("Set a pit aside")
  tab.double_click(role(:menuitem, "Crow"))
  expect aside(tab) == ["Crow"] and days_left(tab) == "24 days left"
}

// All that the chart works out from the pits in the order.
fn analysis(tab: BrowserTab) -> List<Text> {
  tab.texts(css(".smoothness output, #hint"))
    + ["{tab.count(css(".pit-row .dent"))}", style_of(tab, ".doubt")]
    + Style.all.map(style => style_of(tab, ".backdrop .ware-{style.name}"))
    + Style.all.filter_map(style => tab.attribute(css(".ware-{style.name} .swell path"), "d"))
}

test "digging the pit that's aside changes its own bars, and nothing else in the chart" {
  tab = open_disturbed()
  set_aside(tab, "Elm")
  tab.click("Line up styles")
  before = analysis(tab)
  dig(tab, "Elm", days: 3)
  expect tab.texts(css(".aside .sample-size")) == ["22"] and days_left(tab) == "21 days left"
  expect tab.count(css(".aside .bar")) > 0 and tab.count(css(".aside .dent")) == 0
  expect analysis(tab) == before
  tab.click("Line up styles")
  expect analysis(tab) == before
}

test "the swells and the hint's frame fit eleven rows, and the pit that's aside keeps its columns" {
  tab = open_disturbed()
  set_aside(tab, "Alder")
  tab.click("Flip")
  upper = tab.texts(css("#hint strong"))[0].cut(' ').0.lower_ascii()
  expect tab.bounding_box(css(".doubt")).y.is_near(tab.bounding_box(css("#row-{upper}")).y, 1.0)
  expect tab.attribute(css(".ware-cord .swell"), "viewBox") == "-500 0 1000 1100"

  (apart, ordered) =
    (tab.bounding_box(css(".aside .plot")), tab.bounding_box(css("#row-elm .plot")))
  expect apart.x.is_near(ordered.x, 0.5) and apart.width.is_near(ordered.width, 0.5)
}

test "the mixed pit, dug out, has the average of its two dates" {
  set_time_limit(120s)
  past = Village(100_001).history
  tab = open_disturbed()
  dig(tab, "Heron", days: 16)
  expect tab.texts(css("#row-heron .sample-size")) == ["100"]
  for style in Style.all {
    bar = css("#row-heron .ware-{style.name} .bar")
    count = if tab.count(bar) == 0 { some(0) } else { tab.name_of(bar).cut(' ').0.to_int() }
    both = past.popularity(style, 29) + past.popularity(style, 2)
    expect count is some(found) and (2 * found - both).abs() <= 2
  }
}

test "publishing with no pit aside warns of that, as well as of any loose end" {
  tab = open_disturbed()
  expect declined_warning(tab).contains("no pit is aside. You haven't used your dating test")
  tab.click("Test: 4 days")
  tab.click("Flip")
  expect declined_warning(tab).contains("no pit is aside. Your test found that Lark is older")

  // The question is the same whether or not the right pit is aside.
  set_aside(tab, "Elm")
  warning = declined_warning(tab)
  set_aside(tab, "Heron")
  expect declined_warning(tab) == warning and not warning.contains("aside")
}

test "a pit that another tab sets aside can't be dropped back into the order" {
  (first, second) = (open_disturbed(), open_disturbed())
  first.press_in("Move Elm", "space")
  first.press("down")
  set_aside(second, "Elm")
  first.press("space")
  for tab in [first, second] { expect aside(tab) == ["Elm"] and order(tab).size == 11 }
}

test "random use never breaks a disturbed village" {
  set_time_limit(180s)
  tab = open_disturbed()
  set_aside(tab, "Elm")
  tab.run_random_steps(80)
}
