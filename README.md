# Jars Go Out of Fashion

An invented village left twelve rubbish pits and no dates. Its seven styles of coiled jar each
caught on, peaked and faded, so pits that are close in time hold similar mixtures. Your job is to
put the pits in order.

- **Dig.** You start with 4 of each pit's 100 fragments. You have 24 days, and each brings up 6 more.
- **Arrange.** Drag the rows, or use a row's handle with Space and the arrows, until each style's
  bars make one swell. Hatching marks the dents. The hint frames the two neighbors that are hardest
  to tell apart.
- **Test.** Swells look as smooth upside down. Once, for 4 days, you can learn which of two pits is
  older.
- **Publish,** with the oldest pit at the bottom. You score one for each of the 66 pairs that's in
  the right order, and then watch the village's pottery change through six centuries.

The address names the village, so a link gives a friend the same pits. The browser keeps your moves
at the 50 villages that you worked on last. A published village stays published until you've made a
move at 50 others, however often you look at it. Then it's forgotten, and opens undug.

    stet run --watch    # serves it at http://127.0.0.1:8080
    stet test           # needs Node 22.15 or later, and Chromium
    stet prove
    stet release        # writes the site to site/dist

It's written in Stet, whose pages are experimental. This one has only been tried in Chromium.

## The rules, and how they're checked

| Rule | Proved | Only tested |
|-|-|-|
| Fragments are drawn without replacement from fixed whole-number inventories | A pit holds 100 fragments, and its inventory never changes. For each style, those found and those still buried add up to the inventory. The notebook has exactly those found. | Every buried fragment is equally likely to come up. |
| Each style's popularity has a single peak | In every decade, the styles share exactly 100 jars. None is ever scarcer in one decade than it is both earlier and later. A pit's inventory is the popularity of its decade. | Each style really does rise and fall, at a time of its own. |
| The hint uses only collected fragments, and points to the least certain neighbors | The same finds in the same order give the same hint. It names two neighboring rows, and no other neighbors have a lower certainty. | The measure of certainty: it falls for small or similar samples, its words match how often the fragments mislead, and following it late in a season beats digging evenly. |
| One costly test tells which of two pits is older | A verdict is true, and never changes. The test costs 4 days, a dig costs 1, and no more than 24 are spent. | Each button makes the move that it names, for the pits that it names. |
| The reveal is fair | A season only gives out its village once it's published, and nothing changes after that. No two pits are the same age. The count of wrong pairs is 0 just when the order is right. | The count for other orders. |

It's also proved that the order always has each pit once, and that the outline behind a column covers
its bars, has one peak, and leaves no dent if the bars have one peak themselves.

The proofs are about calls that return, so they don't rule out a panic. Nothing that's drawn is
proved. Page tests read back the bars, swells, days, hint, score and reveal, and cover dragging,
touch, reloads, two tabs and damaged saves.

The shares have to add up to 100, so the first style is at its height about when the village is
founded, and the last about when it's abandoned.

## The code

- `site/src/rules/` has the rules, with no vars or views. Start at `season.stet`. `history.stet` keeps
  the single peaks, `deposit.stet` draws the fragments, and `gradient.stet` and `hint.stet` work out
  the hint.
- `site/src/game.stet` and `playback.stet` have the state. Only moves are saved, and they're replayed
  through the rules, so a change to how villages are invented changes saved seasons too.
- `site/src/views/` has the views, each with its style sheet.

The page uses Stet's look, `extra/sortable`, icons, and the dialog, menus, toasts and tooltips
widgets. It leaves `extra/data_table`, because the chart is a drawing whose rows are ordered by hand,
and the combobox, because a plain select is enough for twelve pits.
