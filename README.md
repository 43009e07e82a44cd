# Jars Go Out of Fashion

An invented village left twelve rubbish pits and no dates. Its seven styles of coiled jar each
caught on, peaked and faded, so pits that are close in time hold similar mixtures. Your job is to
put the pits in order. The founders brought the first style with them, and the last one outlives the
village, so the first needn't be seen to rise, nor the last to fall.

- **Dig.** You start with 4 of each pit's 100 fragments. You have 24 days, and each brings up 6 more.
- **Arrange.** Drag the rows, or use a row's handle with Space and the arrows, until each style's
  bars make one swell. Hatching marks the dents. The hint frames the two neighbors that are hardest
  to tell apart. If some pits share no style with the rest, their place is a coin toss. Point at a
  bar, or Tab to a row's number of finds, for its counts.
- **Test.** Swells look as smooth upside down. Once, for 4 days, you can learn which of two pits is
  older. Two pits are close when at most one row lies between them. While the chosen or tested pits
  are close, the page warns that they can't show which way up the order goes. If your order disagrees
  with the verdict, it offers a flip, and ahead of that a free swap of the two if they're close.
- **Publish,** with the oldest pit at the bottom. You score one for each of the 66 pairs that's in
  the right order, and then watch the village's pottery change through six centuries. The reveal
  marks the fewest pits that would have to be moved to put your order right. If several sets are
  equally small, it marks every pit that's in any of them.

The address names the village, so a link gives a friend the same pits. If it gives none, the page
opens the village that you worked on last, or else the first. It does the same for one that isn't a
whole number from 1 to 99999 or from 100001 to 199999, and then a notice says so, and which village
this is. The address is corrected at once, so a reload doesn't repeat that notice.

The browser keeps your moves at every unfinished village, and at the 50 published ones that you
worked on last, of both kinds together. The village menu lists them all, each with its number, since
names repeat. An older published village is forgotten, however often you look at it, and opens undug.

If a village's saved moves can't be read, only that village opens undug. A notice says that some work
couldn't be read, at each visit until a later move has been saved. If a save lists a village twice,
its first readable record counts. A notice stays until it's dismissed, or you go to another village.

    stet run --watch    # serves it at http://127.0.0.1:8080
    stet test           # needs Node 22.15 or later, and Chromium
    stet prove
    stet release        # writes the site to site/dist

It's written in Stet, whose pages are experimental. This one has only been tried in Chromium.

## Undo

"Undo", beside "Flip", takes back your last step, for free. Pressing it again takes back the one
before, as far as the start of the season, and then it's disabled. There's no redo. Ctrl+Z or Cmd+Z
does the same, except while a dialog or a menu is open, or a row is being moved.

- **A step is one thing that you did to the rows, the columns or the pit that's aside:** a drag, a
  move by the keys, a flip, a swap, "Line up styles", or setting a pit aside or bringing it back. If
  it changed nothing, it isn't a step.
- **Digging, the test and publishing aren't steps,** since you can't unsee what they showed. Undo
  goes past a dig or the test to the step before it, and your finds, days and verdict stay as they
  are. Nothing can be undone once you've published.
- **Each village has its own steps,** which are saved with its moves, and shared by every tab. An
  Undo counts as working on that village.
- **Seasons that were saved before there was an Undo have their steps too,** though a swap in one may
  take two presses.

## Disturbed villages

Villages 1 to 99999 are ordinary, and 100001 to 199999 are disturbed. The menu and the reveal offer a
new one of either kind. A disturbed village has the usual days, finds and test, but its dates are
uneven, and the page says from the start that one pit is mixed.

- **Eleven pits are clean,** and span at least 450 years. Each is 20 to 90 years from the next, and at
  least two of those gaps are 20.
- **The mixed pit** may be any of the twelve. It has a date that no other pit has, and the test goes by
  that. It holds 50 fragments from that decade, and 50 from one that's 200 to 300 years earlier. In
  each 50, a style's count is half its popularity then, rounded up or down. All 100 are drawn from
  together.
- **Set one pit aside,** for free, with the menu under the chart. Setting another aside brings back
  the first, and a pit that comes back takes the bottom row. The pit that's aside shows its bars
  apart, and can still be dug. The swells, dents, smoothness, hint, closeness, flip and "Line up
  styles" go by the other eleven alone.
- **It can't be sent for the test.** If you had chosen it, its field follows one end of the order
  until it's back. While a tested pit is aside, the verdict stays, but the page says nothing of
  agreement or closeness, even as you publish, and offers no swap or flip for it.
- **Publishing** with no pit aside warns of that, ahead of any other warning.
- **The score** is one for each right pair of clean pits that aren't aside, and 11 for having the
  mixed pit aside, so it's still out of 66. The marks go by those same pits. If at most 12 of the
  pairs are right, the headline is "History, upside down", and the lesson gives what a flip would have
  scored. Otherwise it's "The mixed pit slipped past" if that pit isn't aside, or else goes by the
  score.
- **The reveal** names the mixed pit and the one that you set aside. It shows both of the mixed pit's
  dates on the time line, and how much of each style came from each. Names that would overlap are
  moved apart, and a line joins each to its date.

## Limits

- **Two tabs that save at one instant may lose work,** even at different villages.
- **So may a tab that's left open on an older release.** It can't read the moves of a village where
  you've since used Undo or "Swap the two", and drops them when it next saves. One from before
  disturbed villages drops all of those as well, and the first release then drops every other village
  too.
- **One verdict can't settle whether to swap or to flip.** The advice goes only by the rows between
  the two pits. A swap won't right an order that's upside down, and a flip will still ruin a good one
  in which a tested pit has strayed far. "Your order agrees" is only about those two pits.
- **The hint places the pits along a single line.** With very small samples, two that share no style
  can land side by side, and be called a coin toss. That happens on the first screen of about one
  ordinary village in 220.
- **The page can't restore a damaged village.** The next move puts the old text aside, under
  `journal.replaced`, or `journal.unread` if none of it could be read.
- **The menu replays every village that it lists,** so with 3,000 it takes a second or two to open.

## The rules, and how they're checked

These must always hold:

- Every old link and readable save opens the same pits, finds, order and score as before.
- Nothing that you do at one village, and no damage to its moves, costs an unfinished season at
  another, within the first two limits above.
- The page's advice never depends on dates or fragments that you haven't been shown.
- Until you publish, nothing but your fragments and your verdict can tell you which pit is mixed.
- In both kinds of village, fragments are drawn without replacement from fixed whole-number
  inventories, and each style's popularity has a single peak.
- Nothing can be set aside in an ordinary village, even by an edited save.
- Undo leaves the rows, the columns and the pit that's aside exactly as they were before the step.
- Undo at one village changes nothing at another.
- Undo never gives back a day or the test, or takes away a fragment or the verdict.

| Rule | Proved | Only tested |
|-|-|-|
| Fragments are drawn without replacement from fixed whole-number inventories | A pit holds 100 fragments, and its inventory never changes. For each style, those found and those still buried add up to the inventory. The notebook has exactly those found. | Every buried fragment is equally likely to come up. |
| Each style's popularity has a single peak | In every decade, the styles share exactly 100 jars. None is ever scarcer in one decade than it is both earlier and later, or commoner than at its peak. A clean pit's inventory is the popularity of its decade. | Each style has a real peak at a time of its own, and is scarce long before and after it. |
| A disturbed village has uneven dates and one mixed pit | Just the villages from 100001 have a mixed pit. Their clean pits span at least 450 years, in gaps of 20 to 90, of which at least two are 20. The mixed pit has a date of its own, and one that's 200 to 300 years earlier, within the village's life. It holds 50 fragments from each, in which a style's count is half its popularity, rounded up or down. | Any pit is about as likely as another to be mixed. Each village has its own fashions. |
| Nothing else tells you which pit is mixed | Two disturbed villages start with the same chart. For as long as the same moves give the same fragments and verdict, they have the same order, columns, days, pit aside and steps to undo, whichever pits are mixed. | Publishing asks the same question whether or not the right pit is aside. |
| The hint uses only collected fragments, and points to the least certain neighbors | The same finds in the same order give the same hint, whatever has come from a pit that's aside. It names two neighboring rows, no other neighbors have a lower certainty, and it offers to dig the smaller of their samples. If any neighbors have given the same fragments in the same sequence, it reports a coin toss. | The measure of certainty. It matches a case worked by hand, its positions match an exact analysis of generated seasons, and pits that no style links are a coin toss. With ten fragments from each pit, its words match how often they mislead, though with four they're a little too sure. Following it late in a season beats digging evenly. |
| A move does what it names, and no more | A dig costs 1 day, and adds 6 fragments from its own pit. Arranging, setting aside and undoing are free, and nothing else changes the order, which always has each pit once, but for the one that's aside. A pit that's moved or set aside leaves the others in order, one that's brought back takes the bottom row, and a swap exchanges two pits and moves no other. Nothing is ever aside in an ordinary village. No more than 24 days are spent. A move that's allowed is always made, and any other changes nothing. | Each button makes the move that it names, for the pits that it names. The order in which "Line up styles" puts the columns, and that it and the swells leave out a pit that's aside. |
| Undo takes back the last step, and nothing else | Any other move is one step if it changes the rows, the columns or the pit that's aside, and otherwise none. An undo puts all three back as they were before the latest step that stands, and removes that step. It's allowed just when there's such a step in an unpublished season, and with no step left the chart is as it began. It never changes the days, the finds or the verdict, or takes back publishing. | That a drag, a move by the keys or a button makes just one move. When the button is disabled, and when the keys work. That steps outlast a reload, and are found in an old save. That the buttons fit a phone. |
| One costly test tells which of two pits is older | It costs 4 days. Its verdict is about the two pits that were sent, is true, and never changes. A pit that's aside can't be sent. | Whether your order agrees with it, and when the warning and the swap show, with or without a pit aside. Swapping two pits that are the wrong way round raises the score. |
| 100% smooth means no dent | A bar is its style's part of the pit's sample, rounded down to a thousandth. A column's outline is the tightest single swell that covers its bars, and is wider than a bar just when there's a longer one both above and below. Smoothness is from 0 to 100, and is 100 just when no column has a dent in those rounded bars. | Its value when it's below 100. |
| The score counts the clean pairs that are in the right order, and 11 for the mixed pit | It does, for every order and any pit aside. It's 66 just for the true order of all the clean pits, and at most 55 if a mixed pit isn't aside. The score that's given for a flip is that of the flipped order. An order is upside down just when at most 12 pairs are right, and otherwise the mixed pit has slipped past just when it isn't aside. | The other headlines, and the lessons. The pits that are marked, against a search of all 4,096 sets. |
| The reveal is fair | A season gives out its village just when its moves include publishing, and nothing changes after that. The page only publishes after you've said yes. A decade's favorite is its commonest style. Of the others that are in use, however rare, the commonest that's past its peak is going out, and the commonest that's short of it is coming in. The names on the time line are placed at least 30 years apart, and within it. | The twenty jars that stand for the hundred. That each name has the right date, and that 30 years leaves room to read both, at 360, 700 and 1280 pixels. |
| A save or a link opens the same season | A move, even an undo, is added to the end of its own village's moves, and rewrites no other's. Every unfinished village keeps its moves. So do the 50 published ones that were worked on last, and the rest are forgotten. A save that's been read lists no village twice, and no move makes it do so. Replaying makes every move in turn, by the rules above. | A number gives the village and the fragments that it gave in the first release, for 103 of the 99,999 ordinary numbers, and 102 disturbed ones are pinned in the same way. A save from the first release still opens. Which records are read from a save, and that damage to one village's moves costs no other, even if the save is no longer JSON. The notices, reloads, two tabs and full storage. |

The compiler also checks that only `game.play` records a move, that only two private functions
invent a village, and that only a replay plays a move. So a view can't look at the dates by making a
village of its own, or by digging or publishing a copy of the season. The warning and the remedies
are worked out from just the notebook, the chosen pits and the verdict.

Inventing a village and replaying any list of moves are proved never to panic. The other proofs are
about calls that return, so they don't rule out a panic in the hint, the smoothness, the score, the
marks, the journal or a view.

The proofs stop at the values that the rules give. That the page hands them the right village, moves
and order, and draws their answers, is only tested. Page tests read back the bars, swells, days, hint,
score and reveal, and cover dragging, touch and the keys. A save's shape and a link's number are
checked when they're read.

## The code

- `site/src/rules/` has the rules, with no vars or views. Start at `season.stet`. `history.stet` keeps
  the single peaks, `disturbance.stet` invents the uneven dates and the mixed pit, `deposit.stet` draws
  the fragments, and `gradient.stet` and `hint.stet` work out the hint.
- `site/src/game.stet` and `playback.stet` have the state. Only moves are saved, and they're replayed
  through the rules, so a change to how villages are invented changes saved seasons too.
  `rules/links.tests` is there to catch that. An undo is saved as a move too, and the replay works out
  the steps.
- `site/src/views/` has the views, each with its style sheet.

The page uses Stet's look, `extra/sortable`, icons, and the dialog, menus, shortcuts, toasts and
tooltips widgets. It leaves `extra/data_table`, because the chart is a drawing whose rows are ordered
by hand, and the combobox, because a plain select is enough for twelve pits. The notices use the
look's `alert`, because a toast that stayed would cover the diary on a phone. A pit is set aside from
a menu, and not dragged to a second `sortable` list, because it can't be dropped back into just any
row.
