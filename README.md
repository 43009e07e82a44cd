# Jars Go Out of Fashion

An invented village left twelve rubbish pits and no dates. Its seven styles of coiled jar each
caught on, peaked and faded, so pits that are close in time hold similar mixtures. Your job is to
put the pits in order. The founders brought the first style with them, and the last one outlives the
village, so the first needn't be seen to rise, nor the last to fall.

- **Dig.** You start with 4 of each pit's 100 fragments. You have 24 days, and each brings up 6 more.
- **Arrange.** Drag the rows, or use a row's handle with Space and the arrows, until each style's
  bars make one swell. Hatching marks the dents. The hint frames the two neighbors that are hardest
  to tell apart. If some pits share no style with the rest, their place is a coin toss. Point at a
  bar, or Tab to a row's number of finds, for its counts. They name the pit, and the mouse goes
  through them to whatever they cover.
- **Test.** Swells look as smooth upside down. Once, for 4 days, you can learn which of two pits is
  older. Two pits are close when at most one row lies between them. While the chosen or tested pits
  are close, the page warns that they can't show which way up the order goes. If your order disagrees
  with the verdict, it offers a flip, and ahead of that a free swap of the two if they're close.
- **Publish,** with the oldest pit at the bottom. You score one for each of the 66 pairs that's in
  the right order, and then watch the village's pottery change through six centuries. The reveal
  marks the fewest pits that would have to be moved to put your order right. If several sets are
  equally small, it marks every pit that's in any of them. Before the lesson blames small samples, it
  checks whether both tested pits are in your order against the verdict, and whether a flip would have
  scored more. If either is so, it says that instead, and if both are, the test comes first.

The address names the village, so a link gives a friend the same pits. If it gives none, the page
opens the village that you worked on last, or else the first. It does the same for one that isn't a
whole number from 1 to 99999 or from 100001 to 199999, and then a notice says so, and which village
this is. The address is corrected at once, so a reload doesn't repeat that notice.

The browser keeps your moves at every unfinished village, and at the 50 published ones that you
worked on last, of both kinds together. The village menu lists them all, each with its number, since
names repeat. An older published village is forgotten, however often you look at it, and opens undug.

If storage is full, a warning says so, and the tab keeps your moves for as long as it stays open.
Once there's room, its next move saves them all, at every village, beside whatever other tabs have
saved, and the warning goes. **If another tab saves at the same village first, the saved season
stands.** The moves that this tab couldn't save there are dropped, and a notice names the village.

If a village's saved moves can't be read, only that village opens undug. Every whole record is
rescued, however the text around it is damaged. Even if none is whole, a notice says that some work
couldn't be read, at each visit until a later move has been saved. If a save lists a village twice,
its first readable record counts, and one in the save's own list counts ahead of one that has strayed
from it. A notice stays until it's dismissed, or you go to another village.

With forced colors on, as in a Windows contrast theme, the marks are drawn in the theme's own ink. Bars
and samples are solid, dents are hatched, swells are outlined, and spent days are hollow. The reveal
underlines the pits to move.

    stet run --watch    # serves it at http://127.0.0.1:8080
    stet test           # needs Node 22.15 or later, and Chromium
    stet test --scripts # also checks the contrast themes
    stet prove
    stet release        # writes the site to site/dist

It's written in Stet, whose pages are experimental. This one has only been tried in Chromium.

## Undo

"Undo", beside "Flip", takes back your last step, for free. Pressing it again takes back the one
before, as far as the start of the season, and then it's disabled. There's no redo. Ctrl+Z or Cmd+Z
does the same, except while a dialog or a menu is open, or a row is being moved.

- **A step is one thing that you did to the rows, the columns or the pit that's aside:** a drag, a
  move by the keys, a flip, a swap, "Line up styles", or setting a pit aside or bringing it back. If
  it changed nothing, it isn't a step.
- **Digging, the test and publishing aren't steps,** since you can't unsee what they showed. Undo
  goes past a dig or the test to the step before it, and your finds, days and verdict stay as they
  are. Nothing can be undone once you've published.
- **Each village has its own steps,** which are saved with its moves, and shared by every tab. An
  Undo counts as working on that village.
- **Seasons that were saved before there was an Undo have their steps too,** though a swap in one may
  take two presses.

## Disturbed villages

Villages 1 to 99999 are ordinary, and 100001 to 199999 are disturbed. The menu and the reveal offer a
new one of either kind. A disturbed village has the usual days, finds and test, but its dates are
uneven, and the page says from the start that one pit is mixed.

- **Eleven pits are clean,** and span at least 450 years. Each is 20 to 90 years from the next, and at
  least two of those gaps are 20.
- **The mixed pit** may be any of the twelve. It has a date that no other pit has, and the test goes by
  that. It holds 50 fragments from that decade, and 50 from one that's 200 to 300 years earlier. In
  each 50, a style's count is half its popularity then, rounded up or down. All 100 are drawn from
  together.
- **Set one pit aside,** for free, with the menu under the chart. Setting another aside brings back
  the first, and a pit that comes back takes the bottom row. The pit that's aside shows its bars
  apart, and can still be dug. The swells, dents, smoothness, hint, closeness, flip and "Line up
  styles" go by the other eleven alone.
- **It can't be sent for the test.** If you had chosen it, its field follows one end of the order
  until it's back. While a tested pit is aside, the verdict stays, but the page says nothing of
  agreement or closeness, even as you publish, and offers no swap or flip for it.
- **Publishing** with no pit aside warns of that, ahead of any other warning.
- **The score** is one for each right pair of clean pits that aren't aside, and 11 for having the
  mixed pit aside, so it's still out of 66. The marks go by those same pits. If at most 12 of the
  pairs are right, the headline is "History, upside down", and the lesson gives what a flip would have
  scored. Otherwise it's "The mixed pit slipped past" if that pit isn't aside, or else goes by the
  score.
- **The reveal** names the mixed pit and the one that you set aside. It shows both of the mixed pit's
  dates on the time line, and how much of each style came from each. Names that would overlap are
  moved apart, and a line joins each to its date.

## Limits

- **Two tabs that save at one instant may lose work,** even at different villages.
- **So may a tab that's left open on an older release.** It can't read the moves of a village where
  you've since used Undo or "Swap the two", and drops them when it next saves. One from before
  disturbed villages drops all of those as well, and the first release then drops every other village
  too. Going back to an older release loses seasons that used Undo.
- **One verdict can't settle whether to swap or to flip.** The advice goes only by the rows between
  the two pits. A swap won't right an order that's upside down, and a flip will still ruin a good one
  in which a tested pit has strayed far. "Your order agrees" is only about those two pits.
- **The hint places the pits along a single line.** With very small samples, two that share no style
  can land side by side, and be called a coin toss. That happens on the first screen of about one
  ordinary village in 220, and one disturbed village in 90.
- **About one mixed pit in 100 fits a row almost perfectly.**
- **The page can't restore a damaged village.** The next move puts the old text aside, under
  `journal.replaced`, or `journal.unread` if none of it could be read. With storage full, a damaged
  save may get no copy.
- **The menu replays every village that it lists,** so with 3,000 it takes a second or two to open.
- **Undo's button moves by a row** when a pit goes aside or comes back.
- **A finger can't read the counts.** The mouse can't rest on a tip, and one that's showing doesn't
  follow another tab's dig.
- **The styles' names overlap at 320 pixels,** and large text crowds a narrow window.

## The rules, and how they're checked

These must always hold:

- Every old link and readable save opens the same pits, finds, order and score as before.
- Nothing that you do at one village, and no damage to its moves, costs an unfinished season at
  another, within the first two limits above.
- The page's advice never depends on dates or fragments that you haven't been shown.
- Until you publish, nothing but your fragments and your verdict can tell you which pit is mixed.
- In both kinds of village, fragments are drawn without replacement from fixed whole-number
  inventories, and each style's popularity has a single peak.
- Nothing can be set aside in an ordinary village, even by an edited save.
- Undo leaves the rows, the columns and the pit that's aside exactly as they were before the step.
- Undo at one village changes nothing at another.
- Undo never gives back a day or the test, or takes away a fragment or the verdict.

### What's proved, and what's only tested

The proofs are about the rules, and not about the screen or the browser's storage. So for every rule
below, it's only tested that a button, a drag or a key makes the one move that it names, that the page
hands the rules the right village and moves, and that it draws their answers.

**Fragments are drawn without replacement from fixed whole-number inventories.**
- Proved: A pit holds 100 fragments, and what it holds never changes. For each style, those found and
  those still buried add up to what it held. Your finds are exactly those that came out.
- Only tested: Every buried fragment is equally likely to come up.

**Each style's popularity has a single peak.**
- Proved: In every decade, the styles share exactly 100 jars. No style falls and then rises again, or
  is ever commoner than at its peak. A clean pit holds just the mixture of its decade.
- Only tested: Each style really does peak, at a time of its own, and is scarce long before and after.

**A disturbed village has uneven dates and one mixed pit.**
- Proved: Villages from 100001 have a mixed pit, and no others do. The clean pits' span and gaps, and
  the mixed pit's two dates and its 50 fragments from each, are as "Disturbed villages" gives them.
- Only tested: Any pit is about as likely as another to be mixed. Each village has its own fashions.

**Only your fragments and your verdict can tell you which pit is mixed.**
- Proved: Make the same moves in two disturbed villages. For as long as they give the same fragments
  and verdict, they have the same order, columns, days, pit aside and steps to undo, whichever pits
  are mixed.
- Only tested: Publishing asks the same question whether or not the right pit is aside. No proof says
  that the rest of the page gives nothing away.

**The hint uses only collected fragments, and points to the least certain neighbors.**
- Proved: The hint depends only on your order and on the finds of the pits in it. It names the two
  neighbors that its own measure rates least certain, and offers to dig the one with fewer finds. If
  any two neighbors have given the same fragments in the same sequence, it reports a coin toss.
- Only tested: That the measure is a good one. It matches a case worked by hand and a separate
  calculation, and calls two pits a coin toss if no shared styles lead from one to the other. With ten
  fragments from each pit, words such as "shaky" match how often it's wrong, and following it late in
  a season beats digging evenly. Those two tests use only ordinary villages. Its words are a little
  too sure in disturbed ones, or with four fragments.

**A move does what it names, and no more.**
- Proved: A dig costs 1 day, and adds 6 fragments from its own pit. No more than 24 days are spent.
  Arranging, setting aside and undoing are free, and nothing else changes the order. Every pit is in
  the order once, unless it's aside, and nothing is ever aside in an ordinary village. Moving a pit or
  setting it aside leaves the others in order, a pit that comes back takes the bottom row, a flip
  reverses the order, and a swap moves just its two pits. A move that the rules allow is always made,
  and any other changes nothing.
- Only tested: How "Line up styles" sorts the columns, and that it and the swells leave out a pit
  that's aside.

**Undo takes back the last step, and nothing else.**
- Proved: A move is one step if it changes the rows, the columns or the pit that's aside, and
  otherwise it's none. Undo puts all three back as they were before the last step that you haven't
  already undone. It's allowed whenever there's such a step, until you publish. Undoing every step
  gives the order and columns that you began with. It never changes the days, finds or verdict.
- Only tested: When the button is disabled, and when Ctrl+Z works.

**One costly test tells which of two pits is older.**
- Proved: It costs 4 days. Its verdict is about the two pits that were sent, is true, and never
  changes. A pit that's aside can't be sent.
- Only tested: Whether the page says that your order agrees, and when it warns or offers a swap.
  Swapping two pits that are the wrong way round raises the score.

**100% smooth means no dent.**
- Proved: A bar is its style's share of the pit's finds, rounded down to a thousandth. A swell is the
  tightest one that covers its column's bars, and a bar has a dent just when there's a longer one both
  above and below it. Smoothness is from 0 to 100, and is 100 just when there's no dent.
- Only tested: Its value when it's below 100.

**The score counts the clean pairs that are in the right order, and 11 for the mixed pit.**
- Proved: It does, for every order and any pit aside. You get 66 just when all the clean pits are in
  their true order and any mixed pit is aside. Missing the mixed pit leaves you at most 55. The score
  that's quoted for a flip is right. The headline is "History, upside down" just when at most 12
  pairs are right, and otherwise "The mixed pit slipped past" just when that pit isn't aside.
- Only tested: The other headlines, and which pits are marked as ones to move.

**The lesson doesn't blame the samples for your own mistake.**
- Proved: It only blames them if your order doesn't go against the verdict, a flip would have scored
  no more, and the true order would have been no smoother. Where it would otherwise blame them, it
  names an ignored verdict and then a better flip, whichever hold, and nothing else.
- Only tested: The wording, and when the other lessons are given.

**The reveal is fair.**
- Proved: A season gives out the true history once it's published, and not before, and no move changes
  it after that. The page only publishes after you've said yes. The style that's "all the rage" is the
  decade's commonest. Of the others in use, however rare, the commonest that's past its peak is "going
  out", and the commonest that's yet to peak is "coming in". The names are written within the time
  line, and at least 30 years apart.
- Only tested: The twenty jars that stand for the hundred. That the names are in their true order,
  with the right dates, and can all be read at 360, 700 and 1280 pixels.

**A save or a link opens the same season.**
- Proved: A move, even an undo, is added to its own village's moves, and rewrites no other's. Making
  one never drops an unfinished village, or any of the 50 published ones that you worked on last, and
  only the rest are forgotten. No village is listed twice. Opening a season replays its moves in turn,
  by the rules above.
- Proved, of unfinished seasons: Moves that a tab couldn't save are added in turn to the season that
  they went on from, and change no other village. They're never added to a season that another tab
  has changed.
- Proved: Those moves are only dropped if their village's saved moves have changed, and each such
  village is reported to the page.
- Only tested: That your moves are saved, and read back, at all, and that a season that you published
  while storage was full is saved later. The tests cover reloads, old saves and their steps to undo,
  two tabs that take turns while storage fills and empties, the notices, and that damage to one
  village's moves, or to the text around them, costs no other. They check that a link still gives the
  village and fragments that it first did, for 103 of the 99,999 ordinary numbers, and 102 of the
  disturbed ones.

**The counts are those of the thing that you point at.**
- Only tested: The mouse comes to every tip in one village's chart and reveal, from each side, and
  drags a row from under one.

**The marks can be seen in a contrast theme.**
- Only tested: `test/contrast.mjs` compares pictures from Chromium's emulation of a light and a dark
  theme. It hasn't been tried on Windows.

The compiler also checks that only `game.play` records a move, that only a replay plays one, and that
only `game.hidden_village` and the menu's `progress` invent a village. So no other code can peek by
making a village of its own, or by digging or publishing a copy of the season. Those two do hold the
true dates, and no proof says that they keep them hidden.

Inventing a village and replaying any list of moves are proved never to crash. Nothing else is, so a
crash isn't ruled out in the hint, the smoothness, the score, the marks, saving or drawing.

## The code

- `site/src/rules/` has the rules, with no vars or views. Start at `season.stet`. `history.stet` keeps
  the single peaks, `disturbance.stet` invents the uneven dates and the mixed pit, `deposit.stet` draws
  the fragments, `gradient.stet` and `hint.stet` work out the hint, and `lesson.stet` picks the lesson.
- `site/src/game.stet` and `playback.stet` have the state. Only moves are saved, and they're replayed
  through the rules, so a change to how villages are invented changes saved seasons too.
  `rules/links.tests` is there to catch that. An undo is saved as a move too, and the replay works out
  the steps. `rules/backlog.stet` holds the moves that a tab hasn't been able to save.
- `site/src/views/` has the views, each with its style sheet.

The page uses Stet's look, `extra/sortable`, icons, and the dialog, menus, shortcuts, toasts and
tooltips widgets. It leaves `extra/data_table`, because the chart is a drawing whose rows are ordered
by hand, and the combobox, because a plain select is enough for twelve pits. The notices use the
look's `alert`, because a toast that stayed would cover the diary on a phone. A pit is set aside from
a menu, and not dragged to a second `sortable` list, because it can't be dropped back into just any
row.
