# Jars Go Out of Fashion

This is a game for the browser about dating things without dates, which archaeologists call
seriation. An invented village left twelve rubbish pits. Its seven styles of coiled jar each caught
on, peaked and faded, so pits that are close in time hold similar mixtures. You dig small samples,
drag the pits into order, and then watch what really happened.

## Running it

You need Stet, and Node 22.15 or later. Run this in the project's folder, and open
http://127.0.0.1:8080.

    stet run --watch

Stet's pages are experimental, and this one has only been tried in Chromium.

## An example season

1. Open http://127.0.0.1:8080/?village=1, which is Marlmere. The pits run from Alder down to Lark,
   and the chart is 45% smooth.
2. The hint says "Elm and Fox. On these finds, their order is a coin toss." Dig Elm once. You find 3
   Wave, 2 Dotted and 1 Lattice, and have 23 days left.
3. Drag pits that look alike together, until the rows from the top are Ivy, Lark, Badger, Gorse,
   Kite, Crow, Alder, Jay, Dock, Fox, Elm and Heron. The chart is now 97% smooth.
4. It would be as smooth upside down, so press "Test: 4 days" for the two ends. The verdict is "Ivy
   is older than Heron." The oldest pit belongs at the bottom, so press "Flip the whole order".
5. Press "Publish and see the truth". The page warns "You still have 19 days to dig." Publish
   anyway. You score 66 of 66, under the headline "Six centuries, all in order".

## The rules

The rules in bold must always hold, whatever else is changed.

### Villages

Villages 1 to 99999 are ordinary, and 100001 to 199999 are disturbed. The village menu and the
reveal offer a new one of either kind.

In every decade, the styles share 100 jars, and a clean pit holds 100 fragments in the mixture of
its decade. **In both kinds of village, each style's popularity has a single peak.** The founders
brought the first style with them, and the last one outlives the village, so the first needn't be
seen to rise, nor the last to fall.

### Digging

You start with 4 fragments from each pit. You have 24 days, and each brings up 6 more from the pit
that you choose. **In both kinds of village, fragments are drawn without replacement from fixed
whole-number inventories.**

The hint frames the two neighbors that are hardest to tell apart, and offers to dig the one with
fewer finds. If some pits share no style with the rest, their place is a coin toss. **The page's
advice never depends on dates or fragments that you haven't been shown.**

### Arranging

Arranging is free. Drag the rows, or use a row's handle with Space and the arrows, until each
style's bars make one swell. "Flip" reverses the order, and "Line up styles" sorts the columns.

A bar is its style's share of the pit's finds, rounded down to a thousandth, and a swell is the
tightest one that covers its column's bars. Hatching marks a dent, which is where a bar has a longer
one both above and below it. Smoothness is from 0 to 100%, and is 100% just when there's no dent.

Point at a bar, or Tab to a row's number of finds, for its counts. They name the pit, and the mouse
goes through them to whatever they cover.

With forced colors on, as in a Windows contrast theme, the marks are drawn in the theme's own ink.
Bars and samples are solid, dents are hatched, swells are outlined, and spent days are hollow. The
reveal underlines the pits to move.

### The dating test

Once, for 4 days, you can learn which of two pits is older. Two pits are close when at most one row
lies between them. While the chosen or tested pits are close, the page warns that they can't show
which way up the order goes. If your order disagrees with the verdict, it offers a flip, and ahead
of that a free swap of the two if they're close.

### Undo

"Undo" takes back your last step, for free. Pressing it again takes back the one before, as far as
the start of the season, and then it's disabled. There's no redo, and nothing can be undone once
you've published. Ctrl+Z or Cmd+Z does the same, except while a dialog or a menu is open, or a row
is being moved.

A step is a drag, a move by the keys, a flip, a swap, "Line up styles", or setting a pit aside or
bringing it back, so long as it changed something. **Undo leaves the rows, the columns and the pit
that's aside exactly as they were before the step.** Digging and the test aren't steps, so Undo goes
past them. **It never gives back a day or the test, or takes away a fragment or the verdict.**

**Undo at one village changes nothing at another.** A village's steps are saved with its moves, and
shared by every tab, and an Undo counts as working on that village. Seasons that were saved before
there was an Undo have their steps too, though a swap in one may take two presses.

### Publishing

Publish with the oldest pit at the bottom. The page asks first, since that ends the season. You
score one for each of the 66 pairs that's in the right order. If at most 12 pairs are right, the
headline is "History, upside down", and the lesson gives what a flip would have scored. Otherwise
the headline goes by the score.

The lesson only blames small samples if the true order would have been no smoother than yours.
Before it does, it checks whether both tested pits are in your order against the verdict, and
whether a flip would have scored more. If either is so, it says that instead, and if both are, the
test comes first.

The reveal marks the fewest pits that would have to be moved to put your order right. If several
sets are equally small, it marks every pit that's in any of them. It then plays the village's
pottery through six centuries. The style that's "all the rage" is the decade's commonest. Of the
others in use, however rare, the commonest that's past its peak is "going out", and the commonest
that's yet to peak is "coming in".

### Disturbed villages

A disturbed village has the usual days, finds and test, but its dates are uneven, and the page says
from the start that one pit is mixed. **Until you publish, nothing but your fragments and your
verdict can tell you which pit that is.**

- Eleven pits are clean, and span at least 450 years. Each is 20 to 90 years from the next, and at
  least two of those gaps are 20.
- The mixed pit may be any of the twelve. It has a date that no other pit has, and the test goes by
  that. It holds 50 fragments from that decade, and 50 from one that's 200 to 300 years earlier. In
  each 50, a style's count is half its popularity then, rounded up or down. All 100 are drawn from
  together.
- You can set one pit aside, for free, with the menu under the chart. Setting another aside brings
  back the first, and a pit that comes back takes the bottom row. **Nothing can be set aside in an
  ordinary village, even by an edited save.**
- The pit that's aside shows its bars apart, and can still be dug. The swells, dents, smoothness,
  hint, closeness, flip and "Line up styles" go by the other eleven alone.
- It can't be sent for the test. If you had chosen it, its field follows one end of the order until
  it's back. While a tested pit is aside, the verdict stays, but the page says nothing of agreement
  or closeness, even as you publish, and offers no swap or flip for it.
- Publishing with no pit aside warns of that, ahead of any other warning.
- The score and the marks go by the clean pits that aren't aside. Having the mixed pit aside adds
  11, so the score is still out of 66. If it isn't aside, the headline is "The mixed pit slipped
  past", unless the order is upside down.
- The reveal names the mixed pit and the one that you set aside. It shows both of the mixed pit's
  dates on the time line, and how much of each style came from each. Names that would overlap are
  moved apart, and a line joins each to its date.

### Links and saves

**Every old link and readable save opens the same pits, finds, order and score as before.**

The address names the village, so a link gives a friend the same pits. If it names none, the page
opens the village that you worked on last, or else the first. It does the same for anything that
isn't a village's number, and then a notice says so, and which village this is. The address is
corrected at once, so a reload doesn't repeat that notice. Any notice stays until it's dismissed, or
you go to another village.

The browser keeps your moves at every unfinished village, and at the 50 published ones that you
worked on last, of both kinds together. The village menu lists them all, each with its number, since
names repeat. An older published village is forgotten, however often you look at it, and opens
undug. **Nothing that you do at one village, and no damage to its moves, costs an unfinished season
at another, within the first two limits below.**

If storage is full, a warning says so, and the tab keeps your moves for as long as it stays open.
Once there's room, its next move saves them all, at every village, beside whatever other tabs have
saved, and the warning goes. If another tab saves at the same village first, the saved season
stands. The moves that this tab couldn't save there are dropped, and a notice names the village.

If a village's saved moves can't be read, only that village opens undug. Every whole record is
rescued, however the text around it is damaged. Even if none is whole, a notice says that some work
couldn't be read, at each visit until a later move has been saved. If a save lists a village twice,
its first readable record counts, and one in the save's own list counts ahead of one that has
strayed from it.

## Limits

- Two tabs that save at one instant may lose work, even at different villages.
- So may a tab that's left open on an older release. It can't read the moves of a village where
  you've since used Undo or "Swap the two", and drops them when it next saves. One from before
  disturbed villages drops all of those as well, and the first release then drops every other
  village too. Going back to an older release loses seasons that used Undo.
- The page can't restore a damaged village. The next move puts the old text aside, under
  `journal.replaced`, or `journal.unread` if none of it could be read. With storage full, a damaged
  save may get no copy.
- One verdict can't settle whether to swap or to flip, so the advice goes only by the rows between
  the two pits. A swap won't right an order that's upside down, and a flip will still ruin a good
  one in which a tested pit has strayed far. "Your order agrees" is only about those two pits.
- The hint places the pits along a single line. With very small samples, two that share no style can
  land side by side, and be called a coin toss. That happens on the first screen of about one
  ordinary village in 220, and one disturbed village in 90.
- About one mixed pit in 100 fits a row almost perfectly.
- The menu replays every village that it lists, so with 3,000 it takes a second or two to open.
- Undo's button moves by a row when a pit goes aside or comes back.
- A finger can't read the counts. The mouse can't rest on a tip, and one that's showing doesn't
  follow another tab's dig.
- The styles' names overlap at 320 pixels, and large text crowds a narrow window.

## What's proved, and what's only tested

The proofs are about the rules, and not about the screen or the browser's storage. So it's only
tested that a button, a drag or a key makes the one move that it names, that the page hands the
rules the right village and moves, and that it draws their answers.

It's proved that a move that the rules allow is always made, and does what it names and no more, and
that any other changes nothing. Inventing a village and replaying any list of moves are proved never
to crash. Nothing else is, so a crash isn't ruled out in the hint, the smoothness, the score, the
marks, saving or drawing.

**Villages**
- The 100 jars and what a clean pit holds are proved. So is the single peak, in that no style falls
  and then rises again, or is ever commoner than at its peak.
- It's only tested that each style really does peak, at a time of its own, and is scarce long before
  and after, and that each village has its own fashions.

**Digging and the hint**
- The days, the numbers of fragments and drawing without replacement are proved, and your finds are
  exactly those that came out. The hint is proved to depend only on your order and the finds of the
  pits in it, to name the neighbors that its own measure rates least certain, and to offer the right
  one to dig. It's proved to report a coin toss if two neighbors have given the same fragments in
  the same sequence.
- It's only tested that every buried fragment is equally likely to come up, and that the hint's
  measure is a good one. It matches a case worked by hand and a separate calculation, and gives a
  coin toss where no shared styles link two pits. In ordinary villages, with ten fragments from each
  pit, words such as "shaky" match how often it's wrong, and following it late in a season beats
  digging evenly. Its words are a little too sure in disturbed ones, or with four fragments.

**Arranging**
- It's proved that every pit is in the order once, unless it's aside, and where each move leaves
  every pit. The bars, swells and dents are proved, and so are the smoothness's range and when it's
  100%.
- Its other values are only tested, as are "Line up styles", the counts and the contrast themes.
  Those themes are tested in Chromium's emulation, and haven't been tried on Windows.

**The dating test**
- It's proved that it costs its days, and that its verdict is about the two pits that were sent, is
  true, and never changes.
- It's only tested when the page says that your order agrees, when it warns or offers a swap, and
  that such a swap raises the score.

**Undo**
- It's proved which moves are steps, when Undo is allowed, what it puts back and what it leaves
  alone, and that undoing every step leads back to the start.
- It's only tested when the button is disabled, and when Ctrl+Z works.

**Publishing**
- It's proved that the page only publishes after you've said yes, that a season gives out the true
  history then and not before, and that no move changes it afterward. The score, the score that's
  quoted for a flip and the choice of headline are proved in both kinds of village. You get 66 just
  when all is right, and at most 55 if you miss a mixed pit. It's proved when the lesson blames the
  samples and what it names in their place, and which styles are the rage, going out and coming in.
- The other lessons, the wording, the pits that are marked to move and the twenty jars that stand
  for the hundred are only tested.

**Disturbed villages**
- It's proved which villages have a mixed pit, and that the dates and its fragments are as the rules
  give them. It's proved that nothing is aside in an ordinary village, that a pit that's aside can't
  be tested, and that the reveal's names lie within the time line, at least 30 years apart. Given
  the same moves, fragments and verdict, two disturbed villages are proved to have the same
  arrangement, days and steps to undo, whichever pits are mixed. No proof says that the rest of the
  page gives nothing away.
- It's only tested that any pit is about as likely as another to be mixed, that the swells and "Line
  up styles" leave out a pit that's aside, and that publishing asks the same question whichever pit
  that is. So is that the names are in their true order, with the right dates, and can be read at
  360, 700 and 1280 pixels.

**Links and saves**
- It's proved that a move, even an undo, is added to its own village's moves and rewrites no
  other's, which villages are kept, that none is listed twice, and that opening a season replays its
  moves in turn. Among unfinished seasons, it's proved that moves that a tab couldn't save are added
  to the one that they went on from, unless another tab has changed it, and to no other. They're
  proved to be dropped only where the saved moves have changed, and never without a report to the
  page.
- It's only tested that moves are saved and read back at all, and that a season that you published
  while storage was full is saved later. The tests cover reloads, old and damaged saves, the
  notices, and two tabs that take turns while storage fills and empties. They check that a link
  still gives the village and fragments that it first did, for 103 ordinary numbers and 102
  disturbed ones.

The compiler also checks that only `game.play` records a move, that only a replay plays one, and
that only `game.hidden_village` and the menu's `progress` invent a village. So no other code can
peek by making a village of its own, or by digging or publishing a copy of the season. Those two do
hold the true dates, and no proof says that they keep them hidden.

## The code

    stet test           # needs Chromium
    stet test --scripts # also checks the contrast themes
    stet prove
    stet release        # writes the site to site/dist

- `site/src/rules/` has the rules, with no vars or views, and their tests. Start at `season.stet`,
  which plays a move on the player's `notebook.stet` and its `arrangement.stet`. `village.stet`
  invents the truth, and `score.stet`, `grade.stet`, `marks.stet` and `lesson.stet` judge an order
  against it. `journal.stet` records moves, `backlog.stet` holds those that couldn't be saved, and
  `save_text.stet` reads a save that may be damaged.
- `site/src/game.stet` has the page's state, and joins up `saving.stet`, `address.stet` and
  `notices.stet`. `playback.stet` has the reveal's clock.
- `site/src/views/` has the views, and their style sheets.
- The page tests are in `site/src/`, in a file for each subject, and they share `helpers.tests`.
  `app.tests` plays the example season above.

Only moves are saved, even for an undo, and they're replayed through the rules. So a change to how
villages are invented changes saved seasons too, and `rules/links.tests` is there to catch that.

The page uses Stet's look, `extra/sortable`, icons, and the dialog, menus, shortcuts, toasts and
tooltips widgets. It leaves `extra/data_table`, because the chart is a drawing whose rows are
ordered by hand, and the combobox, because a plain select is enough for twelve pits. The notices use
the look's `alert`, because a toast that stayed would cover the diary on a phone. A pit is set aside
from a menu, and not dragged to a second `sortable` list, because it can't be dropped back into just
any row.
