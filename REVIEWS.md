# Reviews

## 2027-01-09, of df7af32

I played the built page in Chromium. Thirty seasons of 60 random actions (drags, keys, Undo, setting
aside, digs, the test, swaps and reloads) were read back against a separate model of the order,
columns, days, smoothness, remedies, score and marks. They differed only by bug 1. I also tried double
clicks and taps, buttons pressed with a row held, Back from a question, odd links, damaged saves, full
storage, 1,000 saved villages, two tabs, older builds, and windows from 320 to 1920 pixels wide. In a
native build of the rules, all 199,998 villages gave a first hint without a panic, and none has two
styles that peak together or two pits that hold the same mixture.

### Bugs

1. **Pointing at a bar can give the count of the pit above, and the row then won't drag.**
   - Input: at village 1, undug, in a window of 1280 by 900, rest the mouse on Alder's Comb bar until
     "Comb: 2 of 4" shows. Move straight down to the middle of Badger's Comb bar, at any speed, and
     wait. Then press there, and drag down three rows.
   - Right: "Comb: 1 of 4", and Badger moves below Elm. README.md says "Point at a bar … for its
     counts" and "Drag the rows", and both happen if the mouse comes to that spot from elsewhere.
   - Seen: it still says "Comb: 2 of 4", on top of Badger's bar, and names no pit, so it reads as
     Badger's count. The drag moves nothing. Reading down a column is the natural way to compare two
     neighbors.

2. **One wrong letter at the start of a save empties every village, with no notice.** It takes a
   damaged or edited save, so it'll be rare.
   - Input: store this under `journal`, with `entrier` for `entries`, and open village 1:
     `{"entrier":[{"village":2,"moves":[{"dig":"elm"}]},{"village":1,"moves":[{"dig":"elm"},"flip"]}]}`
   - Right: at least the notice "Some of your saved work couldn't be read." README.md promises it
     when moves can't be read, and the owner asked for it "also when none of it can be". Both records
     are whole, too, and whole records are rescued from a save that's no longer JSON at all.
   - Seen: villages 1 and 2 open undug, with 24 days left and no notice. The next dig saves over both
     seasons, leaving the old text only under `journal.replaced`.

### For the owner to decide

- **Undo moves out from under the pointer.** At village 100001, flip, line up the styles and set Crow
  aside. Three clicks on one spot, a second apart, undo only one step, since the first moves the
  button down a row. This comes up in just the hunt for the mixed pit that Undo was asked for.
- **A rollback loses any season that used Undo.** Dig, flip and undo at village 1, and then open the
  build of f1b7c40 and dig at village 2. That shows the notice of damage, and back on today's build
  village 1 is undug. The accepted limit names only a tab that's left open. When I tried that, the old
  tab dropped nothing, but said that it couldn't save its own move. Both old builds that I tried were
  made with today's toolchain.
- **The offered flip can still ruin a good order,** as README.md says. In village 1's true order, move
  Heron down to the fourth row, which is worth 63, and test Heron and Elm. Only the flip is offered.
  The page then says "Your order agrees", and publishing scores 3.
- **Two tabs that dig in the same millisecond** lost one of the digs, with no notice, in 10 tries of
  10. That limit is accepted, and it took a script to hit it.
- **The hint's single line misleads more in disturbed villages.** Village 100018 opens by calling
  Gorse and Heron a coin toss, though they share no style and are 140 years apart. That's about one
  disturbed village in 90, and README.md gives only the ordinary rate. With ten fragments from each
  pit, true neighbors whose order is "shaky" come out reversed 17% of the time, against 9.5% in
  ordinary villages (3,000 of each).
- **The styles' names overlap at 320 pixels,** by up to 6, in the chart and the reveal. At 360 they at
  most touch.

## 2027-01-09, of 27cbb37

The code is the same as in the review above, so its findings stand, and I looked elsewhere. These
went right in the released page, in Chromium:

- Storage that's blocked or cleared, a frozen tab, a page restored by Back, and 30,000 saved moves.
- Held keys, Ctrl+Z on other keyboard layouts, and the test's two fields through 168 random picks,
  flips, undos and pits set aside.
- Drops outside the chart, two fingers, dragging at the screen's edge, tablets, phones on their
  sides, and the reveal in dark mode.
- 120 random reveals, whose dates, peaks, samples and scores matched a native build's villages. In
  20,000 native villages, each style is the favorite in its turn, and all but the first and last both
  rise and fall.

### Bugs

1. **After one failed save, a tab can stop saving for good, and lose the rest of its season.** It
   takes storage that's full for a while, and a second tab, so it'll be rare.
   - Input: at village 1, dig Alder. Fill the site's local storage under another key, and dig Elm.
     Dismiss "Your changes couldn't be saved on this device", and remove the filler. In a second tab,
     dig Fox at village 2. Back in the first, dig Elm five more times, publish, and reload.
   - Right: village 1 is published, with a score of 37. There was room for those six moves, and
     README.md says that the browser keeps your moves. Without the dig at village 2 they're all saved,
     as is the one that failed. So a move at one village has cost a season at another, which README.md
     rules out. Neither of its limits applies, since the tabs are of one release and save seconds apart.
   - Seen: the first tab plays on to the reveal with no further warning. After the reload, village 1
     is unpublished, with 23 days left and only Alder dug. If the warning isn't dismissed it stays,
     and the moves are lost just the same.

2. **In high-contrast mode the bars and dents aren't drawn, and the chart reads backward.**
   - Input: turn on forced colors, as a Windows contrast theme does. I used Chromium's emulation of
     `forced-colors: active`, both light and dark. Open village 100001, and set Heron aside.
   - Right: bars that can be seen, since SPEC.md's game is to order the pits by them. README.md also
     says that "Hatching marks the dents", and that the pit that's aside "shows its bars apart".
   - Seen: every bar is the color of the background, so it's a hole in its faint swell, and there's no
     hatching. A column is colored where a pit has none of that style, and blank where it has most.
     Heron's three bars can't be seen at all. In the reveal, the lines for your samples are missing too.

### For the owner to decide

- **The lesson can blame the samples for an order that's upside down.** At village 17, undug, order
  the pits Dock, Badger, Elm, Crow, Gorse, Fox, Heron, Ivy, Lark, Kite, Alder, Jay, which is 96% smooth.
  Test the two ends, which disagrees, and publish. It scores 13, and says "The samples were too small
  to lead you further", though a flip scores 53. Direction is only mentioned at 12 or less. A script
  that just smoothed the first finds, with no test, ended with 13 to 22 right in 21 villages of 150.
- **A finger can't read the counts.** Neither tapping nor holding a bar or a row's number of finds
  shows them. Nor does tapping a name or a sample in the reveal, so on a phone you can't read the
  percentages that a pit really held. README.md only promises them to the mouse and the keys.
- **With full storage, a damaged save isn't put aside.** Store
  `{"entries":[{"village":2,"moves":[{"dig":"oak"}]},{"village":1,"moves":[{"dig":"elm"}]}]}` under
  `journal`, fill the rest, and dig at village 1. The move is saved over it, and there's no
  `journal.replaced`, which README.md promises. The notice of damage does show.
- **Some mixed pits fit a row almost perfectly,** though "How to play" says that one "fits no row
  well". Going by all 1,200 fragments, the mixed pit has a row that leaves the chart 99% smooth in 104
  of the first 10,000 disturbed villages, such as 100060. None reaches 100%.
- **Large text crowds a narrow window.** With a default font of 24 pixels, at 390 wide, the title is
  cut off, the styles' names run together, and both of the test's fields show only an initial.
