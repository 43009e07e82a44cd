# Reviews

## 2027-01-09, of df7af32

I played the built page in Chromium. Thirty seasons of 60 random actions (drags, keys, Undo, setting
aside, digs, the test, swaps and reloads) were read back against a separate model of the order,
columns, days, smoothness, remedies, score and marks. They differed only by bug 1. I also tried double
clicks and taps, buttons pressed with a row held, Back from a question, odd links, damaged saves, full
storage, 1,000 saved villages, two tabs, older builds, and windows from 320 to 1920 pixels wide. In a
native build of the rules, all 199,998 villages gave a first hint without a panic, and none has two
styles that peak together or two pits that hold the same mixture.

### Bugs

1. **Pointing at a bar can give the count of the pit above, and the row then won't drag.**
   - Input: at village 1, undug, in a window of 1280 by 900, rest the mouse on Alder's Comb bar until
     "Comb: 2 of 4" shows. Move straight down to the middle of Badger's Comb bar, at any speed, and
     wait. Then press there, and drag down three rows.
   - Right: "Comb: 1 of 4", and Badger moves below Elm. README.md says "Point at a bar … for its
     counts" and "Drag the rows", and both happen if the mouse comes to that spot from elsewhere.
   - Seen: it still says "Comb: 2 of 4", on top of Badger's bar, and names no pit, so it reads as
     Badger's count. The drag moves nothing. Reading down a column is the natural way to compare two
     neighbors.

2. **One wrong letter at the start of a save empties every village, with no notice.** It takes a
   damaged or edited save, so it'll be rare.
   - Input: store this under `journal`, with `entrier` for `entries`, and open village 1:
     `{"entrier":[{"village":2,"moves":[{"dig":"elm"}]},{"village":1,"moves":[{"dig":"elm"},"flip"]}]}`
   - Right: at least the notice "Some of your saved work couldn't be read." README.md promises it
     when moves can't be read, and the owner asked for it "also when none of it can be". Both records
     are whole, too, and whole records are rescued from a save that's no longer JSON at all.
   - Seen: villages 1 and 2 open undug, with 24 days left and no notice. The next dig saves over both
     seasons, leaving the old text only under `journal.replaced`.

### For the owner to decide

- **Undo moves out from under the pointer.** At village 100001, flip, line up the styles and set Crow
  aside. Three clicks on one spot, a second apart, undo only one step, since the first moves the
  button down a row. This comes up in just the hunt for the mixed pit that Undo was asked for.
- **A rollback loses any season that used Undo.** Dig, flip and undo at village 1, and then open the
  build of f1b7c40 and dig at village 2. That shows the notice of damage, and back on today's build
  village 1 is undug. The accepted limit names only a tab that's left open. When I tried that, the old
  tab dropped nothing, but said that it couldn't save its own move. Both old builds that I tried were
  made with today's toolchain.
- **The offered flip can still ruin a good order,** as README.md says. In village 1's true order, move
  Heron down to the fourth row, which is worth 63, and test Heron and Elm. Only the flip is offered.
  The page then says "Your order agrees", and publishing scores 3.
- **Two tabs that dig in the same millisecond** lost one of the digs, with no notice, in 10 tries of
  10. That limit is accepted, and it took a script to hit it.
- **The hint's single line misleads more in disturbed villages.** Village 100018 opens by calling
  Gorse and Heron a coin toss, though they share no style and are 140 years apart. That's about one
  disturbed village in 90, and README.md gives only the ordinary rate. With ten fragments from each
  pit, true neighbors whose order is "shaky" come out reversed 17% of the time, against 9.5% in
  ordinary villages (3,000 of each).
- **The styles' names overlap at 320 pixels,** by up to 6, in the chart and the reveal. At 360 they at
  most touch.
