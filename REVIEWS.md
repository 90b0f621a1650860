# Reviews

## 2027-01-08, at c4bd8d5 (after trade-ins)

One small bug. Nothing was found wrong in flows, bills, prices or previews, and no game was lost.

### Bug

**The notice of an unreadable save comes back after it's dismissed, and after New game.**

- Input: set the browser's saved `game` to the text `[nonsense`, and open the page. Press New game
  and Start over, or press Dismiss. Then reload.
- Right answer: no notice. README.md says that it "stays until it's dismissed or another game takes
  its place", and only has the notice of refused purchases return after a reload.
- What it did: the notice went, and after the reload it again said "Your saved game couldn't be
  read, so a new game has begun." The save was still `[nonsense`. Running a year does end it.

### For the owner to decide

- **Timber in place of great pylons gets less than the ticket's quarter.** On Heron Dam–Alderby a
  quarter is $2.7M, and $1.2M comes off. A plan that also strings Alderby–Millbeck still costs that
  line's whole $1.8M. This is README.md's open question. Taking the remainder off the rest of a plan
  wouldn't make money, so it could be allowed even if paying it out isn't.
- **A goal can look met when it isn't.** The winning game, with enough wasted in year 30 to end on
  $299,989,842, shows "$300.0M of $300.0M" and gives two stars. The page has no exact figure for the
  bank, so the player can't see why. Any bank from $299,950,000 up rounds to the same figure.
- **Undo can erase a whole game without asking.** After one purchase and three years, four presses
  of Ctrl+Z left an empty save, and there's no Redo. A held key does count once.
- **Trade-ins can change which of an old save's purchases are built.** Save the ticket's case 5,
  which used to be refused, and then timber on Alderby–Kingsmead, which used to be built. Now the
  first is built and the second is left out. The notice counts it, but doesn't say which it was.

### What was tried

- **The solver,** on 2,800 drawn companies, at every time of day to year 30 (over 200,000 flows, and
  their storms). The whole-watt flows followed the solver's, no town was left a few watts short, and
  power was never stranded without a full line. Another 9,600 flows matched the slow model's best
  and fairest. A drawn purchase for each company gave no repeated note, and none due to rounding.
- **The proved rules, in Chromium.** All six changes of wire had the right price, trade-in and bank.
  A preview made in year 18 matched the books, bills and map of each of the 13 years when it came.
  The books added up, and all 16 junctions balanced in two storms.
- **The page.** A plan with all 31 routes (under 0.3 s a step), whether any + or tag is covered, six
  window sizes, every stop of the timeline, and sorting by a storm's column and then leaving that
  year. Enter held on Undo and on New game, a double click on New game, and shortcuts in a dialog.
- **Saves.** Two tabs, a move in one while the other had a plan, cleared storage, a damaged save,
  a refused purchase, and Undo back to the start.

Not tried: any browser but Chromium, and the site as `stet release` writes it.

## 2027-01-08, at 3df97ef (a second look, at the released site)

The code hasn't changed since the review above, so its findings stand. This one found one small bug,
in how the page looks. No figure was wrong, and no game was lost.

### Bug

**In high-contrast mode, the chosen wire's price can't be read, and the timeline has no bars.**

- Input: have Chromium emulate `forced-colors: active`, as a Windows contrast theme sets it. In a
  new game, press the + on Alderby–Kingsmead.
- Right answer: the chosen button shows "$1.4M" and "Timber poles", since README.md says that the
  wire buttons show the price. The timeline shows its bars, as it does otherwise.
- What it did: the price and the name were black on near-black in the dark theme, and white on
  near-white in the light one. In both, the timeline had no bars, no colors in its legend and no
  mark on the year that's shown. The preview's list and the Build button did show the price.

### For the owner to decide

- **Without WebAssembly, the page is blank.** In Chromium with `--js-flags=--jitless`, which turns
  it off, nothing is drawn and nothing says why. README.md doesn't say that a player needs it.
- **A preview doesn't warn of an overdraft.** In years 1 to 3, string Alderby–Millbeck, Heron
  Dam–High Fold and Millbeck–Kingsmead in timber, one a year. In year 4, take down Heron
  Dam–Alderby. In year 8, steel on Heron Dam–Thornby "pays for itself in year 19", which is true.
  But it leaves −$215k in year 10, when nothing can be bought, and no note says so.
- **A preview names only three of the lines that a plan fills, and doesn't say that there are more.**
  After the winning game's purchases in year 11, plan to take down Heron Dam–Alderby. Four lines
  fill at once, and Thornby–Kingsmead isn't named. Nor is there such a note for a line that the plan
  itself strings or changes. The map does show them all in red.
- **"All's well along the wires" is only about the time of day that's shown.** String Heron
  Dam–Thornby in year 1, run to year 30 and choose Night. The engineer says just that, though both
  towns are short by day, and by 7.4 MW that evening.
- **At 320 pixels wide, Run the year runs off the screen.** The page is then 342 wide. It fits at 344.

### What was tried

- **The site as `stet release` writes it,** in Chromium. It built, and passed its proofs and tests.
  On 60 drawn games, its profit for each of 933 years matched the native code's to the dollar. The
  winning game ended on the ticket's figures. Memory grew by under 1 MB over 1,200 changes of plan.
- **The preview's notes,** on 4,305 affordable plans for drawn companies, and on all 3,324 single
  changes to the winning game, year by year. None called scrapping a cutback, or promised a payback
  with no gain, and none of the drawn ones blamed a line on another network. In 56,000 flows, a site
  with 0.5 MW or more stranded always ran harder once the lines' limits were lifted.
- **Doing things twice.** A double click on Build, Go ahead, Discard or Take it down acts once. On a
  +, it plans the line and also zooms the map. A double tap on Play again doesn't erase the game,
  even where Start over opens under the finger.
- **The browser.** Blocked storage (the game goes on, with a warning), a slow script, Back after
  another tab's moves, the timeline after Undo and New game, and scrolling a phone from its map,
  upright or on its side. Shortcuts from the timeline and the storm's switch, and Ctrl+Z on a Russian
  keyboard. Ctrl+Shift+Z doesn't undo.

Not tried: any browser but Chromium, a real phone or contrast theme, and a screen reader.
