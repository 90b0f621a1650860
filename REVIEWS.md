# Reviews

## 2027-01-08, at c4bd8d5 (after trade-ins)

One small bug. Nothing was found wrong in flows, bills, prices or previews, and no game was lost.

### Bug

**The notice of an unreadable save comes back after it's dismissed, and after New game.**

- Input: set the browser's saved `game` to the text `[nonsense`, and open the page. Press New game
  and Start over, or press Dismiss. Then reload.
- Right answer: no notice. README.md says that it "stays until it's dismissed or another game takes
  its place", and only has the notice of refused purchases return after a reload.
- What it did: the notice went, and after the reload it again said "Your saved game couldn't be
  read, so a new game has begun." The save was still `[nonsense`. Running a year does end it.

### For the owner to decide

- **Timber in place of great pylons gets less than the ticket's quarter.** On Heron Dam–Alderby a
  quarter is $2.7M, and $1.2M comes off. A plan that also strings Alderby–Millbeck still costs that
  line's whole $1.8M. This is README.md's open question. Taking the remainder off the rest of a plan
  wouldn't make money, so it could be allowed even if paying it out isn't.
- **A goal can look met when it isn't.** The winning game, with enough wasted in year 30 to end on
  $299,989,842, shows "$300.0M of $300.0M" and gives two stars. The page has no exact figure for the
  bank, so the player can't see why. Any bank from $299,950,000 up rounds to the same figure.
- **Undo can erase a whole game without asking.** After one purchase and three years, four presses
  of Ctrl+Z left an empty save, and there's no Redo. A held key does count once.
- **Trade-ins can change which of an old save's purchases are built.** Save the ticket's case 5,
  which used to be refused, and then timber on Alderby–Kingsmead, which used to be built. Now the
  first is built and the second is left out. The notice counts it, but doesn't say which it was.

### What was tried

- **The solver,** on 2,800 drawn companies, at every time of day to year 30 (over 200,000 flows, and
  their storms). The whole-watt flows followed the solver's, no town was left a few watts short, and
  power was never stranded without a full line. Another 9,600 flows matched the slow model's best
  and fairest. A drawn purchase for each company gave no repeated note, and none due to rounding.
- **The proved rules, in Chromium.** All six changes of wire had the right price, trade-in and bank.
  A preview made in year 18 matched the books, bills and map of each of the 13 years when it came.
  The books added up, and all 16 junctions balanced in two storms.
- **The page.** A plan with all 31 routes (under 0.3 s a step), whether any + or tag is covered, six
  window sizes, every stop of the timeline, and sorting by a storm's column and then leaving that
  year. Enter held on Undo and on New game, a double click on New game, and shortcuts in a dialog.
- **Saves.** Two tabs, a move in one while the other had a plan, cleared storage, a damaged save,
  a refused purchase, and Undo back to the start.

Not tried: any browser but Chromium, and the site as `stet release` writes it.
