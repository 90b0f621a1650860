# Pylons Over the Hills

Run a rural power company for thirty years. You start with one dam and one village, and electricity
divides among every line that you string, so an expensive new one can overload an old one.

Press a blue **+** on the map to plan a line, or select a place to add generators. The map then
shows the flows with your plan, and the preview gives its effect on this year and on the thirtieth.
Build it or discard it, and run the year. Drag along the timeline to see any later year first. Wires
sag as they fill, and turn red when they're full. In a storm year, a switch on the map shows the
days when a line is down. The aim is to end with all eight towns fully lit, 100,000 people with
light and $300M in the bank. The game is saved in your browser.

A player needs a recent browser with JavaScript and WebAssembly turned on. Without either, the page
says so in place of the game, and leaves the save alone. It's written in Stet, whose pages are
experimental and need Safari 16.4, Chrome 109 or Firefox 121. It has only been tried in Chromium.

    stet run --watch    # serves it at http://127.0.0.1:8080 (needs Node 22.15 or later)
    stet test           # a few of the tests need Chromium, as do all that --scripts adds
    stet prove
    stet release        # writes the site to site/dist

## Trade-ins

- When a purchase puts a different kind of wire on a route that has a line, a quarter of the old
  wire's price comes off the new one's. That's its full price for the route, however old it is and
  whatever was paid for it.
- Only the wire that's built counts, so trying several kinds in one plan earns nothing more. Taking
  a line down and choosing another wire in the same plan is an ordinary trade-in.
- The wire buttons, the preview's list and the Build button show the price after the trade-in, and
  that's what the company must be able to afford. The list also says how much each takes off.
- A line that's only taken down brings nothing, and nor does a scrapped generator. Upkeep and a
  storm's repair go by the full price.
- A trade-in never takes off more than the new wire's price, because building never makes money.
  That only affects timber in place of great pylons, which costs $0, even for an overdrawn company.
  What's left of the quarter isn't paid out, or taken off the rest of the plan.

## Storms

- **Which line falls.** A storm comes in years 9, 13, 20 and 29, after that year's purchases. It
  fells the timber or steel line whose loss would leave the least power reaching towns that evening.
  Lines within 10 kW of the worst are tied, and the longest of those falls, then the first by its
  name on the page. Great pylons never fall, so a storm may fell nothing.
- **While it's down.** Timber is down for 60 of the year's 365 days, and steel for 30. On those days
  all the usual rules apply, as if the route had no line. It then returns by itself, and its upkeep
  never stops.
- **Money.** Bills and fuel count both kinds of day, and are rounded down once for the year. The
  repair costs a tenth of the line's price. Each town is paid $200 for each whole unit by which its
  storm days, taken together, fall short of as many ordinary days. A town that gains is billed for
  it, and offsets no other's loss. Both costs come out of profit, and may overdraw the company.
- **Growth.** In a storm year, a town grows by its people with light on the ordinary evening or the
  storm's, whichever is fewer. "People with light" always means the ordinary evening.

## The rules that it keeps

These are proved, for every network and every company, on ordinary days and a storm's alike:

- The power entering each junction equals the power leaving it, to the watt.
- Each year is run on just the company's own lines and generators, for its own people, in that year.
  No line carries more than its wire is rated for, and a route with no wire carries nothing. No
  generator makes more than its rating or the weather allows, and no town gets more than it wants.
- A town gets at least what its own diesel sets can make, or its whole demand if that's less, to the
  watt and at every time of day. No town is short while more power leaves it than arrives.
- A line falls only in a storm year, and then just one does, unless there's no timber or steel. It's
  the worst to lose, with ties settled as above. Working out each line's loss is only tested.
- A fallen line carries nothing. It's down for 60 days or 30, and nothing else about the grid
  changes on those days.
- Every town has exactly one bill, of $70 for each whole megawatt-hour that reached it in the year,
  and no power is delivered anywhere else. Sales are just those bills.
- Each town is paid $200 for each whole unit by which its year falls short of one with no storm,
  whatever other towns gain. No unit is both billed and compensated.
- Profit is sales, less fuel for what each generator made, less upkeep at 4% of the full price of
  what the company owns, less compensation, less a tenth of any fallen line's full price.
- The cash is always the starting cash, plus each year's profit, less what was spent.
- A purchase gives the company what it ordered, and changes nothing else but the bank. It costs the
  plan's quoted price, which is the full price of just what's new, less the trade-ins set out above.
- A purchase never makes money, runs up a debt or puts more generators on a site than it holds. It's
  refused only if it costs too much, wouldn't fit or comes after year 30, and then changes nothing.
- A year's flows, bills and profit follow from the company's lines, generators and people, and the
  year. What was paid for anything, with or without a trade-in, has no part in them.
- A town's people have light in proportion to how much of its ordinary evening's demand is met. It's
  fully lit just when all of that demand is met.
- Each year a town grows by 4% to 6% of its people with light, rounded down. If a storm's evening
  leaves fewer with light, it goes by those. A town that's dark on either evening never grows, and
  no town shrinks.
- A preview comes true. If the company buys the plan and then nothing more, every year's flows,
  fallen line, bills and cash are exactly the preview's.
- A preview finds just the lines that its plan fills sooner, or that fill only with it, soonest
  first. Each has the year when it's first full on an ordinary day, with the plan and without.
  Reading a flow as full, putting that list into sentences and the preview's other notes, such as
  when the plan pays for itself, are only tested.
- The engineer is left with nothing to report only if, at all three times of day, no town that the
  company has reached is short and no power is stranded, and never in a storm year. Working out
  what's stranded, and that the page says "All's well" just then, are only tested.
- When a saved purchase is replayed, the company gets what it ordered, or else it's unchanged and
  the purchase is listed as refused, with its year. That a reload replays every move, and leaves out
  only what the rules refuse, is only tested.
- New game and Play again erase the game only once the player has said yes in a dialog. Undo doesn't
  ask, and can take back every move, one at a time.
- Dismissing a notice writes to the save only if that still holds text that can't be read. Browsers
  have no lock for this, so it would miss another tab's save from the last few milliseconds.

The proofs have these limits:

- They don't cover the solver, which decides how much each generator makes and each line carries.
  A network whose lines carried nothing would satisfy them.
- Apart from the dialog and what a dismissal writes, they don't cover the page: its controls, its
  saving or what it shows.
- They take the tables of prices, places and routes as given, and don't rule out a crash.

So these are only tested. A "model" here is a second, simpler version of the rules, written for the
tests, and "drawn" means made at random.

- Current divides by resistance. Generated networks are compared with a separate slow model, and
  checked against Ohm's law.
- Every town gets at least its network's fraction of its demand, as set out below. A separate solver
  works out what each is owed, on small networks, on drawn valleys and in their storms. Another test
  checks that a town is only dark when its network has no power beyond the diesel that other towns
  need.
- How much power a line's loss would cost, which a plain model works out afresh. A storm's flows are
  compared with those of the same company with the line taken down.
- Cheaper generators run first, even before a town's own diesel, and are cut back only for a full
  line. The whole dispatch is compared with the best one by the rules below, which that solver
  finds. Other tests try each side of the $100,000 rule, and how a shortage is shared.
- How much a town wants, and how the hour and the year's events change output and the price of fuel.
- That the page previews and buys the plan that the player made, and that Undo and a reload bring
  back the right company. Drawn games with upgrades and removals are compared with a plain model,
  both in the rules and through the page's controls.
- That the preview's sentences name just the lines that a plan fills sooner, in the right years and
  order. They're read back and compared with the plain model, on drawn companies and plans.
- That the wire buttons, the preview's list and the Build button show the quoted prices and
  trade-ins. They round them as they do the bank, to $1k, or from $1M up to $0.1M.
- That a save that can't be read gets its notice, and that a reload brings it back only until it's
  settled, through drawn play in two tabs.
- That the notice of refused purchases counts all those in the save, which is compared with the
  plain model on drawn saves.
- That a place or a route comes into view when it takes the keyboard's focus, and that pressing one
  doesn't move the map.
- That a held key counts once, and that a tab that missed another's moves doesn't save over them.
- What the page shows, including stranded power, the goals and the engineer's notes. It rounds power
  to 0.1 MW. Page tests read back its figures, tables, bars, sag and lit houses. On drawn companies,
  the advice on a shortage is tried out, the times of day that are said to have trouble are checked,
  and the notes for a later year are compared with those given when it comes.
- What the storm's switch shows, and what the engineer and the preview say of a storm.
- That a phone's map opens large enough to read, and that the timeline's labels don't overlap.
- That in Chromium's dark and light high-contrast themes, the words, icons, bars and chosen buttons
  stand out on eight screens, the timeline's legend matches its bars, and the shown year is marked.
- That a browser which can't start the game is told what it needs, and that no other is.

A saved game is checked as it's read, and replayed under today's rules, with storms and trade-ins.
One that can't be read starts a new game, with a notice that stays until it's dismissed or another
game takes its place. Dismissing it, or starting over, marks the damaged text as known, so a reload
doesn't bring the notice back, unless the browser refuses to store that. A save that's damaged later
gets a notice of its own.

A purchase that the rules refuse is skipped, and a notice says how many were, and the year of the
first. They stay in the save until Undo or New game removes them, so that notice returns after a
reload, even if it was dismissed.

A plan isn't saved until it's built, so a reload or a move in another tab drops it. In a tab that
missed another's moves, the next move only brings it up to date.

## Choices that the brief left open

- Lines follow 31 surveyed routes and lose no power. Flows use the usual linear ("DC") model, with
  resistance as each line's weight.
- A year's 365 days are alike, but for a storm's, and each has a day, an evening and a night.
  Storms, droughts and other events come in fixed years, so there's no luck in it.
- By day, evening and night, a town is owed what its own diesel sets can make, up to its demand, or
  its network's fraction of its demand if that's more. The fraction is a quarter, or if the lines
  and generators can't manage that, the largest that all the network's towns can get at once. The
  smelter is part of Slatewell's demand. What's owed is delivered even if less then gets through in
  all, or the fuel costs more. The sets needn't run if cheaper power can get there.
- Beyond that, the company counts each unit (MWh) that it delivers as worth $100,000, and gets the
  most from that worth less its fuel. So it runs diesel at a loss to keep lights on, and delivers
  all that it can unless a further unit would add over $100,000 to the fuel bill. That takes a full
  line, and is rare.
- Behind a full line, it may hold one town to what it's owed if more power then reaches the others.
  Otherwise, a shortage is shared out a quarter of each town's demand at a time, even if that costs
  up to 3 cents a unit more. Towns take each quarter in the order of their bills, and what they're
  owed counts toward their quarters.
- A town's people have light in proportion to how much of its evening demand is met, and it grows
  by 4% to 6% of those people each year, unless a storm leaves fewer with light.
- The storm's switch stays on as you look ahead or build, and goes off when a year is run. Bills,
  goals and the preview are for whole years, so they don't follow it. Nor does the figure for what
  a selected line's loss would cost, which is for the ordinary evening that a storm chooses by.
- The engineer says that a town would lose power in a storm if it would be compensated, or would get
  at least 1 kW less at some time of day. Warnings that a line will fill or a town will go short are
  about ordinary days.
- The preview names every line that would first be full in an earlier year with the plan, or only
  with it, even one that the plan strings or changes. The soonest come first. Lines share a sentence
  if they fill at once, or if their years match both with the plan and without.
- The engineer's notes are about the time of day that's shown. If there are none, the engineer names
  each time of day in that year when a town that the company has reached is short, and each when
  power is stranded. Only if there's no such time is all said to be well.
- Power is "stranded" if a generator has it to spare while its network is short or runs dearer ones.
- In a high-contrast theme, the map keeps its own colors and the rest takes the theme's. On the
  timeline, demand is hollow, sales are solid and the forecast is gray, and the year that's shown is
  outlined. A plan's gains stay blue, and its losses red.
- A line counts as full within 0.01% of its limit.
- Taking things down is free. Losses can overdraw the company, which then can't buy anything that
  costs money. The engineer goes by the bank as it stands in the year that's shown, before that year
  is run.
- Undo goes back through the plan, and then through purchases and years, all the way to the start.
  Discarding a plan is one of its steps. There's no Redo.

## The code

The game is under site/src. site/index.html has the sentence for a browser that can't start it, and
test/ has scripts that open the built site in Chromium with settings that page tests can't change.

- power/ knows nothing of the game. A linear program proposes the flows in floating point, and
  flow.stet follows it in whole watts, by steps that can't unbalance a junction or pass a limit.
  The linear program runs as Wasm, since a preview with every route strung solves over 200 of them.
- rules/ has the valley, the prices, the storms, the bills, the company and its forecasts.
- power/best.tests and rules/model.tests are the slow models that the tests compare with. Keep them,
  and the claims' spec functions, apart from the code that they check.
- game.stet has the page's state, and map/ and panels/ draw it.

It uses Stet's look, icons, data tables, zoomable frame, tabs, dialogs and shortcuts. It leaves out
extra/undo, since a saved game is a list of moves and Undo just drops the last, even after a reload.
It leaves out toasts and tooltips, since its notes and figures have to stay in view, and on a phone.
Notices about a save are the look's alerts, since a toast would cover controls while it stayed.
