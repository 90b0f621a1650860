# Pylons Over the Hills

This is a game in which you run a rural power company for thirty years. You start with $8M, one dam
and a line to one village, and you buy generators and string lines to light the rest of the valley.
Electricity divides among all your lines, so an expensive new one can overload an old one. The aim
is to end with all eight towns fully lit, 100,000 people with light and $300M in the bank.

A player needs a recent browser with JavaScript and WebAssembly turned on. Without either, the page
says so in place of the game, and leaves any saved game alone. It's written in Stet, whose pages are
experimental and need Safari 16.4, Chrome 109 or Firefox 121.

## Play a first year

With Stet and Node 22.15 or later installed, run this and open http://127.0.0.1:8080.

    stet run --watch

1. Press the blue **+** between Alderby and Kingsmead. That plans a line on timber poles, and the
   map shows the flows with it. Wires sag as they fill, and the dam's turns red, because it's full.
2. Read the preview. It gives "$309k → $2.9M" for this year's profit, "2,400 → 8,000" for people
   with light, and "$54.8M → $104.7M" in the bank after year 30.
3. Press **Build for $1.4M**, and then **Run the year**. The page now shows year 2, $9.5M in the
   bank, $3.0M of profit and 7,843 people with light.

From there, select a place to add generators, or a line to change its wire. Drag along the timeline
to see a later year before it comes.

## The rules

### The valley

Lines follow 31 surveyed routes, on timber poles, steel masts or great pylons. Each site holds a few
generators of one kind, and a town's are diesel sets. A *network* is a group of places that lines
join together.

A year's 365 days are alike, except in a storm, and each has a day, an evening and a night. Storms,
droughts and other events come in fixed years, so there's no luck. The smelter that opens in year 15
is part of Slatewell's demand. The figures are in valley.stet, catalog.stet and calendar.stet, in
site/src/rules.

### How power flows

- Power divides among lines by their resistance, as in the usual linear ("DC") model. Lines lose
  none, so the power entering each junction equals the power leaving it, to the watt.
- No line carries more than its wire's rating, and a route with no wire carries nothing. A line
  counts as *full* within 0.01% of its rating.
- No generator makes more than its rating or the weather allows, and no town gets more than it
  wants.
- Cheaper generators run first, even before a town's own diesel, and are cut back only for a full
  line. A generator's spare power is *stranded* if its network is short or runs dearer ones.

### Money

- A *unit* is one megawatt-hour. Each town gets one bill a year, of $70 for each whole unit that
  reached it, and no power is delivered anywhere else.
- A year's profit is those bills, less the fuel for what each generator made, less upkeep, less any
  storm's costs. Upkeep is 4% of the full price of all that the company owns.
- The bank holds the starting cash, plus each year's profit, less what was spent. Losses can
  overdraw it, and the company then can't buy anything that costs money.
- A year's flows, bills and profit follow from the company's lines, generators and people, and the
  year. What was paid for anything has no part in them.

### Light and growth

A town's people have light in proportion to how much of its ordinary evening's demand is met, and
it's *fully lit* when all of that is met. Each year it grows by 4% to 6% of its people with light,
depending on the town and rounded down. If a storm's evening leaves fewer with light, it grows by
those instead. So a town that's dark on either evening doesn't grow, and no town shrinks.

### Buying

- A purchase gives the company just what it ordered, and costs the full price of what's new, less
  any trade-ins. It's refused only if it costs too much, wouldn't fit a site or comes after year 30,
  and then it changes nothing. It never makes money or runs up a debt.
- Taking down a line or scrapping a generator is free, and brings nothing back.
- Putting a different wire on a route that has a line is a *trade-in*. A quarter of the old wire's
  full price for the route comes off the new one's, however old it is and whatever was paid for it.
- Only the wire that's built counts. Trying several kinds in one plan earns nothing more, and taking
  a line down and choosing another wire in the same plan is an ordinary trade-in.
- A trade-in never takes off more than the new wire's price. That only affects timber in place of
  great pylons, which costs $0, even for an overdrawn company. The rest of the quarter isn't paid
  out, or taken off the rest of the plan.

### Sharing out a shortage

1. At each time of day, a town is *owed* what its own diesel sets can make, up to its demand, or its
   network's fraction of its demand if that's more. The fraction is a quarter, or if the lines and
   generators can't manage that, the largest that all the network's towns can get at once. What's
   owed is delivered even if less then gets through in all, or the fuel costs more. No town is short
   while more power leaves it than arrives.
2. Beyond that, the company counts each unit that it delivers as worth $100,000, and gets the most
   from that worth less its fuel. So it runs diesel at a loss to keep lights on, and delivers all
   that it can unless a further unit would add over $100,000 to the fuel bill, which takes a full
   line and is rare. Behind a full line, it may hold one town to what it's owed if more power then
   reaches the others.
3. Otherwise a shortage is shared out a quarter of each town's demand at a time, even if that costs
   up to 3 cents a unit more. Towns take each quarter in the order of their bills, and what they're
   owed counts toward their quarters.

### Storms

- A storm comes in years 9, 13, 20 and 29, after that year's purchases. It fells the one timber or
  steel line whose loss would leave the least power reaching towns that evening. Lines within 10 kW
  of the worst are tied, and the longest of those falls, then the first by its name on the page.
  Great pylons never fall, so a storm may fell nothing.
- Timber is down for 60 days, and steel for 30. On those days all the usual rules apply, as if the
  route had no line. It then returns by itself, and its upkeep never stops.
- Bills and fuel count both kinds of day, and are rounded down once for the year.
- The repair costs a tenth of the line's full price. Each town is also paid $200 in compensation for
  each whole unit by which its storm days, taken together, fall short of as many ordinary days. No
  unit is both billed and compensated. A town that gains is billed for it, and offsets no other's
  loss.

### The preview and the engineer

- A *plan* is a purchase that you haven't made yet, and it has to be built or discarded before the
  year is run. Its preview comes true: if you buy it and nothing more, every year's flows, fallen
  line, bills and cash are exactly the preview's.
- The wire buttons, the preview's list and the Build button show prices after trade-ins, which is
  what you must be able to afford. The list also says how much each trade-in takes off.
- The preview names every line that would first be full in an earlier year with the plan, or only
  with it, even one that the plan strings or changes. The soonest come first. Lines share a sentence
  if they fill at once, or if their years match both with the plan and without.
- The engineer's notes are about the time of day that's shown, and what lies ahead. If there are
  none, the engineer names each time of day in that year when a town that the company has reached is
  short, and each when power is stranded. All is well only if there's no such time, and never in a
  storm year.
- The engineer goes by the bank as it stands in the year that's shown, before that year is run.
- The engineer says that a town would lose power in a storm if it would be compensated, or would get
  at least 1 kW less at some time of day. Warnings that a line will fill or a town will go short,
  there and in the preview, are about ordinary days.

### The page

- The bank and the prices of purchases are rounded to $1k, or from $1M up to $0.1M. Power is rounded
  to 0.1 MW, though a note gives less than that in kW.
- In a storm year, a switch on the map shows the days when a line is down. It stays on as you look
  ahead or build, and goes off when a year is run. Bills, goals and the preview are for whole years,
  so they don't follow it. Nor does what a selected line's loss would cost, which is for the
  ordinary evening.
- A place or a route comes into view when it takes the keyboard's focus, but pressing one doesn't
  move the map. A key that's held counts once.
- In a high-contrast theme, the map keeps its own colors and the rest takes the theme's. On the
  timeline, demand is hollow, sales are solid, the forecast is gray and the year that's shown is
  outlined. A plan's gains stay blue, and its losses red.

### Saving and Undo

- The browser saves your *moves*, which are your purchases and the years that you've run. They're
  checked as they're read, and replayed under today's rules. A plan isn't saved until it's built, so
  a reload or a move in another tab drops it. In a tab that missed another's moves, the next move
  only brings it up to date.
- Undo goes back through the plan's steps, of which discarding it is one, and then through the
  moves, one at a time, all the way to the start. It doesn't ask, and there's no Redo. New game and
  Play again erase the game only once you've said yes in a dialog.
- A saved purchase that the rules refuse is skipped, and a notice says how many were, and the year
  of the first. They stay in the save until Undo or New game removes them, so that notice returns
  after a reload, even if it was dismissed.
- An unreadable save starts a new game, with a notice that stays until it's dismissed or another
  game takes its place. Dismissing it, or starting over, marks that text as known, so a reload
  doesn't bring the notice back. A dismissal writes to the save only if that's still unreadable. A
  save that becomes unreadable later gets a notice of its own.

## Known limits

- A preview doesn't warn that a plan will overdraw the company in a later year.
- A bank from $299,950,000 up shows as "$300.0M of $300.0M", even while it's short of the goal.
- On a screen 320 pixels wide, the page is 342 wide, and Run the year runs off its edge.
- If the browser refuses to store the mark on an unreadable save, its notice returns after a reload.
  Browsers have no lock on storage, so a dismissal could also miss another tab's save from the last
  few milliseconds.
- The game has only been tried in Chromium.

## What is proved

These rules are proved for every network and every company, on ordinary days and a storm's alike:

- Every junction balances, and no line, generator or town passes its limit.
- A town gets what it's owed for its own diesel, and isn't short while it sends power on.
- Each year is run on just the company's own lines, generators and people, in that year.
- Bills, compensation, fuel, upkeep, repairs, profit, the bank, light and growth are as given above.
- Purchases, their prices, trade-ins and refusals are as given above.
- A storm fells the right line, in the right years and for the right days, and changes nothing else
  about the grid. Working out each line's loss is only tested.
- A preview comes true, and finds just the lines that its plan fills sooner, with their years and in
  order. Reading a flow as full, and all of the preview's sentences, are only tested.
- The engineer has nothing to report only when all is well. Working out what's stranded, and that
  the page says "All's well" just then, are only tested.
- A saved purchase that's replayed is either carried out, or else changes nothing and is listed as
  refused, with its year. That a reload replays every move, and leaves out only what the rules
  refuse, is only tested.
- Starting over needs a yes in the dialog, and a dismissal writes only over unreadable text.

The proofs don't cover the solver, which decides how much each generator makes and each line
carries, so a network whose lines carried nothing would satisfy them. Apart from the last item, they
don't cover the page's controls, its saving or what it shows. They take the tables of prices, places
and routes as given, and don't rule out a crash.

## What is only tested

A *model* here is a second, simpler version of the rules, written for the tests, and *drawn* means
made at random.

- The solver is compared with models on drawn networks, for how power divides, each network's
  fraction and which generators run. Other tests try each side of the $100,000 rule, and the sharing
  by quarters.
- A model works out each line's loss afresh, and a storm's flows are compared with those of the same
  company with the line taken down.
- Examples check what a town wants, and how the hour and the year's events change output and fuel.
- Drawn games are compared with a model, in the rules and through the page's controls. That covers
  plans, Undo, reloads, refused purchases and the preview's sentences on lines that fill.
- The engineer's advice is tried out on drawn companies, and an unreadable save in drawn play by two
  tabs.
- Page tests cover the rest of what the page shows and does. They also check that a phone's map
  opens large enough to read, and that the timeline's labels don't overlap.
- Scripts check the high-contrast themes, and what a browser that can't start the game is told.

## The code

    stet test             # some of the tests need Chromium
    stet test --scripts   # also runs test/, which opens the built site in Chromium
    stet prove
    stet release          # writes the site to site/dist

The game is in site/src, where x.tests has the tests of x.stet. The sentence for a browser that
can't start it is in site/index.html.

- **power/** is the solver, and knows nothing of the game. A linear program proposes the flows in
  floating point, and flow.stet follows it in whole watts, by steps that can't unbalance a junction
  or pass a limit. The linear program runs as Wasm, since a preview can solve over 200 of them.
- **rules/** builds up a year. works.stet has what the company owns and what it costs, day.stet has
  one day's flows, and storm.stet fells a line. year_flows.stet holds both kinds of day,
  account.stet has one town's year, and report.stet has the books. company.stet runs the years,
  replay.stet plays a list of moves, and outlook.stet looks ahead.
- **advice/** writes the preview's notes and the engineer's.
- **save.stet** has the saved moves, other tabs and the two notices. **what_if.stet** has the plan's
  steps and the look ahead, which any move drops. **game.stet** works out what's shown from those.
- **app.stet**, **map/** and **panels/** draw the page.
- **player.tests** has the helpers that drive a page, and **rules/samples.tests** those that need
  none.

The slow models are power/best.tests, rules/model.tests and `settled` in power/dispatch.tests. Keep
them, and the claims' spec functions, apart from the code that they check, or one slip would change
both.

The page uses Stet's look, icons, data tables, zoomable frame, tabs, dialogs and shortcuts. It
leaves out extra/undo, since Undo just drops the last saved move, even after a reload. It leaves out
toasts and tooltips, since its notes and figures have to stay in view, even on a phone, and a toast
that stayed would cover controls.
