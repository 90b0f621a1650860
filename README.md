# Pylons Over the Hills

Run a rural power company for thirty years. You start with one dam and one village, and electricity
divides among every line that you string, so an expensive new one can overload an old one.

Press a blue **+** on the map to plan a line, or select a place to add generators. The map then
shows the flows with your plan, and the preview gives its effect on this year and on the thirtieth.
Build it or discard it, and run the year. Drag along the timeline to see any later year first. Wires
sag as they fill, and turn red when they're full. The aim is to end with all eight towns fully lit,
100,000 people with light and $300M in the bank. The game is saved in your browser.

It's written in Stet, whose pages are experimental, and has only been tried in Chromium.

    stet run --watch    # serves it at http://127.0.0.1:8080 (needs Node 22.15 or later)
    stet test           # a few of the tests need Chromium
    stet prove
    stet release        # writes the site to site/dist

## The rules that it keeps

These are proved, for every network:

- The power entering each junction equals the power leaving it, to the watt. The page rounds each
  figure to 0.1 MW.
- No line carries more than its limit, no generator makes more than it can, and no town gets more
  than it asked for. Working out those limits from the purchases and the weather is only tested.
- A town's bill is $70 for each whole megawatt-hour that reached it in the year, and nothing more.
- The cash is always the starting cash, plus each year's profit, less what was spent. A purchase
  takes just its quoted price and never runs up a debt, and one that's refused changes nothing. The
  prices, running costs and upkeep themselves are only tested.

These are only tested:

- Current divides by resistance. Generated networks are compared with a separate slow model, and
  checked against Ohm's law.
- Cheaper generators run first, and are cut back only for a full line. Likewise, a town goes short
  only if no spare power can get to it. (A network that delivered nothing would satisfy the proofs.)
- A preview is just what happens after buying, and towns grow only when they have light.
- What the page shows. Page tests read back its figures, tables, bars, sag and lit houses.

## Choices that the brief left open

- Lines follow 31 surveyed routes and lose no power. Flows use the usual linear ("DC") model, with
  resistance as each line's weight.
- Each year is 365 alike days, of a day, an evening and a night. Droughts and other events come in
  fixed years, so there's no luck in it.
- The company counts each unit (MWh) that it delivers as worth $100,000, and gets the most from that
  worth less its fuel. So it runs diesel at a loss to keep lights on, and delivers all that it can
  unless a further unit would add over $100,000 to the fuel bill. That takes a full line, and is
  rare: in 200,000 drawn networks, the most that it held back was about 10 kW.
- Behind a full line, it may leave one town dark if more power then reaches the others. Otherwise, a
  shortage is shared out a quarter of each town's demand at a time, even if that costs up to 3 cents
  a unit more.
- A town's people have light in proportion to how much of its evening demand is met, and it grows
  by 4% to 6% of those people each year.
- Power is "stranded" if a generator has it to spare while its network is short or runs dearer ones.
- A new wire costs its full price, whatever it replaces. Taking things down is free, with no refund.
  Losses can overdraw the company, which then can't buy anything.
- Undo goes back through the plan, and then through purchases and years, all the way to the start.

## The code

Everything is under site/src.

- power/ knows nothing of the game. A linear program proposes the flows in floating point, and
  flow.stet follows it in whole watts, by steps that can't unbalance a junction or pass a limit.
- rules/ has the valley, the prices, the bills, the company and its forecasts.
- game.stet has the page's state, and map/ and panels/ draw it.

It uses Stet's look, icons, data tables, zoomable frame, tabs, dialogs and shortcuts. It leaves out
extra/undo, since a saved game is a list of moves and Undo just drops the last, even after a reload.
It leaves out toasts and tooltips, since its notes and figures have to stay in view, and on a phone.
