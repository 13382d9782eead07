# Timber Haul Road Planner

This is a web page for a plantation's harvest planner, who has to decide which road works are worth
their price. The planner draws the stands, junctions, mills and roads. The page picks a truck and a
route for each harvest, counts the loads on each road, and shows which upgrades would pay for
themselves, and when. It has no server, and keeps the plan in the browser.

## Try it

Run `stet run --watch`, and open http://127.0.0.1:8080. The page opens on an invented plantation.

1. The **Total** over the map is **$917,906**. Of that, $143,500 is Black Gully's timber, which has
   no route, since its dirt track closes in the rains.
2. Flip the purple switch **65 t bridge** on River Road. Larger trucks can now cross it, so
   everything is rerouted, and the total falls to **$891,220**.
3. Press **Use this mix**. That switches on the upgrades that have the lowest total together, which
   here adds gravel on Midland Track and Gully Track. The total is now **$803,482**.

To plan your own estate, choose **New** and then **Blank map**, and draw with the tools over the
map. Pick a stand to set its tonnes, year, season and mill, and to see what each truck would cost or
what stops it. Pick a road to set its length, surface and bridge, and to propose building it,
resurfacing it or strengthening its bridge. The trucks and prices are invented too, so put in your
own under **Trucks**, and set the interest rate under **Years**. **Download** saves the plan as a
file, or the result as a spreadsheet, and **Help** lists the keys.

## What is proved, and what is only tested

The arithmetic is proved for every plan. No loaded truck is sent over a bridge that's too weak or a
road that's closed, loads are rounded up, each stand gets its cheapest haul, each upgrade is charged
once, and a mix that the search calls the best is the best. The rules below say exactly what's
proved of each subject. **A rule that isn't listed as proved is only tested.**

The proofs stop in these places:

- They start from the plan as it's stored, and end at the figures. That a click or an entry makes
  the edit that was meant is only tested, and so is all that the page and the spreadsheet show,
  including whether the mix is called the best and that the advice keeps up with the plan.
- They say that an answer is right, and not that there will be one. The page could still hang, or
  stop at a sum that's too large to hold. Tests try entries at their limits. That the search for the
  best mix ends is only tested.
- With interest, every figure after year 1 relies on its factor's digits. Those are only tested, by
  comparing all 7,530 factors with exact fractions.
- The proofs of the best mix trust Stet's own account of how its lookup tables and pages behave.
  They compare it only with settings whose totals aren't too large to hold.

Two rules are checked as the page runs. Entries and files are checked against each quantity's range.
Each plan is checked to be sound before it's saved, and an edit that fails is stopped, even one from
a field or from Undo. The compiler checks that nothing is saved in another way.

The page tests read the figures, tables and map back. Slow, plain models check the stands' costs by
trying every route, their roading by handing out the odd dollars one at a time, the Years table by
writing down every payment, and the valleys by trying every set of places.

## The rules

### Trucks and routes

There are two seasons, and only dirt closes in the rains. Mills take any amount, and trucks may
drive through other stands and mills. A stand has one truck size and one route, on its own year's
roads. Each load pays for its handling, and for the drive out and back by the same roads. A stand's
cost is rounded to the nearest dollar.

A bridge holds exactly its limit, and trucks are weighed full, even for a last, small load. To load
a truck lighter, copy it and lower its payload, as the page says under Trucks.

These are proved:

- No loaded truck is sent over a bridge that's too weak for the truck and a full load together, over
  a dirt road in the rains, or over a proposed road that's switched off. None relies on an upgrade
  before the year when it's ready.
- Loads are whole numbers, rounded up. They carry the whole harvest, and one fewer wouldn't.
- Every stand is either hauled or stranded, and is counted once. It's stranded only if it has no
  legal route, so it's hauled even if that costs more than its timber is worth.
- A route is unbroken, has no loop, and ends at a mill, which is the stand's own if it's bound for
  one.
- No other truck and legal route would cost a stand less. The search for a route always ends.
- A road's count is the number of times that a loaded truck crosses it, in either season or both,
  and in one year or all.
- The tables and the spreadsheet are given each stand's own name, tonnes, year, truck, loads and
  cost, and each road's length, finished bridge limit and counts for all years.

These are only tested:

- If two trucks tie, the one that's listed first is sent.
- A truck that's barred says why, and names any year that it has to wait for. One that has to go
  round also says when an upgrade is ready, if the finished roads would give it a cheaper way.
- The rest of each row is right, such as a route's distance and its mill's name. So are the stands
  that are named as using a road, a junction or a mill.

### Years and totals

Years run from 1 to 30, and interest from 0 to 25%. Years start at 1, and upkeep and interest at 0.
Year Y's *factor* is 1 / (1 + rate)^(Y − 1), to four places. A payment's *value today* is the
payment times its year's factor, to the nearest dollar, and halves round up. The totals, savings,
upgrades' costs, gains and best mix are values today, and a stand's truck costs are as paid.

These are proved:

- The total is the stands' haul costs, the timber lost and the upgrades that are on.
- The timber lost is what the stranded stands are worth, each to the nearest dollar, at the price
  that's set under Trucks. Without that, a road to a cut-off stand would only add cost.
- Each upgrade that's on is charged exactly once, however many stands use it, and even if none does
  or its road is already that good. It pays its price in its own year, and upkeep in each year from
  then through the last harvest, hauled or stranded. There's no upkeep if that harvest is earlier,
  or if there are no stands. A stand of 0 t is still a harvest.
- Each stand's cost or loss, each price and each year of upkeep is rounded by itself. Its value
  today is never more than the payment, and is the same in year 1 or with no interest.
- The Years table's values today add up exactly to the total, and no year is listed twice.

These are only tested:

- The Years table has a row, with its own figures, for each year that has a harvest or a payment of
  more than $0.
- The spreadsheet says that its figures are values today, in a note beside their headings.

### Upgrades

An upgrade has a price, a yearly upkeep and a year when it's ready. One that's on counts from the
start of that year, and until then it's as if off. A road may have rival upgrades, and the best of
those that are on counts. An upgrade *gains*, or pays for itself, if it saves more than its price
and upkeep, over the harvests that are on the map.

These are proved:

- A switch changes nothing in the plan but itself.
- Each upgrade is listed once. What it saves is the fall in haul cost and timber lost, and what it
  gains or loses is exactly the difference that it makes to the total. The other switches are taken
  as they stand, so the savings in the list don't add up.
- Only an upgrade that gains is said to be repaid. The year given is the first, once it's ready,
  from which its gain so far never falls below zero.

These are only tested:

- Every upgrade that gains is given a year when it's repaid.
- The list names the stands whose haul or loss an upgrade changes, which may not be those that use
  it.
- A road's panel offers the right upgrades.

### The best mix

The best mix is the setting of the switches that has the lowest total. It never changes a year.

A *valley* is a part of the map that has no mill and joins the rest at just one place, which may be
a mill. Its roads include those that lead to that place, and proposed roads count. One valley may
lie inside another. A *small* valley has at most 12 upgrades. If a plan has at most 12 upgrades, or
every upgrade lies in a small valley, the page says that its mix is the best. Otherwise it warns
that it may not be.

These are proved:

- Using the mix gives the total that it promises, which is never more than building nothing.
- Whenever the search says that its mix is the best, no setting of the switches has a lower total.
- Even when it doesn't say so, changing only the switches in the small valleys that it found can't
  lower the total.
- No total depends on a name or on where a place is drawn.

These are only tested:

- The search finds every small valley, and small means 12 upgrades.
- On any plan, no single switch improves the mix. It's no dearer than flipping the best switch over
  and over, from all off or all on. If the planner's own switches do better, or are one switch from
  it, the search goes on from there.
- If every upgrade lies in a small valley, the search does at most twice the work of the valleys one
  at a time, since each is searched on just its own stands and the roads that they could use.
- The search runs in the background. Renaming anything, moving a place or flipping a switch keeps
  its answer, or the search that's under way. Any other edit starts it again.
- The mix's upgrades are marked in the list, and its card gives their count if their names won't
  fit.
- The mix may abandon timber. The advice then says how many tonnes are left with no route, and so do
  "You have it" and "Build nothing".

### Roading and cost a tonne

A stand *uses* an upgrade that's on, is on a road of its route, and is ready by its harvest year.
The stands that use an upgrade divide its cost by their tonnes, whatever their years. A stand's
*roading* is the sum of its shares, as a value today. Its *cost a tonne* is (haul as paid + roading
÷ the harvest year's factor) ÷ tonnes, so it's in that year's dollars. Neither figure affects a
truck, a route or a mix.

These are proved:

- A stand has a share of each upgrade that it uses, and of no other. A stand that's stranded or has
  0 t uses none and has neither figure, and every other stand has both.
- Shares are whole dollars. None is below zero, and each is less than a dollar from the stand's
  exact part.
- The stands' roading adds up exactly to the cost of the upgrades that are used, so an upgrade that
  no stand uses is in nobody's.
- Cost a tonne is rounded once, to the nearest cent, and halves round up.

These are only tested:

- No upgrade is counted twice in the stands' roading.
- Each share is rounded down, and the dollars left over go to the stands that lost most by that, or
  to the one drawn first if they tie.
- A stand's panel and the spreadsheet have both figures, and the panel lists the upgrades. The
  Stands table can be sorted by cost a tonne, and a stand that has none goes last.

### Drawing

The map is a sketch. A new road's length is guessed from the drawing, and moving a place changes no
length and joins nothing. Roads that only cross stay apart, and a road has one bridge at most. A new
stand is cut in year 1, whichever year the map shows.

A plan is *sound* if each road joins two different places on the map, no two roads join the same
pair, each stand's chosen mill is a mill, and there's at least one truck. These are proved:

- Adding or removing a place or a road, splitting a road and setting switches all keep a plan sound,
  provided that a new stand is bound for a real mill or for none. An unsound file isn't opened.
- A new road is refused only if it would make the plan unsound.
- Removing a place removes its roads and frees the stands that were bound for it. It changes no
  other road or place.
- Taking a bridge away drops any proposal to strengthen it, and doesn't open a road that's unbuilt
  or closed.

### Splitting a road

A new place splits every road that it's on, as one step to undo. It's *on* a road if its middle is
within 16 of the map's units (0.64 km as drawn) of the road's line, at any zoom. That's a little
wider than the strip that lights up under the pointer, and the road's labels don't count.

These are proved:

- A split is refused only if the road is 0.1 km long, or one of its ends already has a road to the
  place. A refusal changes nothing.
- A split keeps the road's length, surface and bridge, and the total price and upkeep of its
  upgrades. The parts lead to the road's two ends, and both need any building or resurfacing that it
  did, in the same year.

These are only tested:

- Each road that the place is on is split, or else the page names it and says that it isn't joined.
  Of two roads that can't both be split, since they share an end, the nearer one is.
- The haul cost is as it was, the bridge stays on the side where it was drawn, and upkeep is divided
  like price.
- Each part's payments are rounded by themselves, so with interest the total may move by a few
  dollars. A stand's share of each part is rounded by itself too.

### The map

It's proved that shortening a name for the map always ends, whatever its letters. The rest is only
tested:

- Dragging moves a place or pans, and scrolling or pinching zooms. Tab brings each mark into view,
  at the same zoom.
- **Dry** and **Rains** show one season's loads and closures. Once any year isn't 1, stands and
  upgrades show their years, and a list picks one year's loads, roads and stranded stands. Otherwise
  the map has all years' loads on the finished roads. The totals and the panels always cover all
  years.
- Labels stay at least 10 pixels high, apart from bridges' signs and switches. Those that would
  collide are dropped until you zoom in, stands' names and load counts last. A switch only loses its
  words.
- A long name is cut to 20 letters, or fewer if they're heaped with accents, or are wide and the map
  is small. The panels wrap it, and files and the spreadsheet keep it whole.

### Entries, Undo and saving

These are only tested:

- An entry is saved at Enter, or when its field is left. A click or a tap that leaves it still does
  its own job, even if the entry moves what was pressed.
- A refused number says what its field takes, and so does a blank. Spare zeros are refused, as in
  12.50 km. A name holds 120 bytes, which is fewer letters in some scripts.
- Escape drops an entry, or closes an open list, and the saved value comes back with nothing to
  undo. From a field it then goes back to the Select tool, or with that in hand, back to the plan.
- Undo keeps 200 steps, until the page is reloaded or another tab changes the plan. Such a change
  also drops a half-typed entry.
- Undo and Redo show the whole plan when they take back or repeat a New or an Open. At any other
  step they leave the view alone.
- Blank map keeps the interest rate.
- A downloaded plan reads back the same, and one from before there were years opens with the figures
  that it had. Open refuses a file that isn't a plan or has no trucks, says which, and changes
  nothing.
- If the plan that was saved in the browser can't be read, or has no trucks, the page opens on the
  example and says so. Download then offers that text, exactly as stored, while the browser has it.

## Known limits

- Stet's pages are experimental, and this one has been tried only in Chromium. That a killed browser
  keeps the latest edits has been tried only by hand.
- Outside small valleys, the search may miss the best mix, and its own may cost twice as much.
- A large plan is slow, and dates slow it more, since the roads are routed again for each year in
  which an upgrade is finished. The times in the table were measured by hand.
- Labels' widths are estimated, so in an unusual font they may touch.
- On a crowded map, a switch that has lost its words may cover part of a stand's label.
- The arrow keys can move a place out of view, and the map doesn't follow.
- The Stands table may break a long figure, such as $16,314.15, across two lines.
- With the Select tool, Escape on text that isn't a number drops it, but may still say that it isn't
  valid.

| Plan | The search | One switch |
|-|-|-|
| Ten valleys of 5 upgrades | under 1 s | |
| Ten valleys of 12 | 6 s | |
| The same, over 12 years | 18 s, or 23 s one at a time | |
| Twenty of those | 70 s | |
| A grid of 100 places and 12 upgrades | about 10 s | 0.1 s |
| The same, over 30 years | 22 s | |
| A grid of 289 places and 50 upgrades | up to 60 s | 0.5 s |
| The same, over 30 years | still going after 150 s | 1.5 s, or 7 s with all 50 on |

## The code

    stet test       # runs the tests, which need Node 22.15 and Chromium
    stet prove      # proves the claims
    stet release    # writes the site to site/dist

It's all under site/src.

- **rules/** has the plan, the routing and the claims, with no vars or views. The quantities' limits
  are in units.stet. payback.stet appraises single upgrades, and search/ finds the best mix. [An
  outline](site/src/rules/search/proof/OUTLINE.md) leads through the search's proof.
- **state/** has the saved plan, the edits, the advice and what's selected.
- **map/** draws the map and hears the pointer. layout.stet says where things lie, and labels.stet
  places every label, by the sizes in sizes.stet that the marks are drawn to.
- **panels/** has the rest of the screen. Its fields are in entries.stet, and what each takes is in
  quantities.stet.
- **clicks.stet** keeps a click on the control that was pressed. The compiler checks that nothing
  else uses the browser's access to navigation.
- **Page tests** act through driving.tests, and read back through reading.tests. The plans that
  tests share are in rules/fixtures.tests.

The page uses Stet's look, data_table, panes, gestures, undo, uploads, icons, dialog, menus,
shortcuts, tabs, toasts and tooltips. Of extra/zoomable it uses only the buttons. That part is for a
picture with edges, and its guide points to extra/gestures for a canvas that has none, as this map
hasn't.
