# Timber Haul Road Planner

A web page for a plantation's harvest planner. Draw the stands, junctions, mills and roads, and it
picks a truck and a route for each harvest, counts the loads on each road, and shows which upgrades
would pay for themselves, and when. It has no server, and keeps the plan in the browser.

It's written in Stet, whose pages are experimental. It has been tried only in Chromium.

    stet run --watch    # serves it at http://127.0.0.1:8080
    stet test           # runs the tests, which need Node 22.15 and Chromium
    stet prove          # proves the claims
    stet release        # writes the site to site/dist

## Using it

It opens on an invented plantation. Its trucks and prices are invented too, so put in your own.

- **Flip a purple switch** to build a road, resurface one or strengthen a bridge. Everything is
  rerouted. Try the bridge on River Road, and then see what gravel on Midland Track is worth.
- **Use this mix** switches on the combination of upgrades that has the lowest total. They're marked
  in the list, and the card gives their count if their names won't fit.
- **Pick a stand** to set its tonnes, year, season and mill. It shows what each truck would cost, or
  what stops it. **Pick a road** to set its length, surface and bridge, and to propose upgrades. Each
  has a price, a yearly upkeep and a year when it's ready.
- **Cost a tonne** counts a stand's haul and its roading, which is its share of the upgrades that it
  uses. The stand's panel has both figures and lists those upgrades. **Stands** can be sorted by cost
  a tonne, with any stand that has none last. The spreadsheet has both.
- **Years** has the interest rate, from 0 to 25%, and a row for each year with a harvest or a payment.
- **Draw** with the tools over the map. Drag to move or pan, and scroll or pinch to zoom. Tab brings
  each mark into view, at the same zoom. **New** has a blank map.
- **A new place splits every road that it's on,** as one step to undo. It's *on* a road if its middle
  is within 16 of the map's units (0.64 km as drawn) of the road's line, at any zoom. That's a little
  wider than the strip that lights up under the pointer, and the road's labels don't count. Roads that
  only cross stay apart, and moving a place joins nothing.
- **A road that can't be split** is named, and the page says that it isn't joined. That's one of 0.1
  km, or one that shares an end with a nearer road that was split, since two places have only one road
  between them.
- **Undo** and **Redo** show the whole plan when they take back or repeat a New or an Open. At any
  other step they leave the view alone.
- **Dry** and **Rains** show one season's loads and closures on the map. Once any year isn't 1, stands
  and upgrades show their years, and a list beside those buttons picks one year's loads, roads and
  stranded stands. Otherwise the map has all years' loads on the finished roads. The totals and the
  panels always cover all years.
- **The map's labels** stay at least 10 pixels high, apart from bridges' signs and switches. Those
  that would collide are dropped until you zoom in, stands' names and load counts last. A switch only
  loses its words.
- **A long name** is wrapped in the panels, and cut to 20 letters on the map, or fewer if they're
  heaped with accents, or are wide and the map is small. Files and the spreadsheet keep it whole.
- **An entry** is saved at Enter, or when its field is left. A click or a tap that leaves it still does
  its own job, even if the entry moves what was pressed.
- **Escape** drops an entry, or closes an open list, and the saved value comes back with nothing to
  undo. From a field it then goes back to the Select tool, or with that in hand, back to the plan.
- **A number that's refused** says what its field takes, and so does a blank.
- **Open** refuses a file that isn't a plan or has no trucks. It says which, and changes nothing.
- **Download** saves the plan as a file, or the result as a spreadsheet. If a plan that was saved in
  the browser can't be read, or has no trucks, the page opens on the example and says so. Download
  then offers that text too, exactly as stored, for as long as the browser has it.
- **Help** lists the keys.

### How far the best mix goes

A *valley* is a part of the map that has no mill and joins the rest at just one place, which may be a
mill. Its roads include those that lead to that place, and proposed roads count. One valley may lie
inside another. A *small* valley has at most 12 upgrades.

- If a plan has at most 12 upgrades, or every upgrade lies in a small valley, the mix is the best
  there is, and the page says so.
- **On any other plan the search may miss the best,** and the page warns of that. No single switch
  would improve its mix, and nor would any other setting of a small valley's switches. If the
  planner's own switches do better, or are one switch from it, the search goes on from there.
- If every upgrade lies in a small valley, the search takes no more than about twice what the valleys
  take one at a time, since each is searched on just its own stands and the roads that they could use.
- Renaming anything, moving a place or flipping a switch keeps the answer, or the search that's under
  way. Any other edit starts it again.

The search runs in the background. Ten valleys of 5 upgrades took under a second, and ten of 12 took
six seconds. A grid of 100 places and 12 upgrades took about ten seconds, and one of 289 places and
50 upgrades up to a minute. A switch on those grids took a tenth of a second and half a second.

Dates slow it, since the roads are routed again for each year in which an upgrade is finished. Ten
valleys of 12 upgrades over 12 years took 18 seconds together, and 23 one at a time. Twenty took 70.
With stands and upgrades spread over all 30 years, the smaller grid's search took 22 seconds, and the
larger's was still going after 150. A switch on the larger held up the page for 1.5 seconds, or for 7
with all 50 upgrades on.

## The rules that it keeps

### Proved

These hold for every plan. They're about the figures that are worked out. That the page and the
spreadsheet show those figures rightly is only tested.

**Trucks and routes:**

- No loaded truck is sent over a bridge that's too weak for the truck and a full load together, over
  a dirt road in the rains, or over a proposed road that's switched off. None relies on a road,
  surface or bridge before the year when it's ready.
- Loads are whole numbers, rounded up. They carry the whole harvest, and one fewer wouldn't.
- Every stand is either hauled or stranded, and is counted once. A route is unbroken, has no loop, and
  ends at a mill. If the stand is bound for one mill, it ends at that one.
- No other truck and legal route in its year would cost a stand less. It's stranded only if it has
  none at all. The search for a route always ends.
- A road's count is the number of times that a loaded truck crosses it, in either season or both, and
  in one year or all.
- The tables and the spreadsheet are given each stand's own name, tonnes, year, truck, loads and cost.
  They're given each road's length, finished bridge limit and counts for all years.

**Totals:**

- The total is the haul cost, the timber lost and the upgrades that are on. The haul cost is the sum
  of the stands' costs. The timber lost is what the stranded stands are worth, each to the nearest
  dollar.
- The total has each upgrade that's on exactly once, however many stands use it. That's its price in
  its own year, and its upkeep from then through the last harvest.
- Each payment is multiplied by its year's interest factor, and rounded by itself, to give its value
  today. That's never more than the payment. In year 1, or with no interest, it's the same.
- The Years table's values today add up exactly to the total, and no year is listed twice.

**Upgrades:**

- A switch changes nothing in the plan but itself.
- Each upgrade is listed once. What it saves is the fall in haul cost and timber lost, and what it
  gains or loses is exactly the difference that it makes to the total.
- Only an upgrade that gains is said to be repaid. The year given is the first, once it's ready, from
  which its gain so far never falls below zero. That every upgrade that gains is given a year is only
  tested.
- Using the best mix gives the total that it promises, which is never more than building nothing.
- Whenever the search says that its mix is the best, no setting of the switches has a lower total.
- No total depends on a name or on where a place is drawn, which the search leaves out.
- Even when it doesn't say so, changing only the switches in the small valleys that it found can't
  lower the total. That it finds them all, and that small means 12 upgrades, is only tested.

**Roading and cost a tonne:**

- A stand has a share of each upgrade that it uses, and of no other. Its roading is the sum of its
  shares.
- The stands' roading adds up exactly to the cost of the upgrades that are used. That none of those is
  counted twice in it is only tested.
- No share is below zero, and each is less than a dollar from the stand's exact part by tonnes. Who
  gets an odd dollar is only tested.
- Cost a tonne is its formula's exact value to the nearest cent, with halves rounded up.
- A stand has both figures unless it's stranded or has 0 t, and then it has neither.

**Edits.** A plan is *sound* if each road joins two different places on the map, no two roads join
the same pair, each stand's chosen mill is a mill, and there's at least one truck.

- Adding or removing a place or a road, splitting a road, and setting switches all
  keep a plan sound, provided that a new stand is bound for a real mill or for none. An unsound file
  isn't opened.
- A new road is refused only if it would make the plan unsound.
- Removing a place removes its roads and frees the stands that were bound for it. It changes no other
  road or place.
- Taking a bridge away drops any proposal to strengthen it, and doesn't open a road that's unbuilt or
  closed.
- A split is refused only if the road is 0.1 km long, or one of its ends already has a road to the
  place. A refusal changes nothing.
- Splitting a road keeps its length, surface and bridge, and the total price and upkeep of its
  upgrades. The parts lead to the road's two ends, and both need any building or resurfacing that it
  did, in the same year.

**Names.** Shortening a name for the map always ends, whatever its letters. That it then fits is only
tested.

### Where the proofs stop

- With interest, every figure that uses a factor after year 1 relies on that factor's digits, which
  are only tested.
- They say that an answer is right, and not that there will be one. The page could still hang, or stop
  at a sum that's too large to hold. A page test tries entries near their limits. That the search for
  the best mix ends is only tested.
- They start from the plan as it's stored. That a click or an entry makes the edit that was meant is
  only tested.
- Those of the best mix trust Stet's own account of how its lookup tables and pages behave. They
  compare it only with settings whose totals aren't too large to hold.

### Checked as it runs

- Each plan is checked to be sound before it's saved, and an edit that fails is stopped. This covers
  the panels' fields, which write to the plan directly, and Undo. The compiler checks that nothing is
  saved in another way.
- Entries and files are checked against each quantity's range.

### Only tested

- That with more than 12 upgrades, no single switch improves the mix that's found, and that the
  advice is at least as good as flipping any one of the planner's switches.
- That the mix is no dearer than flipping the best switch over and over, from all off or all on.
- That a search of small valleys takes at most twice their work one at a time, and that a new name or
  a move doesn't restart it. Its time on the page has only been measured by hand.
- That every small valley is found. A slow model tries every set of places.
- That a refused file changes nothing, and that Download has each saved plan that can't be read.
- Which stands are named as sharing an upgrade, a road, a junction or a mill, and the reasons given
  for a barred truck, including the year that it has to wait for.
- The factors. All 7,530 are compared with exact fractions.
- Which years have a row, and each row's own figures. A slow model writes down every payment.
- That a plan from before there were years opens with the figures that it had.
- The rest of each row, such as a route's distance and its mill's name.
- Which roads a new place is on, and that each of them is split or named.
- That splitting a road leaves the haul cost as it was, and the bridge on the side where it was drawn.
- The upgrades that a road's panel offers.
- Undo, saving, and writing files that read back the same. That a killed browser keeps the latest
  edits has only been tried by hand.
- That Escape drops an entry, in each field and list of each panel, and that a click after an entry
  does what it would after Enter.
- That labels are legible and apart. Their widths are estimated, so an unusual font may touch.
- All that the page and the spreadsheet show, including whether the mix is called the best, and that
  the advice keeps up with the plan. Tests read the figures, tables and map back, and compare them with
  expected answers.

The stands' costs are also compared with a slow model that tries every route, and their roading with
one that hands out the odd dollars one at a time.

## Settled by the owner

- **Stranded timber counts as lost,** at a price for each tonne that's set under Trucks. Otherwise a
  road to a cut-off stand would only add cost. A stand that has a route is always hauled, even if
  that costs more than its timber is worth. The best mix may abandon timber. The advice then says how
  many tonnes are left with no route, and so do "You have it" and "Build nothing".
- **Trucks are weighed full,** even for a last, small load. A planner who would load lighter for a
  bridge can copy the truck and lower its payload, as the page says under Trucks.
- **An upgrade that's switched on is charged,** even on a road that's already that good.
- **Paying for itself** means saving more, over the harvests on the map, than the upgrade's price and
  upkeep, all in values today.
- **Years run from 1 to 30.** A stand is routed on its own year's roads. An upgrade that's on counts
  from the start of its year, and until then it's as if off.
- **An upgrade that's on pays its price once,** in its year. It pays upkeep in every year from then
  through the plan's last harvest, hauled or stranded. There's none if that's earlier, or if there
  are no stands.
- **A value today** is a sum times its year's factor, to the nearest dollar, and halves round up. Year
  Y's factor is 1 / (1 + rate)^(Y − 1), to four places. Each stand's cost or loss, each price and
  each year of each upkeep is rounded by itself. The totals, savings, costs, gains and best mix are
  values today. A stand's truck costs are as paid.
- **An upgrade is repaid** in the first year, from its own on, from which its gain so far never falls
  below zero.
- **The best mix sets switches,** and never years.
- **Splitting a road** gives both parts each shared upgrade's year, and divides upkeep like price.
- **A stand uses an upgrade** that's on, is on a road of its route, and is ready by its harvest year.
  Its **roading** is what it's charged for those, with their upkeep, as a value today.
- **A shared upgrade is divided by tonnes** among the stands that use it, whatever their years, in
  whole dollars that add up to its cost. Each share is rounded down, and the dollars left over go to
  the stands that lost most by that, or to the one drawn first if they tie.
- **Cost a tonne** is (haul as paid + roading ÷ the harvest year's factor) ÷ tonnes, so it's in that
  year's dollars. It's rounded once, to the nearest cent, and halves round up. A stand that's stranded
  or has 0 t uses no upgrade and has neither figure. Neither affects a truck, a route or a mix.
- **Years start at 1, and upkeep and interest at 0,** in older plans too. Blank map keeps the rate.
- **Outside small valleys, the warning is enough,** though the mix may cost twice the best. A very
  large dated grid may stay slow.
- **A new stand is cut in year 1,** whichever year the map shows.
- **Spare zeros are refused,** as in 12.50 km.
- **A name holds 120 bytes,** which is fewer letters in some scripts.

## Decisions where the brief is silent

The owner may want to change any of these.

- **One upgrade's saving** is worked out with the other switches as they stand, so the savings in the
  list don't add up. It counts no harvest that isn't on the map.
- **An upgrade that no stand uses** is in the totals and in nobody's roading. The stands that the
  Upgrades list names are those whose haul or loss it changes, which may not be those that use it.
- **A payment of $0** gives its year no row. A stand of 0 t is still a harvest, so it has a row and
  can be the last.
- **A truck that has to go round** also says when an upgrade is ready, if the finished roads would
  give it a cheaper way.
- **Splitting a road** may move the total by a few dollars when there's interest, since each part's
  payments are rounded by themselves. A stand's share of each part is rounded by itself too.
- **The spreadsheet** says that its figures are values today in a note beside their headings.
- **A bridge holds exactly its limit.**
- **A stand has one truck size and one route.** Each load pays for its handling, and for the drive
  out and back by the same roads. A stand's cost is rounded to the nearest dollar. If two trucks tie,
  the one that's listed first is sent.
- **There are two seasons,** and only dirt closes. Mills take any amount, and trucks may drive
  through other stands and mills.
- **The map is a sketch.** A new road's length is guessed from the drawing, and moving a place
  doesn't change it. Two places have one road between them at most, and a road has one bridge.
- **A road may have rival upgrades.** Of those that are on, all are charged and the best counts.
- **Of two roads that can't both be split** at a new place, the nearer one is.
- **Undo keeps 200 steps,** until the page is reloaded or another tab changes the plan. A change in
  another tab also drops a half-typed entry, as Escape does.

## The code

Under site/src, rules/ has the plan, the routing and the claims, with no vars or views. state/ has
the saved plan and what's selected, map/ draws the map and hears the pointer, and panels/ has the
rest of the screen. In rules/, independence.stet and settling.stet hold only the proof that valleys
can be settled one at a time, and naming.stet the proof that names change no total. In map/, labels.stet
places every label, and the marks draw them. clicks.stet keeps a click on the control that was pressed.

It uses Stet's look, data_table, panes, gestures, undo, uploads, icons, dialog, menus, shortcuts,
tabs, toasts and tooltips. Of extra/zoomable it uses only the buttons. That part is for a picture
with edges, and its guide points to extra/gestures for a canvas that has none, as this map hasn't.
