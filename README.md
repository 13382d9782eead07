# Timber Haul Road Planner

A web page for a plantation's harvest planner. Draw the stands, junctions, mills and roads, and it
picks a truck and a route for each harvest, counts the loads on each road, and shows which upgrades
would pay for themselves. It has no server, and keeps the plan in the browser.

It's written in Stet, whose pages are experimental. It has been tried only in Chromium.

    stet run --watch    # serves it at http://127.0.0.1:8080
    stet test           # runs the tests, which need Node 22.15 and Chromium
    stet prove          # proves the claims
    stet release        # writes the site to site/dist

## Using it

It opens on an invented plantation. Its trucks and prices are invented too, so put in your own.

- **Flip a purple switch** to build a road, resurface one or strengthen a bridge. Everything is
  rerouted. Try the bridge on River Road, and then see what gravel on Midland Track is worth.
- **Use this mix** switches on the combination of upgrades that has the lowest total.
- **Pick a stand** to set its tonnes, season and mill. It shows what each truck would cost, or what
  stops it. **Pick a road** to set its length, surface and bridge, and to propose upgrades.
- **Draw** with the tools over the map. A place that's put on a road splits it. Drag to move or pan,
  and scroll or pinch to zoom. **New** has a blank map.
- **Dry** and **Rains** show one season's loads and closures on the map. The totals and the panels
  always cover the whole year.
- **Download** saves the plan as a file, or the result as a spreadsheet. **Help** lists the keys.

## The rules that it keeps

These are **proved**, for every plan, of the dispatches and costs that `Outcome.of` returns:

- No loaded truck is sent over a bridge that's too weak for the truck and a full load together, over
  a dirt road in the rains, or over a proposed road that's switched off.
- Loads are whole numbers, rounded up. They carry the whole harvest, and one fewer wouldn't.
- Each upgrade that's switched on is charged exactly once, however many stands use it.
- Every stand is dealt with once. Its route is unbroken, and ends at a mill that it may deliver to.
- No other truck and legal route would cost a stand less. It's stranded only if it has none at all.
- The haul cost is the sum of the stands' costs.

The proofs don't cover whether the route search ends. They also share three small helpers with the
code, which are only tested: what a truck costs on one road, which two places a road joins, and which
mills a stand may deliver to.

These are **only tested**:

- The count of loads on each road, the timber lost and the total.
- What each upgrade saves, the search for the best mix, and the reasons given for a barred truck.
- Editing, splitting a road, Undo, saving and files.
- All that the page shows. Page tests read its figures, tables and map back, and compare them with
  expected answers. The stands' costs are also compared with a slow model that tries every route.

## Decisions where the brief is silent

The owner may want to change any of these.

- **Paying for itself** means saving more, over the harvests on the map, than the upgrade costs.
  There's no interest, upkeep or later harvest. One upgrade's saving is worked out with the other
  switches as they stand, so the savings in the list don't add up.
- **Stranded timber counts as lost,** at a price for each tonne that's set under Trucks. Otherwise a
  road to a cut-off stand would only add cost. A stand that has a route is always hauled, even if
  that costs more than its timber is worth.
- **Trucks aren't part-loaded to get over a bridge.** One is weighed as full, even for a last, small
  load. A bridge holds exactly its limit.
- **A stand has one truck size and one route.** Each load pays for its handling, and for the drive
  out and back by the same roads. A stand's cost is rounded to the nearest dollar. If two trucks tie,
  the one that's listed first is sent.
- **There are two seasons,** and only dirt closes. Mills take any amount, and trucks may drive
  through other stands and mills.
- **The map is a sketch.** A new road's length is guessed from the drawing, and moving a place
  doesn't change it. Two places have one road between them at most, and a road has one bridge.
- **A road may have rival upgrades.** Of those that are on, all are charged and the best counts.
- **Every mix is tried for up to 12 upgrades.** With more, the search may miss the best, and the
  page says that it couldn't try them all. On a plan of 100 places and 12 upgrades, a switch took
  about a tenth of a second, and the search ran for about ten seconds in the background.

## The code

Under site/src, rules/ has the plan, the routing and the claims, with no vars or views. state/ has
the saved plan and what's selected, map/ draws the map and hears the pointer, and panels/ has the
rest of the screen.

It uses Stet's look, data_table, panes, gestures, undo, uploads, icons, dialog, menus, shortcuts,
tabs, toasts and tooltips. Of extra/zoomable it uses only the buttons. That part is for a picture
with edges, and its guide points to extra/gestures for a canvas that has none, as this map hasn't.
