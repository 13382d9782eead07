# Reviews

## 2027-01-08, of c6d2fd0

I found no wrong route, count or sum of money. I found four small bugs in the page's controls.

### What I tried

All of it was on the built page in Chromium.

- **200 drawn plans against a model of my own,** with up to 20 places, 14 upgrades, 30 years and 25%.
  Every truck, route, count, total, saving, year repaid, Years row, roading and cost a tonne agreed.
  The mix was the best of all settings on 199. The other missed by $1,603, and had its warning.
- **840 random clicks, entries and Undos,** comparing the fields and figures with the plan after each.
  Undoing them all, redoing them and reloading lost nothing.
- Two tabs, New and then Undo, double clicks, keys behind a dialog, and files that were cut short,
  had an id twice or began with a byte-order mark.
- Numbers with commas, in English and German. Names in nine scripts, and ones that look like formulas.
- Figures in the millions at 390 pixels, and dated plans of 60, 100 and 289 places.

### Bugs, worst first

Each starts from the example.

1. **Escape doesn't always drop a half-typed entry, and it's then saved.** Under Trucks, type 3 in
   "Timber is worth", press Escape, and click Stands.
   - Right: $35 a tonne and a total of $917,906. README.md says that Escape drops the entry, and it
     does so in a stand's panel when the Select tool is in hand.
   - Seen: $3 a tonne and a total of $786,706. It's the same for the interest rate, and for the harvest
     of a stand that has just been added, while the Stand tool is still in hand.
2. **One odd name hangs the page, and again each time that it's opened.** Name High Saddle with 50
   combining accents (U+0301) and no letter, and make the window 390 pixels wide. Few would enter that.
   - Right: the name is refused or shortened.
   - Seen: it's saved, and the tab never answers again (I waited over five minutes). A new tab of that
     width hangs as it loads, so on a phone the plan is out of reach. One of 1,280 pixels opens.
3. **A place that's put on a road with Enter doesn't join it.** Pan until Valley Highway is in the
   middle of the map. With the focus on the map itself, press S and then Enter.
   - Right: the road is split, since "a place that's put on a road splits it". A click on that same
     pixel does split it, and gives a total of $945,218.
   - Seen: the stand is drawn on the road, but has no route. The total is $1,092,906.
4. **A click that follows an entry can be lost.** Pick River Road, type 2000 in Upkeep, and without
   pressing Enter, click Seal with the mouse.
   - Right: the upkeep is saved and sealing is proposed, as happens after typing a price.
   - Seen: the upkeep is saved, but nothing is proposed. Withdraw is lost in the same way, and so is
     Seal after typing 6 in "Ready in year".

### For the owner to decide

README.md names the first three as gaps or choices, so I haven't counted them as bugs.

- **With 13 upgrades, the mix can cost more than twice the best.** Take the example's trucks and
  timber, and one dry stand of 4,200 t with two proposed gravel ways to a mill. One is two roads of
  5 km, at $20,000 and $5,000. The other is eleven of 0.8 km, at $8,000 each. The mix builds the eleven,
  for a total of $106,216, where the two give $44,200. The card then says "You have it." in large type,
  under its small warning. Is that warning enough?
- **A large dated plan holds up the page at every edit.** With 289 places, 190 stands over 30 years,
  536 roads and 50 upgrades on, it took 18 seconds to load, 17 for a switch, and 13 to move a place by
  one arrow key. The search hadn't ended after 200. With 100 places, 106 roads and 30 upgrades, an edit
  took 0.4 seconds and the search 26. Moving a place restarts the search, though it changes no cost.
- **Dividing a shared upgrade by tonnes,** which is README.md's open question, does as it says. At 8%,
  with River Road's bridge on, Owl Spur in year 6 pays $4.06 a tonne toward it, and High Saddle in year
  9 pays $5.11. A stand whose truck could already cross a strengthened bridge pays its share too.
- **A name's limit is 120 bytes, which nothing tells the planner.** So 120 English letters fit, but a
  Russian name of about 70 characters is refused.

### What's called proved

One sentence said more than its claims: that the stands' roading counts each upgrade once. In a scratch
copy, I had `Plan.switched_on` list every upgrade twice, which doubles each stand's roading. All 188
claims were still proved, though 9 of the 14 roading tests failed. The program itself is right, and so
is the same sentence about the total.

## 2027-01-08, second review, of c1388e0

I looked where the first review didn't, and found two more bugs. The code hasn't changed since, so its
four are still open. I didn't check again what's called proved.

### What I tried

All of it was on the built page in Chromium. Apart from what's listed below, nothing went wrong.

- **Drawing:** roads that cross, a place dragged onto a road or out of the frame, and a mill deleted
  and replaced while stands were bound for it.
- **Touch,** emulated at 390 pixels: drawing, pinching from a stand, and 120 narrow and wide taps on
  roads beside their switches.
- **Saved work:** a browser killed just after an edit, a frozen tab, Back after another tab's edit,
  another tab's edit during "Replace your plan?", storage that's full or blocked, and 205 edits to undo.
- **Estates of valleys,** where the first review had grids, with up to 250 stands and 250 upgrades.
- Numbers in six more locales, files with negative and huge ids, and names such as 007 in the
  spreadsheet.
- A half-typed entry followed by Download, Delete, Undo or a switch, and a year on the map that an
  edit takes away.

### Bugs, worst first

1. **A junction that's put where two roads cross joins only one of them, with no warning.** In the
   example, draw a road from Black Gully to Long Flat. With the Junction tool, click where it crosses
   River Road.
   - Right: both roads are split, since "a place that's put on a road splits it", or else the page
     says that one wasn't. With both split, Black Gully turns there for Kestrel Sawmill, and the total
     is $775,565.
   - Seen: the map shows a crossroads, but only River Road is split. Black Gully's trucks drive
     straight through the junction and on to Alder Pulp Mill. The total stays at $815,149, which is
     $39,584 too much. A second click there only picks the junction. With a road from Owl Spur to Long
     Flat instead, it's River Road that's left out.
2. **The best mix of a dated estate takes four minutes, where 15 seconds would do.** Take the example's
   trucks and timber, at 7%. Join two mills by a sealed road with ten junctions on it. From each
   junction, run a chain of 12 dirt roads of 2 to 9 km, each with a stand at its end and a proposal for
   gravel at $10,000 to $50,000. Give the 120 stands 2,000 to 11,000 t, either season, and years from 1
   to 10. Make each gravel ready by its own stand's year.
   - Right: seconds. README.md says that ten valleys of 12 took five, and that dates slow it, but gives
     dated times only for grids. When I opened the same plan ten times, with one valley in each, the
     page took 15 seconds in all. Their savings added up to exactly the whole plan's, $3,580,993.
   - Seen: "Searching…" for 231 seconds, with no sign of progress. Renaming a truck then threw the
     answer away and began again. A plan of that shape with no dates took 33 seconds, and a dated one
     with five valleys took 25.

### For the owner to decide

- **A place that's dragged onto a road doesn't join it.** A new stand that's dragged onto Valley
  Highway still has no route. README.md doesn't say whether dragging counts as putting it there.
- **A stand that's added while the map shows year 5 is cut in year 1,** so its loads aren't on that
  map.
- **Spare zeros are refused.** A length of 12.50 and a price of 95000.00 each get the field's message,
  though both are values that it could hold.
