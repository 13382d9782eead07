# Reviews

## 2027-01-08, of c6d2fd0

I found no wrong route, count or sum of money. I found four small bugs in the page's controls.

### What I tried

All of it was on the built page in Chromium.

- **200 drawn plans against a model of my own,** with up to 20 places, 14 upgrades, 30 years and 25%.
  Every truck, route, count, total, saving, year repaid, Years row, roading and cost a tonne agreed.
  The mix was the best of all settings on 199. The other missed by $1,603, and had its warning.
- **840 random clicks, entries and Undos,** comparing the fields and figures with the plan after each.
  Undoing them all, redoing them and reloading lost nothing.
- Two tabs, New and then Undo, double clicks, keys behind a dialog, and files that were cut short,
  had an id twice or began with a byte-order mark.
- Numbers with commas, in English and German. Names in nine scripts, and ones that look like formulas.
- Figures in the millions at 390 pixels, and dated plans of 60, 100 and 289 places.

### Bugs, worst first

Each starts from the example.

1. **Escape doesn't always drop a half-typed entry, and it's then saved.** Under Trucks, type 3 in
   "Timber is worth", press Escape, and click Stands.
   - Right: $35 a tonne and a total of $917,906. README.md says that Escape drops the entry, and it
     does so in a stand's panel when the Select tool is in hand.
   - Seen: $3 a tonne and a total of $786,706. It's the same for the interest rate, and for the harvest
     of a stand that has just been added, while the Stand tool is still in hand.
2. **One odd name hangs the page, and again each time that it's opened.** Name High Saddle with 50
   combining accents (U+0301) and no letter, and make the window 390 pixels wide. Few would enter that.
   - Right: the name is refused or shortened.
   - Seen: it's saved, and the tab never answers again (I waited over five minutes). A new tab of that
     width hangs as it loads, so on a phone the plan is out of reach. One of 1,280 pixels opens.
3. **A place that's put on a road with Enter doesn't join it.** Pan until Valley Highway is in the
   middle of the map. With the focus on the map itself, press S and then Enter.
   - Right: the road is split, since "a place that's put on a road splits it". A click on that same
     pixel does split it, and gives a total of $945,218.
   - Seen: the stand is drawn on the road, but has no route. The total is $1,092,906.
4. **A click that follows an entry can be lost.** Pick River Road, type 2000 in Upkeep, and without
   pressing Enter, click Seal with the mouse.
   - Right: the upkeep is saved and sealing is proposed, as happens after typing a price.
   - Seen: the upkeep is saved, but nothing is proposed. Withdraw is lost in the same way, and so is
     Seal after typing 6 in "Ready in year".

### For the owner to decide

README.md names the first three as gaps or choices, so I haven't counted them as bugs.

- **With 13 upgrades, the mix can cost more than twice the best.** Take the example's trucks and
  timber, and one dry stand of 4,200 t with two proposed gravel ways to a mill. One is two roads of
  5 km, at $20,000 and $5,000. The other is eleven of 0.8 km, at $8,000 each. The mix builds the eleven,
  for a total of $106,216, where the two give $44,200. The card then says "You have it." in large type,
  under its small warning. Is that warning enough?
- **A large dated plan holds up the page at every edit.** With 289 places, 190 stands over 30 years,
  536 roads and 50 upgrades on, it took 18 seconds to load, 17 for a switch, and 13 to move a place by
  one arrow key. The search hadn't ended after 200. With 100 places, 106 roads and 30 upgrades, an edit
  took 0.4 seconds and the search 26. Moving a place restarts the search, though it changes no cost.
- **Dividing a shared upgrade by tonnes,** which is README.md's open question, does as it says. At 8%,
  with River Road's bridge on, Owl Spur in year 6 pays $4.06 a tonne toward it, and High Saddle in year
  9 pays $5.11. A stand whose truck could already cross a strengthened bridge pays its share too.
- **A name's limit is 120 bytes, which nothing tells the planner.** So 120 English letters fit, but a
  Russian name of about 70 characters is refused.

### What's called proved

One sentence said more than its claims: that the stands' roading counts each upgrade once. In a scratch
copy, I had `Plan.switched_on` list every upgrade twice, which doubles each stand's roading. All 188
claims were still proved, though 9 of the 14 roading tests failed. The program itself is right, and so
is the same sentence about the total.
