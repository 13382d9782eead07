# Why the valleys can be searched one at a time

`search.settle_valleys` tries every setting of one valley's switches, keeps the cheapest, and goes on
to the next. This folder proves that no setting of all those valleys' switches together has a lower
total. None of it is built into the page.

- A **valley** has no mill, and joins the rest of the map only at its **mouth** (`Valley.is_in`).
- Its **subtotal** is what its own stands and upgrades add to the plan's total (`subtotal`).
- Its **part** of the plan is what its trucks could use: its own stands, the mills, and the roads
  that lie in no valley apart from it (`alone.part_for`).

The argument has five steps.

1. **A valley's switches change the cost of no stand outside it** (independence.stet). A route ends
   at a mill and has no loop, so a truck that drove into a valley could never leave it (`is_trapped`,
   `stays_out`). An outside stand's best route is therefore legal however those switches are set,
   and its cost is the same (`costs_the_same`).
2. **The total is the subtotals and a remainder** (subtotals.stet). Separate valleys have no stand or
   road in common (`takes_off_a_subtotal`), and by step 1 their switches don't change the remainder
   (`have_the_same_remainder`). So if no subtotal is larger, nor is the total (`is_no_dearer_in_all`).
3. **A subtotal can be worked out on the valley's part alone** (cutting_out.stet). The part lacks
   only other valleys' roads, which by step 1 its stands don't use (`has_the_same_subtotal`).
4. **The cheapest try on that part has the least subtotal** (settling.stet). Each try costs just its
   subtotal (`costs_its_subtotal`), and every setting is tried. So the one that `alone.settle` picks
   is the least, however the other valleys are set (`finds_the_least_subtotal`).
5. **Settling one valley unsettles no other** (settling.stet, `settles_one_more`). After one pass,
   every valley has its least subtotal, so by step 2 the mix has the least total
   (`is_best_in_them_all`).

The argument starts from the claim of `valleys.outermost`, that what it finds are separate valleys.
That it finds every small valley is only tested.
