import test_tabs { BrowserTab, becomes_true, css, open_tab, wait }
import ../driving { enter, open_with, show_panel, store_plan }
import ../reading { example_totals, loads, the_map, totals }
import ../rules/example
import ../rules/fixtures {
  add, dated_plan, dated_plan_with, forked_valleys, river_bridge, propose_way, stand, two_ways_plan,
}
import ../rules/plan { Plan }
import ../rules/units { PlaceId }

with test_tabs

test "each upgrade shows what it saves, what it costs and who shares it" {
  tab = open_tab("/")
  expect becomes_true(5s, () => tab.is_visible("Use this mix"))
  expect tab.texts(css(".upgrades li")) == [
    "Gravel Saddle Track Loses $27,340 Saves $14,660 Costs $42,000 For High Saddle",
    "Gravel Midland Track In mix Loses $58,000 Saves $0 Costs $58,000 Helps no stand, as the others are switched",
    "Build Skyline Link Loses $41,830 Saves $22,170 Costs $64,000 For Cloud Ridge",
    "65 t bridge on River Road In mix Gains $26,686 Saves $121,686 Costs $95,000 Shared by High Saddle, Owl Spur Repaid in year 1",
    "Gravel Gully Track In mix Gains $57,166 Saves $120,166 Costs $63,000 For Black Gully Repaid in year 1",
    "65 t bridge on Camp Road Loses $30,875 Saves $44,125 Costs $75,000 Shared by High Saddle, Cloud Ridge",
  ]
}

test "a stronger bridge reroutes two stands, and is charged once" {
  tab = open_tab("/")
  tab.click(each("65 t bridge on River Road", "65 t bridge on River Road, on the map"))

  // High Saddle now costs 643 × $334.20, and Owl Spur 391 × $311.90.
  expect totals(tab) == "$652,720 $95,000 $143,500 $891,220"
  expect tab.is_visible("Upgrades gain $26,686")
  expect loads(tab) == "643 518 643 391 1,034 1,034 518 329 539 728 518"
  expect tab.texts(css(".bridge")) == ["65t", "45t"]
  expect tab.is_checked("65 t bridge on River Road")
  expect tab.attribute("65 t bridge on River Road, on the map", "aria-checked") == "true"
  expect tab.texts(css(".pays label")).has("Gravel Midland Track")
}

test "the best mix replaces whatever was switched on" {
  tab = open_tab("/")
  tab.click("Gravel Saddle Track")
  expect tab.is_visible("Upgrades lose $27,340")
  expect becomes_true(5s, () => tab.is_visible("Cut the total by $141,764"))
  expect tab.has_text(
    css(".best"),
    "Gravel Midland Track + 65 t bridge on River Road + Gravel Gully Track",
  )
  tab.click("Use this mix")
  expect totals(tab) == "$587,482 $216,000 $0 $803,482"
  expect tab.is_visible("You have it.") and not tab.is_checked("Gravel Saddle Track")
}

test "a switch can be undone and redone, and outlasts a reload" {
  tab = open_tab("/")
  expect tab.is_disabled("Undo")
  tab.click("Build Skyline Link")
  expect tab.count(css(".road .proposed")) == 0
  tab.click("Undo")
  expect totals(tab) == example_totals
  tab.click("Redo")
  tab.reload()
  expect tab.is_checked("Build Skyline Link")
}

test "two tabs share the plan, and neither can undo the other's work" {
  (first, second) = (open_tab("/"), open_tab("/"))
  first.click("Build Skyline Link")
  second.click("Gravel Gully Track")
  expect first.is_visible("2 of 6 switched on") and first.is_disabled("Undo")
}

test "the bars are in proportion to the saving and the price" {
  tab = open_tab("/")
  saving = tab.bounding_box(css(".upgrades li:first-child .saving")).width
  price = tab.bounding_box(css(".upgrades li:first-child .price")).width

  // The first upgrade saves $14,660 for $42,000.
  expect (saving / price - 0.349).abs() < 0.01
}

test "when nothing pays, the advice is to build nothing" {
  tab = open_tab("/")
  for road in ["River Road", "Gully Track"] {
    show_panel(tab, road)
    enter(tab, "Price", "900000")
  }

  tab.click("Gravel Gully Track")
  tab.click("Back to the plan")
  expect becomes_true(5s, () => tab.is_visible("Cut the total by $779,834"))
  expect tab.has_text(css(".best"), "Switch everything off")
  tab.click("Use this mix")
  expect tab.is_visible("Build nothing.") and totals(tab) == example_totals
}

test "the advice follows a road's deletion in another tab" {
  (first, second) = (open_tab("/"), open_tab("/"))
  expect becomes_true(5s, () => first.is_visible("Cut the total by $114,424"))
  show_panel(second, "Gully Track")
  second.click("Delete Gully Track")

  // Gravel on that road gained $57,166 by itself.
  expect becomes_true(5s, () => first.is_visible("Cut the total by $57,258"))
  first.click("Use this mix")
  expect first.is_visible("Upgrades gain $57,258") and second.is_visible("2 of 5 switched on")
}

test "a planner who has beaten the search is still told of a switch that gains" {
  tab = open_with(two_ways_plan())
  expect becomes_true(5s, () => tab.is_visible("Use this mix"))
  tab.click("Build Road 1")
  tab.click("Build Road 2")
  expect tab.is_visible("Gains $90")
  expect tab.texts(css(".best strong")) == ["Cut the total by $90"]
  tab.click("Use this mix")
  expect tab.is_visible("You have it.") and totals(tab) == "$700 $1,110 $0 $1,810"
}

const warning = "Best found (too many combinations to try them all)"

test "on an estate of forked valleys, the mix builds each one's cheaper way out" {
  set_time_limit(120s)
  (plan, heading, expected) = each(
    (forked_valleys(3), "Best of all combinations", "$57,600 $75,000 $0 $132,600"),
    (forked_valleys(10), "Best of all combinations", "$192,000 $250,000 $0 $442,000"),
    (forked_valleys(3, has_trunk: true), warning, "$82,200 $125,000 $0 $207,200"),
  )
  tab = open_with(plan)
  expect becomes_true(10s, () => tab.is_visible("Use this mix"))
  tab.click("Use this mix")
  expect totals(tab) == expected
  expect tab.texts(css(".best h2, .best strong")) == [heading, "You have it."]
}

test "a planner who has beaten the search is still told of a valley that could be cheaper" {
  var plan = two_ways_plan()
  (gums, mill) = (add(edit plan, stand(300)), PlaceId(3))
  propose_way(edit plan, gums, mill, 5, [1000, 100])
  propose_way(edit plan, gums, mill, 5, [600, 600])

  // They've found the way that the search misses, but have taken the dearer one from the gums.
  ids = plan.upgrade_ids()
  tab = open_with(plan.with_only(ids[..3] + ids[15..]))
  expect becomes_true(5s, () => tab.is_visible("Cut the total by $100"))
  tab.click("Use this mix")
  expect totals(tab) == "$1,500 $2,210 $0 $3,710"
  expect tab.texts(css(".best h2, .best strong")) == [warning, "You have it."]
}

test "the advice says how much timber its mix abandons" {
  tab = open_tab("/")
  expect becomes_true(5s, () => tab.is_visible("Cut the total by $114,424"))
  expect not tab.has_text(css(".best"), "no route")

  show_panel(tab, "Trucks")
  enter(tab, "Timber is worth", "20")
  show_panel(tab, "Upgrades")
  expect becomes_true(5s, () => tab.is_visible("Cut the total by $57,258"))
  expect tab.texts(css(".best .stranded")) == ["4,100 t is left with no route."]
  tab.click("Use this mix")
  expect totals(tab).ends_with("$799,148") and tab.is_visible("You have it.")
  expect tab.texts(css(".best .stranded")) == ["4,100 t is left with no route."]
}

test "whatever the advice is, its abandoned timber can be read without scrolling the card" {
  set_time_limit(120s)
  (timber_value, verdict, tonnes) = each(
    (units.Rate(35), "Cut the total by $896,000", "700 t"),
    (units.Rate(1), "Build nothing.", "42,700 t"),
  )
  var plan = Plan { ..forked_valleys(10, has_trunk: true), timber_value }
  _ = add(edit plan, stand(700))
  tab = open_with(plan)
  expect becomes_true(5s, () => tab.is_visible(verdict))
  for width in [1280, 390, 320] {
    tab.resize(width, 800)
    (card, above) = (tab.bounding_box(css(".best")), tab.bounding_box(css(".best p")))
    line = tab.bounding_box(css(".best > b", text: "{tonnes} is left with no route."))
    expect above.y + above.height <= line.y and line.y + line.height <= card.y + card.height
    expect tab.bounding_box(css(".best strong")).height <= above.height
  }
}

test "an upgrade that raises the hauls' cost says what it adds" {
  tab = open_with(Plan { ..example.plantation(), timber_value: 0 })
  expect tab.texts(css(".upgrades li", showing: "Gully Track"))
    == ["Gravel Gully Track Loses $86,334 Adds $23,334 Costs $63,000 For Black Gully"]
}

test "with dates and interest, the bridge loses until it's put off to Owl Spur's year" {
  tab = open_with(dated_plan())
  expect becomes_true(5s, () => tab.is_visible("Cut the total by $40,019"))
  expect tab.texts(css(".best p")) == ["Cut the total by $40,019 Gravel Gully Track"]
  expect tab.texts(css(".upgrades li"))[3..5] == [
    "65 t bridge on River Road Loses $19,199 Ready in year 1 Saves $75,801 Costs $95,000 Shared by High Saddle, Owl Spur",
    "Gravel Gully Track In mix Gains $40,019 Ready in year 1 Saves $103,019 Costs $63,000 For Black Gully Repaid in year 3",
  ]

  show_panel(tab, "River Road")
  enter(tab, "Ready in year", "6")
  expect tab.texts(css(".quotes .verdict, .quotes .bars, .quotes .who b"))
    == ["Gains $11,144", "Saves $75,801 Costs $64,657", "Repaid in year 9"]
  tab.click("Back to the plan")
  expect becomes_true(
    5s,
    () => tab.has_text(css(".best"), "65 t bridge on River Road + Gravel Gully Track"),
  )
  tab.click("Use this mix")
  expect totals(tab) == "$489,151 $127,657 $0 $616,808"
}

test "an upgrade that's ready after the last harvest saves nothing, and pays no upkeep" {
  tab = open_with(dated_plan_with(river_bridge, 12, upkeep: 2000))
  expect tab.texts(css(".upgrades li"))[3]
    == "65 t bridge on River Road Loses $40,746 Ready in year 12 · $2,000 of upkeep a year Saves $0 Costs $40,746 Helps no stand, as the others are switched"
}

test "the figures are called values today just when there's interest" {
  tab = open_with(dated_plan())
  expect tab.texts(css(".basis")) == [
    "These totals are values today, at 8% interest.",
    "The best mix, savings, costs and gains are values today, at 8% interest.",
  ]
  show_panel(tab, "River Road")
  expect tab.is_visible("Savings, costs and gains are values today, at 8% interest.")
  expect open_with(Plan { ..dated_plan(), interest: 0 }).count(css(".basis")) == 0
}

fn expect_card_is_whole(tab: BrowserTab) {
  (card, room) = (tab.bounding_box(css(".best")), tab.bounding_box(css(".best p")))
  text = tab.bounding_box(css(".best .mix"))
  expect text.y + text.height <= room.y + room.height + 0.5
  expect room.y + room.height <= card.y + card.height
}

test "a mix that won't fit its card is counted there, and marked in the list" {
  set_time_limit(120s)
  tab = open_with(forked_valleys(10))
  expect becomes_true(10s, () => tab.is_visible("20 upgrades, marked below"))
  marked = tab.texts(css(".upgrades li:has(.in-mix) label"))
  expect marked.size == 20 and marked[..3] == ["Build Road 1", "Build Road 2", "Build Road 6"]
  for width in [1280, 390, 320] {
    tab.resize(width, 800)
    wait(1s)
    expect_card_is_whole(tab)
  }

  tab.click("Use this mix")
  expect tab.count(css(".in-mix")) == 0
}

test "a mix is named whenever its card has room" {
  tab = open_tab("/")
  names = "Gravel Midland Track + 65 t bridge on River Road + Gravel Gully Track"
  for (width, expected) in [(390, names), (300, "3 upgrades, marked below"), (800, names)] {
    tab.resize(width, 800)
    wait(1s)
    expect tab.texts(css(".best .mix")) == [expected]
    expect_card_is_whole(tab)
  }
}

fn rename(tab: BrowserTab, item: Str, name: Str) {
  show_panel(tab, item)
  enter(tab, "Name", name)
  tab.click("Back to the plan")
}

test "the advice outlasts new names and a move, and still follows a stand's tonnes" {
  set_time_limit(120s)
  tab = open_tab("/")
  tab.set_frame_rate(1)
  expect becomes_true(5s, () => tab.is_visible("Cut the total by $114,424"))

  // The page's clock stands still unless the test waits, and only then does a search pause and
  // show.
  wait(1s)
  always(
    () => not tab.is_visible("Searching…"),
    () => {
      show_panel(tab, "Semi")
      enter(tab, "Name", "Artic")
      show_panel(tab, "Upgrades")
      rename(tab, "Owl Spur", "Owl Knob")
      rename(tab, "Gully Track", "Creek Way")
      tab.hover("High Saddle on the map")
      tab.pointer_down()
      tab.point_at(the_map, 60.0, 200.0)
      tab.pointer_up()
    },
  )

  expect tab.attribute("High Saddle on the map", "transform") != "translate(130 110)"
  expect tab.texts(css(".best p")) == [
    "Cut the total by $114,424 Gravel Midland Track + 65 t bridge on River Road + Gravel Creek Way",
  ]

  // Gravel on that road gained $57,166 by itself.
  show_panel(tab, "Black Gully")
  enter(tab, "Harvest", "0")
  tab.click("Back to the plan")
  expect becomes_true(5s, () => tab.is_visible("Cut the total by $57,258"))
}

test "of all the names and spots in a plan, none restarts the search, and a figure does" {
  set_time_limit(120s)
  var plan = each(dated_plan(), forked_valleys(3, has_trunk: true))
  tab = open_with(plan)
  tab.set_frame_rate(1)
  expect becomes_true(10s, () => tab.is_visible("Use this mix"))
  advice = tab.texts(css(".best strong"))
  match each(0..4) {
    0 => for _, edit place in plan.places { place.name = "Old {place.name}" }
    1 => for _, edit place in plan.places { place.spot.x += 50 }
    2 => for _, edit road in plan.roads { road.name = "Old {road.name}" }
    else => for edit truck in plan.trucks { truck.name = "Lorry" }
  }

  wait(1s)
  always(() => tab.texts(css(".best strong")) == advice, () => store_plan(tab, plan))

  wait(1s)
  store_plan(tab, Plan { ..plan, timber_value: 50 })
  expect tab.is_visible("Searching…")
}
