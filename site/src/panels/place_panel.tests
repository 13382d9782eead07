import test_tabs { BrowserTab, becomes_true, css, open_tab }
import ../driving { enter, open_panel, open_with, show_panel, store_plan }
import ../reading { example_totals, totals }
import ../rules/example
import ../rules/fixtures { dated_plan_with, gully_gravel, river_bridge }
import ../rules/roads { Upgrade }

with test_tabs

test "a stand shows what each truck would cost, and the route of the one that's sent" {
  tab = open_tab("/")
  tab.click("High Saddle on the map")

  // The Rigid would cross the weak bridge, at 1,286 × (45 + 2 × (19.5 × 3 + 9 × 2.40 + 7 × 1.90)).
  expect tab.texts(css(".options li")) == [
    "Rigid 24 t loaded 1,286 loads · 35.5 km $298,095",
    "Semi 43 t loaded 643 loads · 56 km $264,916 Sent",
    "B-double 63 t loaded The bridge on River Road holds only 25 t.",
  ]
  expect tab.is_visible("Route to Kestrel Sawmill")
  expect tab.texts(css(".route li")) == [
    "Saddle Track Dirt 9.5 km",
    "Camp Road Gravel · 45 t bridge 9 km",
    "Flat Road Gravel 9.5 km",
    "Valley Highway Sealed 28 km",
  ]
}

test "a stranded stand says why, and gets out if it's cut in the dry season" {
  tab = open_tab("/")
  tab.click("Black Gully on the map")
  expect tab.has_text(css("aside .alert"), "so $143,500 of timber is lost")
  expect tab.count(css(".options li"), showing: "Gully Track is closed in the rains.") == 3
  tab.type("Cut in", "Dry season")

  // That's 147 × (70 + 2 × (10.5 × 4.40 + 7 × 2.50)).
  expect tab.texts(css(".sent")) == ["Semi 43 t loaded 147 loads · 17.5 km $29,018 Sent"]
  expect totals(tab) == "$803,424 $0 $0 $803,424"
}

test "one tonne over a whole load takes another truck" {
  tab = open_tab("/")
  tab.click("Owl Spur on the map")
  enter(tab, "Harvest", "140")
  expect tab.texts(css(".sent")) == ["Rigid 24 t loaded 10 loads · 26.5 km $1,652 Sent"]
  enter(tab, "Harvest", "141")
  expect tab.texts(css(".sent")) == ["Rigid 24 t loaded 11 loads · 26.5 km $1,817 Sent"]
}

test "a stand can be bound for one mill, and freed again" {
  tab = open_tab("/")
  tab.click("Long Flat on the map")
  tab.type("Deliver to", "Kestrel Sawmill")
  expect tab.texts(css(".route button")) == ["Valley Highway"]
  tab.type("Deliver to", "Whichever mill is cheapest to reach")
  tab.click("Alder Pulp Mill on the map")
  expect tab.is_visible("Delivered here: 539 loads")
  expect tab.texts(css(".hauls li")) == [
    "Fern Hollow Semi · 9,200 t · dry 329 loads",
    "Long Flat B-double · 8,800 t · rains 210 loads",
  ]
}

test "an entry that makes no sense changes nothing" {
  tab = open_tab("/")
  tab.click("Owl Spur on the map")
  for entry in ["-5", "lots", "", "2000000"] { enter(tab, "Harvest", entry) }
  expect tab.is_visible("Harvest: enter whole tonnes, from 0 to 1,000,000.")
  enter(tab, "Name", "  ")
  expect tab.is_visible("Name: enter a few words.")
  expect (tab.value("Name"), tab.value("Harvest")) == ("Owl Spur", "16400")
  expect totals(tab) == example_totals and tab.is_disabled("Undo")
}

test "an entry that's left half done goes to its own stand" {
  tab = open_tab("/")
  tab.click("Owl Spur on the map")
  tab.type("Harvest", "700")
  if each(false, true) {
    tab.tap("Long Flat on the map")
  } else {
    tab.click("Long Flat on the map")
  }

  expect tab.value("Harvest") == "8800"
  expect tab.has_text("Owl Spur on the map", "700 t · dry")
}

test "deleting a junction takes its roads, and Undo brings them back" {
  tab = open_panel("Old Camp")
  expect tab.is_visible("Passing through: 1,700 loads")
  tab.click("Delete Old Camp")
  expect tab.is_visible("Deleted Old Camp and 4 roads.")
  expect tab.count(css(".road")) == 9 and tab.count(css(".upgrades li")) == 5
  tab.click("Undo")
  expect totals(tab) == example_totals
}

test "a stand crosses a new bridge only from the year when it's ready" {
  tab = open_panel("River Road")
  tab.click("65 t bridge on River Road")
  enter(tab, "Ready in year", "7")
  tab.click("Owl Spur on the map")
  for entry in ["6", "0", "31"] { enter(tab, "Harvest year", entry) }
  expect tab.is_visible("Harvest year: enter a whole year, from 1 to 30.")
  expect tab.texts(css(".sent")) == ["Rigid 24 t loaded 1,172 loads · 26.5 km $193,614 Sent"]
  expect tab.texts(css(".route li"))[1] == "River Road Gravel · 25 t bridge 9 km"

  enter(tab, "Harvest year", "7")
  expect tab.texts(css(".sent")) == ["B-double 63 t loaded 391 loads · 26.5 km $121,953 Sent"]
  expect tab.texts(css(".route li"))[1] == "River Road Gravel · 65 t bridge 9 km"
  tab.click("Undo")
  expect tab.value("Harvest year") == "6" and tab.texts(css(".sent b")) == ["Rigid"]
}

test "a stand that's cut before its road is graveled is stranded, and says when that's ready" {
  tab = open_with(dated_plan_with(gully_gravel, 4))
  expect totals(tab) == "$544,948 $50,009 $123,023 $717,980"
  expect becomes_true(5s, () => tab.has_text(css(".best"), "Switch everything off"))
  tab.click("Black Gully on the map")
  expect tab.has_text(css("aside .alert"), "so $143,500 of timber is lost")
  expect tab.count(
    css(".options li"),
    showing: "The gravel on Gully Track isn't ready until year 4.",
  ) == 3
}

test "a late bridge is named by the truck that it bars, and by the one that has to go round" {
  tab = open_with(dated_plan_with(river_bridge, 7))
  tab.click("Owl Spur on the map")
  late = "The 65 t bridge on River Road isn't ready until year 7."
  expect tab.texts(css(".options li")) == [
    "Rigid 24 t loaded 1,172 loads · 26.5 km $193,614 Sent",
    "Semi 43 t loaded 586 loads · 67 km {late} $283,390",
    "B-double 63 t loaded {late}",
  ]
}

// The cost a tonne, the roading, and each upgrade's part of that.
fn costing(tab: BrowserTab) -> Text { tab.texts(css(".costing .figure")).join(" ") }

test "a stand names the upgrades that it pays for, and has no figures if it's stranded or empty" {
  tab = open_tab("/")
  tab.click("Black Gully on the map")
  expect costing(tab) == ""
  show_panel(tab, "Gully Track")
  tab.click("Gravel Gully Track")
  tab.click("Black Gully on the map")
  expect tab.texts(css(".costing li"))
    == ["Cost a tonne Haul and roading $21.06", "Roading $63,000", "Gravel Gully Track $63,000"]

  enter(tab, "Harvest", "0")
  expect costing(tab) == "" and totals(tab) == "$774,406 $63,000 $0 $837,406"
}

test "a stand that has its road both graveled and sealed pays for both" {
  var plan = example.plantation().toggled(gully_gravel)
  seal = Upgrade { work: :resurface(:sealed), price: 100_000, is_on: true }
  plan.roads[gully_gravel.road].upgrades.push(seal)
  tab = open_with(plan)
  tab.click("Black Gully on the map")
  expect tab.texts(css(".sent .figure")) == ["$21,070 Sent"]
  expect costing(tab) == "$44.90 $163,000 $63,000 $100,000"
  expect tab.texts(css(".share button")) == ["Gravel Gully Track", "Seal Gully Track"]
}

test "with interest, a stand says which dollars each of its figures is in" {
  tab = open_with(dated_plan_with(gully_gravel, 2, upkeep: 2000))
  tab.click("Black Gully on the map")
  expect tab.texts(css(".costing li")) == [
    "Cost a tonne Haul and roading, in the dollars of year 3 $25.56",
    "Roading A value today, at 8% interest $69,826",
    "Gravel Gully Track $69,826",
  ]
}

test "a stand's roading follows its upgrade's year, and Undo" {
  tab = open_tab("/")
  tab.click("Gravel Saddle Track")
  tab.click("High Saddle on the map")
  expect costing(tab) == "$16.24 $42,000 $42,000"
  expect tab.texts(css(".sent .figure")) == ["$250,256 Sent"]
  tab.click(css(".share button"))
  enter(tab, "Ready in year", "2")
  tab.click("High Saddle on the map")
  expect costing(tab) == "$14.72 $0" and tab.is_visible("It uses no upgrade")
  expect totals(tab) == "$774,406 $42,000 $143,500 $959,906"
  tab.click("Undo")
  expect costing(tab) == "$16.24 $42,000 $42,000"
}

test "a stand that shares an upgrade says so, and its share follows its tonnes" {
  tab = open_with(example.plantation().toggled(river_bridge))
  tab.click("Owl Spur on the map")

  // That's (121,953 + 45,291) ÷ 16,400. High Saddle takes its 18,000 t over the bridge too.
  expect costing(tab) == "$10.20 $45,291 $45,291"
  enter(tab, "Harvest", "2000")
  expect tab.texts(css(".share"))
    == ["65 t bridge on River Road Its share of $95,000, by tonnes $9,500"]
  tab.click("High Saddle on the map")
  expect tab.texts(css(".share .figure")) == ["$85,500"]
}

test "a stand's open panel follows another tab that withdraws its upgrade" {
  var plan = example.plantation().toggled(river_bridge)
  tab = open_with(plan)
  tab.click("Owl Spur on the map")
  expect costing(tab) == "$10.20 $45,291 $45,291"
  plan.roads[river_bridge.road].upgrades = []
  store_plan(tab, plan)
  expect costing(tab) == "$11.81 $0"
}
