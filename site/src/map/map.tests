import test_tabs { css, open_tab, wait }
import ../driving { enter, open_with, show_panel }
import ../reading { loads, totals }
import ../rules/fixtures { dated_plan, dated_plan_with, gully_gravel, river_bridge }

with test_tabs

test "each road shows its length, its bridge and its loads" {
  tab = open_tab("/")
  expect tab.texts(css(".signs text")).join(" ")
    == [
      "Saddle Track · 9.5 km 643",
      "Ridge Road · 8.5 km 518",
      "Midland Track · 10 km",
      "Skyline Link · 11.5 km",
      "Spur Road · 10.5 km 1,172",
      "River Road · 9 km 25t 1,172",
      "Gully Track · 10.5 km",
      "Mill Road · 7 km 1,172",
      "Camp Road · 9 km 45t 1,161",
      "Fern Track · 10 km 329",
      "Coast Road · 9 km 539",
      "Flat Road · 9.5 km 1,371",
      "Valley Highway · 28 km 1,161",
    ].join(" ")
  expect tab.count(css(".road .dirt")) == 4 and tab.count(css(".road .proposed")) == 1
  expect tab.count(css(".traffic[stroke-width='0']")) == 3
  expect tab.attribute(css(".traffic[stroke-width='28']"), "d")
    == tab.attribute(css("[aria-label='Flat Road on the map'] .verge"), "d")
  expect tab.texts(css(".stand:has(.no-route) text"))
    == ["Black Gully", "4,100 t · rains", "No route"]
}

test "in the rains, dirt roads are closed and only that season's loads are counted" {
  tab = open_tab("/")
  tab.click("Rains")
  expect tab.count(css(".signs .closed")) == 4
  expect tab.texts(css(".signs .loads")) == ["518", "518", "210", "728", "518"]
  expect tab.texts(css(".resting .name")) == ["High Saddle", "Owl Spur", "Fern Hollow"]
  tab.click("Dry")
  expect tab.count(css(".signs .closed")) == 0
  expect tab.texts(css(".signs .loads")).join(" ") == "643 1,172 1,172 1,172 643 329 329 643 643"
}

test "the trucks on the map have the size and the route of the one that's sent" {
  tab = open_tab("/")
  expect tab.count(css(".convoy")) == 5
  tab.click("Long Flat on the map")

  // It goes by B-double, west to the pulp mill.
  expect tab.count(css(".convoy .logs")) == 3
  before = tab.bounding_box(css(".convoy")).x
  wait(1s)
  expect tab.bounding_box(css(".convoy")).x < before - 20.0
  tab.click("Dry")
  expect tab.count(css(".convoy")) == 0
}

test "the map shows one year's loads and bridge limits, and the totals stay as they are" {
  tab = open_with(dated_plan_with(river_bridge, 7))
  for (year, season, expected) in [
    ("Year 6", "All year", "25t 1,172"),
    ("Year 7", "All year", "65t"),
    ("Year 9", "All year", "65t 643"),
    ("Year 9", "Rains", "65t"),
    ("Year 9", "Dry", "65t 643"),
    ("All years", "All year", "65t 1,815"),
  ] {
    tab.type("Year on the map", year)
    tab.click(season)
    expect tab.texts(css(".signs text"))
      .join(" ")
      .contains("River Road · 9 km {expected} Gully Track")
    expect totals(tab) == "$517,920 $59,869 $123,023 $700,812"
  }
}

test "a year's map has that year's roads, trucks and stranded stands" {
  tab = open_with(dated_plan_with(gully_gravel, 4))
  tab.click("Rains")

  // These are the closed roads, the stranded stands, the convoys and the stands that are cut.
  for (year, counts) in [
    ("Year 3", [4, 1, 0, 1]),
    ("Year 4", [3, 0, 1, 1]),
    ("All years", [3, 1, 2, 3]),
  ] {
    tab.type("Year on the map", year)
    expect [".closed", ".no-route", ".convoy", ".stand:not(.resting)"].map(
      mark => tab.count(css(mark))
    ) == counts
  }

  tab.type("Year on the map", "Year 3")
  tab.click("Dry")
  expect tab.count(css(".no-route")) == 0 and tab.count(css(".road .dirt")) == 4
}

test "the map shows years just while one of them isn't 1" {
  expect open_with(dated_plan()).texts(css(".stand .year"))
    == ["Year 9", "Year 4", "Year 6", "Year 3", "Year 2", "Year 1"]

  tab = open_tab("/", browser: "other")
  before = loads(tab)
  show_panel(tab, "Saddle Track")
  enter(tab, "Ready in year", "5")
  expect tab.texts(css(".switch"))[..2] == ["Gravel · yr 5", "Gravel · yr 1"]
  tab.type("Year on the map", "Year 5")
  expect loads(tab) == ""

  tab.click("Undo")
  expect not tab.is_visible("Year on the map") and tab.count(css(".stand .year")) == 0
  expect tab.texts(css(".switch"))[0] == "Gravel" and loads(tab) == before
}
