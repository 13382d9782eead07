import test_tabs { BrowserTab, css, open_tab, role }
import ../driving { enter, open_panel, open_with, show_panel }
import ../reading { example_totals, totals }
import ../rules/fixtures { dated_plan, dated_plan_with, gully_gravel }

with test_tabs

test "the table of stands has each one's truck, distance, loads, cost and cost a tonne" {
  tab = open_panel("Stands")
  expect tab.texts(css("tbody tr:has(button)")) == [
    "High Saddle 18,000 t · dry Semi 56 km 643 $264,916 $14.72",
    "Cloud Ridge 14,500 t · rains Semi 55 km 518 $198,290 $13.68",
    "Owl Spur 16,400 t · dry Rigid 26.5 km 1,172 $193,614 $11.81",
    "Black Gully 4,100 t · rains No route 0 – –",
    "Fern Hollow 9,200 t · dry Semi 19 km 329 $66,787 $7.26",
    "Long Flat 8,800 t · rains B-double 18.5 km 210 $50,799 $5.77",
  ]
  expect not tab.overflows_horizontally(css(".results"))
}

fn costs_a_tonne(tab: BrowserTab) -> Text {
  tab.texts(css("tbody tr:has(button) td:last-child")).join(" ")
}

test "the stands sort by their cost a tonne, which follows a switch and Undo" {
  tab = open_tab("/")
  tab.click("Gravel Gully Track")
  show_panel(tab, "Stands")
  tab.click("Cost a tonne")
  expect costs_a_tonne(tab) == "$5.77 $7.26 $11.81 $13.68 $14.72 $21.06"
  tab.click("Cost a tonne")
  expect tab.texts(css("tbody button"))
    == ["Black Gully", "High Saddle", "Cloud Ridge", "Owl Spur", "Fern Hollow", "Long Flat"]

  // A stand that has no figure goes last.
  tab.click("Undo")
  expect costs_a_tonne(tab) == "$14.72 $13.68 $11.81 $7.26 $5.77 –"
}

test "the table of stands fits a phone with nothing cut short, even with years" {
  set_time_limit(120s)
  tab = open_with(dated_plan_with(gully_gravel, 2, upkeep: 2000))
  tab.resize(390, 800)
  show_panel(tab, "Stands")
  expect costs_a_tonne(tab) == "$14.72 $13.68 $11.81 $25.56 $7.26 $5.77"
  for heading in ["Truck", "Loads", "Cost", "Cost a tonne"] {
    tab.click(heading)
    expect not tab.overflows_horizontally(css("html, aside, .results, td, th span"))
  }
}

test "the table of roads begins with the busiest, and splits the loads by season" {
  tab = open_tab("/")
  tab.click("65 t bridge on River Road")
  show_panel(tab, "Roads")
  rows = tab.texts(css("tbody tr:has(button)"))
  expect rows[..3] == [
    "River Road Gravel · 65 t bridge 1,034 0 1,034",
    "Mill Road Sealed 1,034 0 1,034",
    "Flat Road Gravel 0 728 728",
  ]
  expect rows.size == 13
    and rows.has("Skyline Link Not built 0 0 0")
    and rows.has("Coast Road Sealed 329 210 539")
}

test "a row opens its road, and going back returns to the table" {
  tab = open_panel("Roads")
  tab.click("Mill Road")
  expect tab.value("Length") == "7.0"
  tab.click("Back to the plan")
  expect tab.is_visible(role(:table, "Loads on each road"))
}

test "the table of years has each one's payments, and fits a phone" {
  tab = open_with(dated_plan())
  tab.resize(390, 800)
  show_panel(tab, "Years")
  expect tab.texts(css("tbody tr:has(b)")) == [
    "Year 1 8,800 t 210 loads Haul $50,799 Upgrades $0 Timber lost $0 $50,799 Factor 1.0000",
    "Year 2 9,200 t 329 loads Haul $66,787 Upgrades $0 Timber lost $0 $61,838 Factor 0.9259",
    "Year 3 0 t 0 loads Haul $0 Upgrades $0 Timber lost $143,500 $123,023 Factor 0.8573",
    "Year 4 14,500 t 518 loads Haul $198,290 Upgrades $0 Timber lost $0 $157,403 Factor 0.7938",
    "Year 6 16,400 t 1,172 loads Haul $193,614 Upgrades $0 Timber lost $0 $131,774 Factor 0.6806",
    "Year 9 18,000 t 643 loads Haul $264,916 Upgrades $0 Timber lost $0 $143,134 Factor 0.5403",
  ]
  expect tab.texts(css(".rate b")) == ["$667,971"]
  for width in [390, 320] {
    tab.resize(width, 800)
    expect not tab.overflows_horizontally(css("html, aside, [role=tablist], .results, td"))
  }
}

test "the rate is range-checked, can be undone, and is kept by Blank map" {
  tab = open_with(dated_plan())
  show_panel(tab, "Years")
  enter(tab, "Interest rate", "25.1")
  expect tab.is_visible("Interest rate: enter 0 to 25%, in tenths.") and tab.is_disabled("Undo")
  enter(tab, "Interest rate", "0")
  expect totals(tab) == example_totals
  tab.click("Undo")
  expect totals(tab) == "$544,948 $0 $123,023 $667,971"
  for step in ["New", "Blank map", "Replace"] { tab.click(step) }
  expect tab.value("Interest rate") == "8.0" and tab.is_visible("Nothing is cut or paid for yet.")
}

test "once any year isn't 1, every stand shows its own" {
  tab = open_panel("Camp Road")
  enter(tab, "Ready in year", "2")
  expect tab.texts(css(".hauls small"))
    == ["Semi · 18,000 t · dry · year 1", "Semi · 14,500 t · rains · year 1"]

  dated = open_with(dated_plan())
  show_panel(dated, "Stands")
  expect dated.texts(css("tbody tr:has(button)"))[0]
    == "High Saddle 18,000 t · dry · year 9 Semi 56 km 643 $264,916 $14.72"
}
