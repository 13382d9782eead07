import test_tabs { css }
import ../driving { enter, open_panel, press_slowly }
import ../reading { example_totals, totals }

with test_tabs

test "a road lists the stands that use it" {
  tab = open_panel("Flat Road")
  expect tab.is_visible("Traffic: 1,371 loads")
  expect tab.texts(css(".hauls button")) == ["High Saddle", "Cloud Ridge", "Long Flat"]
}

test "a longer road costs more for each load over it" {
  tab = open_panel("Spur Road")
  enter(tab, "Length", "11.5")

  // Owl Spur's 1,172 loads go from $165.20 to $170 each.
  expect totals(tab) == "$780,032 $0 $143,500 $923,532"
  enter(tab, "Length", "0")
  expect tab.is_visible("Length: enter 0.1 to 1,000 km, in tenths.")
  expect totals(tab) == "$780,032 $0 $143,500 $923,532"
}

test "a bridge that's rated below the lightest truck sends its traffic round" {
  tab = open_panel("River Road")
  enter(tab, "Bridge limit", "24")
  expect totals(tab) == example_totals
  enter(tab, "Bridge limit", "23.9")
  expect tab.is_visible("Traffic: 0 loads")

  // Owl Spur now takes 586 loads by the highway, at $483.60 each.
  expect totals(tab) == "$864,182 $0 $143,500 $1,007,682"
}

test "a road that's turned to dirt loses its traffic in the rains" {
  tab = open_panel("Ridge Road")
  tab.type("Surface", "Dirt")
  expect tab.is_visible("Traffic: 0 loads") and tab.is_visible("18,600 t has no route")
}

test "a stronger bridge can be proposed, priced, switched on and withdrawn" {
  tab = open_panel("Fern Track")
  expect tab.texts(css(".offers button")) == ["Not built yet", "Gravel", "Seal"]
  tab.click("Crosses a bridge")
  tab.click("43 t bridge")
  expect tab.texts(css(".offers button")) == ["Not built yet", "Gravel", "Seal", "63 t bridge"]
  enter(tab, "Price", "20,000")
  enter(tab, "New limit", "50")

  // Without it, the Rigid takes 658 loads at $139.20, which is $91,594 against the Semi's $66,787.
  expect tab.texts(css(".verdict")) == ["Gains $4,807"]
  tab.click("50 t bridge on Fern Track")
  expect totals(tab) == "$774,406 $20,000 $143,500 $937,906"
  tab.click("Withdraw: 50 t bridge")
  expect totals(tab) == "$799,213 $0 $143,500 $942,713"
}

test "taking a bridge away stops the charge for strengthening it" {
  tab = open_panel("River Road")
  tab.click("65 t bridge on River Road")
  tab.click("Crosses a bridge")
  expect totals(tab) == "$652,720 $0 $143,500 $796,220"
}

test "a road that isn't built yet carries nothing" {
  tab = open_panel("Fern Track")
  tab.click("Not built yet")
  expect tab.is_visible("Traffic: 0 loads") and tab.value("Price") == "60000"
  tab.click("It's already built")
  expect totals(tab) == example_totals
}

test "a road in the best mix can be deleted" {
  tab = open_panel("Gully Track")
  tab.click("Delete Gully Track")
  expect tab.is_visible("Best of all 32 combinations") and tab.count(css(".road")) == 12
}

test "a click that follows an entry saves it, and does its own job" {
  set_time_limit(120s)
  (field, entry, button, expected) = each(
    (
      "Upkeep",
      "2000",
      "Seal",
      ["Ready in year 1 · $2,000 of upkeep a year", "Costs $97,000", "Costs $180,000"],
    ),
    (
      "Ready in year",
      "6",
      "Seal",
      ["Ready in year 6", "Costs $95,000", "Ready in year 1", "Costs $180,000"],
    ),
    ("Upkeep", "2000", "Withdraw: 65 t bridge", List<Text>()),
  )
  tab = open_panel("River Road")
  tab.type(field, entry)
  press_slowly(tab, button)
  expect tab.texts(css(".quotes li > small:not(.who), .bars span:last-of-type")) == expected
}
