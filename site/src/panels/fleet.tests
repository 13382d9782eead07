import test_tabs { css }
import ../driving { enter, open_panel, show_panel }
import ../reading { example_totals, totals }

with test_tabs

test "a truck that's made too heavy for a bridge is taken off it" {
  tab = open_panel("Rigid")
  enter(tab, "Empty weight", "11")
  expect totals(tab) == example_totals
  enter(tab, "Payload", "14.1")
  expect tab.is_visible("Carries 14.1 t · 25.1 t on a bridge")
  expect totals(tab) == "$864,182 $0 $143,500 $1,007,682"
}

test "each rate prices its own part of a haul" {
  // Only Long Flat goes by B-double: 210 loads, over 9.5 km of gravel and 9 km of seal.
  tab = open_panel("B-double")
  enter(tab, "Handling", "100")
  expect totals(tab).starts_with("$772,306")
  enter(tab, "On gravel", "3.10")
  expect totals(tab).starts_with("$768,316")

  // Fern Hollow joins it at 220 × (100 + 2 × (10 × 7.60 + 9 × 2)), in place of the Semi's $66,787.
  enter(tab, "On sealed", "2")
  expect totals(tab).starts_with("$761,109")
  enter(tab, "On dirt", "6")
  expect totals(tab).starts_with("$754,069")
}

test "the timber's value sets the loss, and so whether a road to it pays" {
  tab = open_panel("Semi")
  enter(tab, "Timber is worth", "20")
  expect totals(tab) == "$774,406 $0 $82,000 $856,406"
  show_panel(tab, "Upgrades")
  expect tab.texts(css(".pays label")) == ["65 t bridge on River Road"]
}

test "trucks can be copied and removed, but one has to stay" {
  tab = open_panel("Rigid")
  tab.click("Copy Rigid")
  for name in ["Rigid", "Semi", "B-double"] { tab.click("Remove {name}") }
  expect tab.texts(css("summary")) == ["Truck 1 Carries 14 t · 24 t on a bridge"]
  expect tab.is_disabled("Remove Truck 1")
}

test "a double click removes one truck" {
  tab = open_panel("Rigid")
  tab.double_click("Remove Rigid")
  expect tab.texts(css("summary b")) == ["Semi", "B-double"]
}

test "one truck's half-typed weight doesn't land on another, when a second tab removes a truck" {
  (first, second) = (open_panel("Semi"), open_panel("Rigid"))
  first.type("Payload", "24")
  second.click("Remove Rigid")
  first.press("enter")
  expect first.texts(css("summary")).has("B-double Carries 42 t · 63 t on a bridge")
}

test "the planner is told how to load a truck lighter" {
  expect open_panel("Semi").is_visible(
    "Trucks are weighed full. To load one lighter for a bridge, copy it and lower its payload."
  )
}
