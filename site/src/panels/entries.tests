import test_tabs { BrowserTab, css, open_blank_tab, open_tab, wait }
import ../driving { click_at, enter, open_panel, press_at, press_slowly, show_panel, store_plan }
import ../reading { example_totals, pixel_of, saved_plan, the_map, totals }
import ../rules/example
import ../rules/places { Spot }
import ../rules/plan { Plan }
import ../rules/units { PlaceId }

with test_tabs

test "every number that's refused says what its field takes, and changes nothing" {
  set_time_limit(5m)
  (panel, field, wanted, too_fine) = each(
    ("Owl Spur", "Harvest", "whole tonnes, from 0 to 1,000,000", "12.5"),
    ("Owl Spur", "Harvest year", "a whole year, from 1 to 30", "2.5"),
    ("River Road", "Ready in year", "a whole year, from 1 to 30", "2.5"),
    ("River Road", "Length", "0.1 to 1,000 km, in tenths", "1.25"),
    ("River Road", "Bridge limit", "1 to 500 tonnes, in tenths", "1.25"),
    ("River Road", "Price", "whole dollars, from 0 to a billion", "12.5"),
    ("River Road", "Upkeep", "whole dollars, from 0 to a billion", "12.5"),
    ("Years", "Interest rate", "0 to 25%, in tenths", "8.25"),
    ("Trucks", "Timber is worth", "$0 to $1,000, in whole cents", "1.2345"),
  )
  tab = open_panel(panel)
  before = tab.value(field)
  notice = "{field}: enter {wanted}."
  for (entry, key) in [(too_fine, "enter"), ("abc", "tab"), ("", "enter"), ("-1", "tab")] {
    expect not tab.is_visible(notice)
    tab.type(field, entry)
    tab.press(key)
    expect tab.is_visible(notice) and not tab.has_text(css("body"), "isn't valid")
    expect tab.value(field) == before
    tab.click("Dismiss")
  }

  expect totals(tab) == example_totals and tab.is_disabled("Undo")
}

test "a field follows Undo, and keeps its latest entry when the next is refused" {
  tab = open_panel("Owl Spur")
  for entry in ["700", "abc"] { enter(tab, "Harvest", entry) }
  expect tab.value("Harvest") == "700"
  tab.click("Undo")
  expect tab.value("Harvest") == "16400"
}

test "a number may have the decimal mark of the planner's language" {
  tab = open_blank_tab()
  tab.set_language("de")
  tab.visit("/")
  show_panel(tab, "River Road")
  enter(tab, "Length", "9,5")
  expect tab.is_visible("River Road · 9.5 km")
}

test "Escape drops an entry, though its field stays on the page" {
  tab = open_panel("Trucks")
  for (panel, field, entry, saved) in [
    ("Trucks", "Timber is worth", "3", "35.00"),
    ("Years", "Interest rate", "9", "0.0"),
  ] {
    show_panel(tab, panel)
    tab.type(field, entry)
    tab.press("escape")
    show_panel(tab, "Stands")
    expect totals(tab) == example_totals and tab.is_disabled("Undo")
    show_panel(tab, panel)
    expect tab.value(field) == saved
  }

  tab.click("Stand")
  click_at(tab, 800.0, 400.0)
  tab.type("Harvest", "3")
  tab.press("escape")
  tab.click("Select")
  expect tab.value("Harvest") == "5000" and totals(tab).ends_with("$1,092,906")
}

// The fields are read off the page, so one that's added later is tried too. With a drawing tool in
// hand, Escape leaves the panel open.
test "in every field, Escape brings back what's saved, and a later entry still counts" {
  set_time_limit(5m)
  panel = each("Owl Spur", "Quarry", "Alder Pulp Mill", "River Road", "Years", "Semi")
  tab = open_panel(panel)
  tab.set_frame_rate(1)
  fields = tab.texts(css("aside label:has(input:not([type=checkbox]))"))
  expect not fields.is_empty()
  for field in fields {
    saved = tab.value(field)
    for (entry, key) in [
      ("7", "tab"),
      ("7", "enter"),
      ("-x", "tab"),
      ("", "enter"),
      ("0{saved}", "tab"),
    ] {
      tab.click("Mill")
      tab.type(field, entry)
      tab.press("escape")
      expect tab.value(field) == saved and tab.is_focused(field)
      tab.press(key)
      expect tab.value(field) == saved and tab.is_disabled("Undo") and not tab.is_visible("Dismiss")
    }

    enter(tab, field, "7")
    tab.click("Mill")
    tab.type(field, "8")
    tab.press("escape")
    expect tab.value(field) is "7" | "7.0" | "7.00"
    tab.click("Undo")
    expect tab.value(field) == saved and tab.is_disabled("Undo")
  }
}

test "in every list, Escape drops the choice that the arrow keys had reached" {
  set_time_limit(120s)
  (panel, list) =
    each(("River Road", "Surface"), ("Owl Spur", "Cut in"), ("Owl Spur", "Deliver to"))
  tab = open_panel(panel)
  saved = tab.value(list)
  _ = tab.bounding_box(list)  // Only Chromium opens a list.
  for last_key in ["escape", "enter"] {
    tab.click(list)
    for key in ["down", "backspace", last_key] { tab.press(key) }
    expect (tab.value(list) == saved) == (last_key == "escape")
    expect tab.is_disabled("Undo") == (last_key == "escape")
  }
}

// The plan and the panel that are left by an entry and then a press.
fn after_pressing(
  tab: BrowserTab,
  panel: Str,
  field: Str,
  entry: Str,
  control: Str,
  is_finger: Bool,
  presses_enter: Bool,
) -> (Plan, List<Text>) {
  store_plan(tab, example.plantation())
  wait(10s)  // Any toast goes, and the next press isn't half of a double click.
  show_panel(tab, panel)
  tab.type(field, entry)
  if presses_enter {
    tab.press("enter")
    wait(10s)
  }

  box = tab.bounding_box(control)
  press_at(tab, box.x + box.width / 2.0, box.y + box.height / 2.0, is_finger)
  (saved_plan(tab), tab.texts(css("aside h2")))
}

const road_controls: List<Text> = [
  "Seal",
  "Withdraw: 65 t bridge",
  "Crosses a bridge",
  css(".quotes [role=switch]"),
  "Owl Spur",
  "Rains",
]

const map_controls: List<Text> = ["Gravel Gully Track, on the map", "Quarry on the map"]

test "whatever an entry moves, a click or a tap after it does what it would after Enter" {
  set_time_limit(5m)
  (panel, field, entry, controls) = each(
    ("River Road", "Name", "The long and winding road that leads down to the river", road_controls),
    ("River Road", "Upkeep", "2000", road_controls),
    ("River Road", "Ready in year", "6", road_controls),
    ("River Road", "Price", "-1", road_controls),
    ("River Road", "Bridge limit", "50", road_controls),
    ("High Saddle", "Harvest", "0", ["Saddle Track", "Back to the plan"]),
    ("Years", "Interest rate", "7", map_controls),
  )
  tab = open_tab("/")
  tab.set_frame_rate(1)
  tab.resize(1280, 1000)
  for control in controls {
    expected = after_pressing(tab, panel, field, entry, control, false, true)
    for is_finger in [false, true] {
      expect after_pressing(tab, panel, field, entry, control, is_finger, false) == expected
    }
  }
}

test "a place that's put on a road after an entry is on that road, though the map has moved" {
  is_finger = each(false, true)
  tab = open_panel("Years")
  tab.click("Junction")
  tab.type("Interest rate", "7")
  (frame, (x, y)) = (tab.bounding_box(the_map), pixel_of(tab, Spot { x: 684, y: 559 }))
  press_at(tab, frame.x + x, frame.y + y, is_finger)
  plan = saved_plan(tab)
  expect plan.interest == 7 and plan.neighbors(PlaceId(13)).size == 2
}

test "a press that's dragged off its button saves the entry, and does no more" {
  tab = open_panel("River Road")
  tab.type("Upkeep", "2000")
  box = tab.bounding_box("Seal")
  tab.hover("Seal")
  tab.pointer_down()
  tab.point_at(css("body"), box.x + 150.0, box.y)
  tab.pointer_up()
  expect tab.texts(css(".bars span:last-of-type")) == ["Costs $97,000"]
}

test "a click on a road that an entry takes off the route doesn't open the one in its place" {
  tab = open_panel("High Saddle")
  tab.type("Harvest", "0")
  press_slowly(tab, "Camp Road")
  expect tab.texts(css("aside h2, .route li:nth-child(2) button"))
    == ["High Saddle", "Midland Track"]
}

test "each field takes its limit, and keeps that when it refuses the next value" {
  set_time_limit(120s)
  (panel, field, limit, beyond, wanted, total) = each(
    (
      "Owl Spur",
      "Harvest",
      "1000000",
      "1000001",
      "whole tonnes, from 0 to 1,000,000",
      "$12,524,363",
    ),
    ("River Road", "Length", "1000", "1000.1", "0.1 to 1,000 km, in tenths", "$1,007,682"),
    ("River Road", "Bridge limit", "500", "500.1", "1 to 500 tonnes, in tenths", "$796,220"),
    ("River Road", "Bridge limit", "1", "0.9", "1 to 500 tonnes, in tenths", "$1,007,682"),
    (
      "River Road",
      "Price",
      "1000000000",
      "1000000001",
      "whole dollars, from 0 to a billion",
      "$917,906",
    ),
    ("Semi", "Handling", "1000", "1000.01", "$0 to $1,000, in whole cents", "$1,046,644"),
  )
  tab = open_panel(panel)
  enter(tab, field, limit)
  expect totals(tab).ends_with(total) and not tab.is_visible("Dismiss")
  enter(tab, field, beyond)
  expect tab.is_visible("{field}: enter {wanted}.")
  expect tab.value(field).to_float() == limit.to_float() and totals(tab).ends_with(total)
}

test "spare zeros are refused" {
  tab = open_panel("Spur Road")
  enter(tab, "Length", "12.50")
  expect tab.is_visible("Length: enter 0.1 to 1,000 km, in tenths.")
  expect tab.value("Length") == "10.5"
  enter(tab, "Length", "12.5")
  expect totals(tab).ends_with("$929,158")

  show_panel(tab, "River Road")
  enter(tab, "Price", "90000.00")
  expect tab.is_visible("Price: enter whole dollars, from 0 to a billion.")
  expect tab.value("Price") == "95000"
}

test "a name holds 120 bytes" {
  tab = open_panel("Owl Spur")
  longest = "ж".repeat(60)
  enter(tab, "Name", longest)
  expect tab.texts(css("aside h2")) == [longest] and not tab.is_visible("Dismiss")
  enter(tab, "Name", "ж".repeat(61))
  expect tab.is_visible("Name: enter a few words.")
  expect tab.value("Name") == longest and tab.texts(css("aside h2")) == [longest]
}

test "each number has its unit, and the keypad that it needs" {
  tab = open_panel("River Road")
  for (field, unit, keypad) in [
    ("Length", "km", "decimal"),
    ("Bridge limit", "t", "decimal"),
    ("Upkeep", "$ a year", "numeric"),
    ("Ready in year", "1–30", "numeric"),
  ] {
    expect tab.texts(css("label:has([data-unit='{unit}'])")).has(field)
    expect tab.attribute(field, "inputmode") == keypad
  }
}
