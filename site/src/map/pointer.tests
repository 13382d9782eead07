import test_tabs { css, open_tab }
import ../driving { click_at, drag_by }
import ../reading { example_totals, middle_of, pixel_of, saved_text, the_map, totals }
import ../rules/places { Spot }

with test_tabs

const quarry = "Quarry on the map"

fn is_near(a: (F64, F64), b: (F64, F64)) -> Bool { (a.0 - b.0).hypot(a.1 - b.1) < 1.0 }

test "picking a stand traces its route, and picking bare ground clears it" {
  tab = open_tab("/")
  tab.click("Owl Spur on the map")
  expect tab.texts(css(".signs.highlighted .label"))
    == ["Spur Road · 10.5 km", "River Road · 9 km", "Mill Road · 7 km"]
  drag_by(tab, (20.0, 450.0), 0.0, 0.0)
  tab.pointer_up()
  expect tab.count(css(".highlighted")) == 0
}

test "a dragged place follows the pointer, changes no cost, and is one step to undo" {
  tab = open_tab("/")
  (x, y) = middle_of(tab, "Quarry")
  drag_by(tab, (x, y), 40.0, -60.0)
  tab.pointer_up()
  expect is_near(middle_of(tab, "Quarry"), (x + 40.0, y - 60.0))
  expect totals(tab) == example_totals
  tab.click("Undo")
  expect middle_of(tab, "Quarry") == (x, y) and tab.is_disabled("Undo")
}

test "a drag that's interrupted puts the place back" {
  tab = open_tab("/")
  (x, y) = middle_of(tab, "Quarry")
  tab.finger_down(the_map, x, y)
  tab.finger_move(the_map, x + 50.0, y)
  expect tab.attribute(quarry, "transform") != "translate(740 430)"
  if each(false, true) {
    tab.cancel_touch()
  } else {
    tab.finger_down(the_map, 20.0, 450.0, finger: 2)
    tab.finger_up()
    tab.finger_up(finger: 2)
  }

  expect tab.attribute(quarry, "transform") == "translate(740 430)" and tab.is_disabled("Undo")
}

test "dragging bare ground pans the map, and leaves the plan alone" {
  tab = open_tab("/")
  (x, y) = middle_of(tab, "Quarry")
  drag_by(tab, (20.0, 450.0), 30.0, -50.0)
  tab.pointer_up()
  expect is_near(middle_of(tab, "Quarry"), (x + 30.0, y - 50.0)) and tab.is_disabled("Undo")
  tab.click("Zoom in")
  tab.click("Show all")
  expect middle_of(tab, "Quarry") == (x, y)
}

test "the arrow keys move a place that has the focus" {
  tab = open_tab("/")
  tab.press_in(quarry, "left")
  tab.press("down")
  expect tab.attribute(quarry, "transform") == "translate(730 440)"
}

test "resizing the window keeps the planner's zoom" {
  tab = open_tab("/")
  tab.click("Zoom in")
  before = middle_of(tab, "Three Ways")
  tab.resize(1400, 900)
  expect middle_of(tab, "Three Ways") == before
}

test "flipping a switch with the stand tool in hand adds no stand" {
  tab = open_tab("/")
  tab.click("Stand")
  tab.click("Gravel Gully Track, on the map")
  expect totals(tab) == "$797,740 $63,000 $0 $860,740"
}

test "whatever is in hand, pressing a control on the map does just what its key does" {
  set_time_limit(5m)
  tool = each(editing.Tool.all)
  (by_pointer, by_key) = (open_tab("/"), open_tab("/", browser: "other"))
  for tab in [by_pointer, by_key] {
    tab.set_frame_rate(1)
    tab.click(tool.label)
    tab.press_in("High Saddle on the map", "enter")
  }

  for control in [
    "Build Skyline Link, on the map",
    "65 t bridge on River Road, on the map",
    "Rains",
    "Show all",
  ] {
    by_pointer.click(control)
    by_key.press_in(control, "enter")
    expect by_pointer.texts(css("main")) == by_key.texts(css("main"))
  }
}

test "moving a place with the arrow keys is one step to undo, as a drag is" {
  tab = open_tab("/")
  for key in ["left", "left", "down"] { tab.press_in(quarry, key) }
  tab.click("Undo")
  expect tab.attribute(quarry, "transform") == "translate(740 430)" and tab.is_disabled("Undo")
}

test "whatever comes between two moves by key, Undo takes back just the second" {
  set_time_limit(120s)
  tab = open_tab("/")
  tab.click("Gravel Gully Track")
  for _ in 0..2 { tab.press_in(quarry, "left") }
  match each(0..4) {
    0 => tab.click("Build Skyline Link")
    1 => tab.press_in("Top Gate on the map", "up")
    2 => tab.click("Undo")
    else => open_tab("/").click("Build Skyline Link")
  }

  before = saved_text(tab)
  for _ in 0..2 { tab.press_in(quarry, "down") }
  expect saved_text(tab) != before
  tab.click("Undo")
  expect saved_text(tab) == before
}

test "a stand that's dragged onto a road doesn't join it" {
  tab = open_tab("/")
  tab.click("Stand")
  click_at(tab, 800.0, 400.0)
  tab.click("Select")
  (from, highway) = (middle_of(tab, "Stand 1"), pixel_of(tab, Spot { x: 684, y: 559 }))
  drag_by(tab, from, highway.0 - from.0, highway.1 - from.1)
  tab.pointer_up()
  expect is_near(middle_of(tab, "Stand 1"), highway)
  expect tab.count(css(".road")) == 13 and tab.has_text("Stand 1 on the map", "No route")
  expect totals(tab).ends_with("$1,092,906")
}
