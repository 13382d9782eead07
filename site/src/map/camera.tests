import test_tabs { BoundingBox, BrowserTab, css }
import ../reading { open_with, the_map }
import ../rules/example
import ../rules/formats
import ../rules/plan { Plan }

with test_tabs

fn wide_plan() -> Plan {
  var plan = example.plantation()
  for _, edit place in plan.places { place.spot.x *= 2 }
  plan
}

fn is_inside(box: BoundingBox, frame: BoundingBox) -> Bool {
  frame.x <= box.x
    and box.x + box.width <= frame.x + frame.width
    and frame.y <= box.y
    and box.y + box.height <= frame.y + frame.height
}

fn places_in_view(tab: BrowserTab) -> Int {
  frame = tab.bounding_box(the_map)
  tab.bounding_boxes(css(".place")).count(box => is_inside(box, frame))
}

test "after New and Undo, every place of a wide plan is in view" {
  tab = open_with(wide_plan())
  for step in ["New", "Blank map", "Replace", "Undo"] { tab.click(step) }
  expect places_in_view(tab) == 12
}

test "Undo and Redo show the whole plan at a New or an Open, and keep the view at any other step" {
  set_time_limit(5m)
  tab = open_with(wide_plan())
  tab.set_frame_rate(1)
  tab.click("Gravel Gully Track")
  is_opened = each(false, true)
  if is_opened {
    tab.add_file("plan.json", "application/json", formats.write_plan(wide_plan()).bytes)
    tab.type(css("input[type=file]"), "plan.json")
  } else {
    for step in ["New", "Example plantation"] { tab.click(step) }
  }

  tab.click("Replace")
  tab.press_in("Quarry on the map", "left")
  for (button, key) in [("Undo", "ctrl+z"), ("Redo", "ctrl+shift+z")] {
    for is_replacement in [false, true, false] {
      for _ in 0..2 { tab.press_in(the_map, "+") }
      before = tab.attribute(css("#map > g"), "transform")
      expect places_in_view(tab) < 12
      if is_opened { tab.press(key) } else { tab.click(button) }
      expect (places_in_view(tab) == 12) == is_replacement
      expect (tab.attribute(css("#map > g"), "transform") != before) == is_replacement
    }
  }
}

test "Tab brings a place that's outside a zoomed map into view" {
  tab = open_with(wide_plan())
  for _ in 0..2 { tab.click("Zoom in") }
  tab.press_in("Valley Highway on the map", "tab")
  expect tab.is_focused("Kestrel Sawmill on the map")
  expect is_inside(tab.bounding_box("Kestrel Sawmill on the map"), tab.bounding_box(the_map))
}
