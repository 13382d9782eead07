import test_tabs { BoundingBox, BrowserTab, css }
import ../driving { click_at, drag_by, open_file, open_with }
import ../reading { map_transform, middle_of, the_map }
import ../rules/example
import ../rules/formats
import ../rules/plan { Plan }

with test_tabs

fn wide_plan() -> Plan {
  var plan = example.plantation()
  for _, edit place in plan.places { place.spot.x *= 2 }
  plan
}

fn is_inside(box: BoundingBox, frame: BoundingBox) -> Bool {
  frame.x <= box.x
    and box.x + box.width <= frame.x + frame.width
    and frame.y <= box.y
    and box.y + box.height <= frame.y + frame.height
}

fn places_in_view(tab: BrowserTab) -> Int {
  frame = tab.bounding_box(the_map)
  tab.bounding_boxes(css(".place")).count(box => is_inside(box, frame))
}

test "after New and Undo, every place of a wide plan is in view" {
  tab = open_with(wide_plan())
  for step in ["New", "Blank map", "Replace", "Undo"] { tab.click(step) }
  expect places_in_view(tab) == 12
}

test "Undo and Redo show the whole plan at a New or an Open, and keep the view at any other step" {
  set_time_limit(5m)
  tab = open_with(wide_plan())
  tab.set_frame_rate(1)
  tab.click("Gravel Gully Track")
  is_opened = each(false, true)
  if is_opened {
    open_file(tab, formats.write_plan(wide_plan()))
  } else {
    for step in ["New", "Example plantation"] { tab.click(step) }
  }

  tab.click("Replace")
  tab.press_in("Quarry on the map", "left")
  for (button, key) in [("Undo", "ctrl+z"), ("Redo", "ctrl+shift+z")] {
    for is_replacement in [false, true, false] {
      for _ in 0..2 { tab.press_in(the_map, "+") }
      before = map_transform(tab)
      expect places_in_view(tab) < 12
      if is_opened { tab.press(key) } else { tab.click(button) }
      expect (places_in_view(tab) == 12) == is_replacement
      expect (map_transform(tab) != before) == is_replacement
    }
  }
}

test "Tab brings a place that's outside a zoomed map into view" {
  tab = open_with(wide_plan())
  for _ in 0..2 { tab.click("Zoom in") }
  tab.press_in("Valley Highway on the map", "tab")
  expect tab.is_focused("Kestrel Sawmill on the map")
  expect is_inside(tab.bounding_box("Kestrel Sawmill on the map"), tab.bounding_box(the_map))
}

test "every road, place and switch is in view while it has the focus, at the same zoom" {
  set_time_limit(5m)
  (pixels, key, start) = each((1280, "tab", the_map), (390, "shift+tab", "Zoom in"))
  tab = open_with(wide_plan())
  tab.set_frame_rate(1)
  tab.resize(pixels, 800)
  for _ in 0..3 { tab.click("Zoom in") }
  zoom = map_transform(tab).scale
  expect places_in_view(tab) < 12
  window = BoundingBox { x: 0.0, y: 0.0, width: F64(pixels), height: 800.0 }
  tab.focus(start)
  for _ in 0..13 + 12 + 6 {
    tab.press(key)
    frame = tab.bounding_box(the_map)
    var box = tab.bounding_box(css("#map :focus"))

    // Of a road that's too long to fit, the middle has to show.
    if box.width > frame.width - 20.0 or box.height > frame.height - 110.0 {
      box = BoundingBox {
        x: box.x + box.width / 2.0,
        y: box.y + box.height / 2.0,
        width: 0.0,
        height: 0.0,
      }
    }

    expect is_inside(box, frame) and is_inside(box, window)
    expect map_transform(tab).scale == zoom
  }
}

test "the view stays still for a mark that's in view, or one that's pressed" {
  tab = open_with(wide_plan())
  (x, y) = middle_of(tab, "Fern Hollow")
  tab.press_in("Black Gully on the map", "tab")
  expect middle_of(tab, "Fern Hollow") == (x, y)

  // This pans the stand halfway off the edge.
  drag_by(tab, (x, 120.0), 2.0 - x, 0.0)
  tab.pointer_up()
  before = middle_of(tab, "Fern Hollow")
  click_at(tab, 5.0, y)
  expect tab.value("Name") == "Fern Hollow"
  expect before.0 < 5.0 and middle_of(tab, "Fern Hollow") == before
}
