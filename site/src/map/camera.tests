import test_tabs { BoundingBox, BrowserTab, css }
import ../reading { open_with, the_map }
import ../rules/example
import ../rules/plan { Plan }

with test_tabs

fn wide_plan() -> Plan {
  var plan = example.plantation()
  for _, edit place in plan.places { place.spot.x *= 2 }
  plan
}

fn is_inside(box: BoundingBox, frame: BoundingBox) -> Bool {
  frame.x <= box.x
    and box.x + box.width <= frame.x + frame.width
    and frame.y <= box.y
    and box.y + box.height <= frame.y + frame.height
}

fn places_in_view(tab: BrowserTab) -> Int {
  frame = tab.bounding_box(the_map)
  tab.bounding_boxes(css(".place")).count(box => is_inside(box, frame))
}

test "after New and Undo, every place of a wide plan is in view" {
  tab = open_with(wide_plan())
  for step in ["New", "Blank map", "Replace", "Undo"] { tab.click(step) }
  expect places_in_view(tab) == 12
}
