import test_tabs { BrowserTab, css, open_tab }
import ../map/geometry { Curve, Point }
import ../reading {
  click_at, click_spot, enter, example_totals, middle_of, open_with, saved_plan, the_map, totals,
}
import ../rules/fixtures { connect, empty_plan }
import ../rules/places { Spot }
import ../rules/plan { Plan }
import ../rules/units { PlaceId, RoadId }

with test_tabs

test "a new stand is stranded until a road is drawn to it" {
  tab = open_tab("/")
  tab.click("Stand")
  click_at(tab, 800.0, 400.0)
  enter(tab, "Harvest", "420")
  expect tab.count(css(".options li"), showing: "No road leads to the mill.") == 3

  tab.click("Road")
  tab.click("Stand 1 on the map")
  expect tab.is_visible("Now pick where the road from Stand 1 ends.")
  tab.click("Kestrel Sawmill on the map")
  enter(tab, "Length", "5")

  // Ten loads by B-double cost 110 + 2 × 5 × 4.10 each.
  expect totals(tab) == "$775,916 $0 $143,500 $919,416"
}

test "a road can be dragged out, and is dropped if it ends nowhere" {
  tab = open_tab("/")
  tab.press("r")
  for (x, y) in [(800.0, 100.0), middle_of(tab, "Black Gully")] {
    expect tab.count(css(".road")) == 13
    tab.hover("Owl Spur on the map")
    tab.pointer_down()
    tab.point_at(the_map, x, y)
    expect tab.count(css(".sketch")) == 1
    tab.pointer_up()
    expect tab.count(css(".sketch")) == 0
  }

  // The two are 256 of the map's units apart, at 25 to a kilometer.
  expect tab.is_visible("Road 1 · 10.2 km") and tab.is_visible("Nothing is stranded")
}

test "a second road between two places is refused" {
  tab = open_tab("/")
  tab.click("Road")
  tab.click("Black Gully on the map")
  tab.press_in("Quarry on the map", "enter")
  expect tab.is_visible("Those two are already joined. For a second way, go by a new junction.")
  expect tab.is_disabled("Undo")
}

test "a half-drawn road is dropped by Escape, by bare ground, or if its start is undone" {
  tab = open_tab("/")
  tab.click("Mill")
  click_at(tab, 800.0, 400.0)
  tab.click("Road")
  tab.click("Mill 1 on the map")
  match each(0..3) {
    0 => {
      tab.press("escape")
      tab.press("r")
    }
    1 => click_at(tab, 800.0, 100.0)
    else => tab.press("ctrl+z")
  }

  tab.click("Owl Spur on the map")
  expect tab.is_visible("Now pick where the road from Owl Spur ends.")
    and tab.count(css(".road")) == 13
}

test "a double click adds one place" {
  tab = open_tab("/")
  tab.click("Junction")
  for _ in 0..2 { click_at(tab, 800.0, 400.0) }
  expect tab.count(css(".place")) == 13
}

test "a place can be added and deleted with the keys alone" {
  tab = open_tab("/")
  tab.press("s")
  tab.press_in(the_map, "enter")
  expect tab.value("Name") == "Stand 1"
  tab.press(each("delete", "backspace"))
  expect totals(tab) == example_totals
}

test "keys that are typed in a field aren't shortcuts" {
  tab = open_tab("/")
  tab.click("Owl Spur on the map")
  enter(tab, "Name", "jarrah ms")
  tab.press("delete")
  expect tab.is_visible("jarrah ms on the map")
    and tab.attribute("Select", "aria-pressed") == "true"
}

test "a junction that's put on a road joins it" {
  tab = open_tab("/")
  tab.click("Junction")
  tab.press_in("Valley Highway on the map", "enter")
  expect tab.is_visible("Passing through: 1,161 loads") and totals(tab) == example_totals

  // The new road's name collides with Mill Road's count until the map is zoomed in.
  for _ in 0..3 { tab.click("Zoom in") }
  expect tab.is_visible("Valley Highway · 14 km") and tab.is_visible("Road 1 · 14 km")
}

test "a plan outlasts a reload after the mill that its stands were bound for is deleted" {
  tab = open_tab("/")
  tab.press_in("Kestrel Sawmill on the map", "enter")
  tab.click("Delete Kestrel Sawmill")
  before = totals(tab)
  tab.reload()
  expect (tab.count(css(".place")), tab.count(css(".road"))) == (11, 11)
  expect totals(tab) == before
}

// One road leads from a mill to this spot, over a bridge that holds only the small truck.
fn bridged_road_to(spot: Spot) -> Plan {
  var plan = empty_plan()
  (mill, end) = (plan.add_place(:mill, Spot { x: 0, y: 0 }), plan.add_place(:junction, spot))
  connect(edit plan, mill, end, 10, bridge: 20)
  plan
}

test "a stand that's put just beyond a weak bridge has to cross it" {
  tab = open_with(bridged_road_to(Spot { x: 400, y: 0 }))
  expect tab.attribute(css(".bridge"), "transform") == "translate(173 -18)"
  tab.click("Stand")
  tab.press_in("Road 1 on the map", "enter")
  expect tab.attribute("Stand 1 on the map", "transform") == "translate(200 -18)"
  expect tab.texts(css(".sent b")) == ["Small"]
}

test "wherever a road is cut, its bridge stays on the side where it was drawn" {
  set_time_limit(5m)
  (x, y) = each((400, 0), (-400, 0), (0, 400), (0, -400), (240, -320), (-320, 240))
  tab = open_with(bridged_road_to(Spot { x, y }))
  curve = Curve(RoadId(1), Point { x: 0.0, y: 0.0 }, Point.at(Spot { x, y }))
  mill = middle_of(tab, "Mill 1")
  (frame, sign) = (tab.bounding_box(the_map), tab.bounding_box(css(".bridge circle")))
  bridge = (sign.x + sign.width / 2.0 - frame.x, sign.y + sign.height / 2.0 - frame.y)
  tab.click("Stand")
  for distance in [80.0, 165.0, 185.0, 215.0, 235.0, 320.0] {
    (cut, _) = geometry.travel([curve], distance)
    click_at(tab, mill.0 + cut.x, mill.1 + cut.y)
    is_beyond = cut.x.hypot(cut.y) > (bridge.0 - mill.0).hypot(bridge.1 - mill.1)
    expect tab.texts(css(".sent b")) == [if is_beyond { "Small" } else { "Large" }]
    tab.click("Undo")
  }
}

test "pressing Enter twice on the map adds one stand" {
  tab = open_tab("/")
  tab.press("s")
  for _ in 0..2 { tab.press_in(the_map, "enter") }
  expect tab.count(css(".stand")) == 7
}

test "no key puts a place of any kind on top of another" {
  set_time_limit(120s)

  // This junction is on the middle of the road, but isn't joined to it.
  var plan = bridged_road_to(Spot { x: 400, y: 0 })
  _ = plan.add_place(:junction, Spot { x: 205, y: -18 })
  tab = open_with(plan)
  tab.click(each("Stand", "Junction", "Mill"))
  for target in ["Road 1 on the map", "Mill 1 on the map", the_map, the_map] {
    tab.press_in(target, "enter")
  }

  boxes = tab.bounding_boxes(css(".place .ground"))
  middles = boxes.map(box => Point { x: box.x + box.width / 2.0, y: box.y + box.height / 2.0 })
  for middle in middles {
    expect middles.count(other => other.distance_to(middle) < 12.0) == 1
  }
}

// The example, with a new road from Black Gully to Long Flat, which crosses River Road.
fn open_with_a_crossing() -> BrowserTab {
  tab = open_tab("/")
  tab.click("Road")
  for name in ["Black Gully", "Long Flat"] { tab.click("{name} on the map") }
  expect tab.value("Length") == "21.2" and totals(tab).ends_with("$815,149")
  tab
}

fn put_junction_on_the_crossing(tab: BrowserTab) {
  tab.click("Junction")
  click_spot(tab, Spot { x: 671, y: 400 })
}

test "a junction on a crossing joins both roads, as one step to undo" {
  tab = open_with_a_crossing()
  before = saved_plan(tab)
  put_junction_on_the_crossing(tab)
  expect totals(tab).ends_with("$775,565")

  plan = saved_plan(tab)
  parts = plan.roads.values()
    .filter(road => road.from == PlaceId(13) or road.to == PlaceId(13))
    .map(road => {
      end = plan.places[if road.from == PlaceId(13) { road.to } else { road.from }]
      "{end.name} {road.length}{if road.bridge is none { "" } else { " bridged" }}"
    })

  expect parts.sorted()
    == ["Black Gully 11.3", "Long Flat 9.9", "Quarry 3.1", "Three Ways 5.9 bridged"]

  tab.press_in("Black Gully on the map", "enter")
  expect tab.texts(css(".sent")) == ["B-double 63 t loaded 98 loads · 21.4 km $26,468 Sent"]
  expect tab.is_visible("Route to Kestrel Sawmill")
  tab.click("Undo")
  expect saved_plan(tab) == before and totals(tab).ends_with("$815,149")
}

test "an upgrade on a road that's split at a crossing is charged once" {
  tab = open_with_a_crossing()
  tab.click("Seal")
  enter(tab, "Price", "100000")
  tab.click("Seal Road 1")
  expect totals(tab).ends_with("$910,578")
  put_junction_on_the_crossing(tab)
  expect totals(tab) == "$755,971 $100,000 $0 $855,971"
}

test "of two roads that leave a place side by side, one is split and the other is named" {
  var plan = empty_plan()
  mill = plan.add_place(:mill, Spot { x: 0, y: 0 })
  for y in [40, -50] {
    connect(edit plan, mill, plan.add_place(:junction, Spot { x: 600, y }), 10)
  }

  tab = open_with(plan)
  tab.click("Junction")
  click_spot(tab, Spot { x: 151, y: -3 })
  expect tab.is_visible("Road 2 isn't joined to Junction 3. That would make two roads to Mill 1.")
  after = saved_plan(tab)
  expect after.neighbors(PlaceId(4)) == [PlaceId(2), mill]
  expect after.roads[RoadId(2)] == plan.roads[RoadId(2)]
  tab.reload()
  expect saved_plan(tab) == after and tab.count(css(".road")) == 3
}
