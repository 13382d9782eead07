import random
import test_tabs { BrowserTab, css, open_tab }
import ../driving { click_at, click_spot, enter, open_panel, open_with, show_panel, store_plan }
import ../map/geometry { Curve, Point }
import ../reading { example_totals, middle_of, pixel_of, saved_plan, the_map, totals }
import ../rules/fixtures { connect, empty_plan }
import ../rules/places { Spot }
import ../rules/plan { Plan }
import ../rules/roads { Upgrade }
import ../rules/units { PlaceId, RoadId, Tenths, Weight }

with test_tabs

test "a new stand is stranded until a road is drawn to it" {
  tab = open_tab("/")
  tab.click("Stand")
  click_at(tab, 800.0, 400.0)
  enter(tab, "Harvest", "420")
  expect tab.count(css(".options li"), showing: "No road leads to the mill.") == 3

  tab.click("Road")
  tab.click("Stand 1 on the map")
  expect tab.is_visible("Now pick where the road from Stand 1 ends.")
  tab.click("Kestrel Sawmill on the map")
  enter(tab, "Length", "5")

  // Ten loads by B-double cost 110 + 2 × 5 × 4.10 each.
  expect totals(tab) == "$775,916 $0 $143,500 $919,416"
}

test "a road can be dragged out, and is dropped if it ends nowhere" {
  tab = open_tab("/")
  tab.press("r")
  for (x, y) in [(800.0, 100.0), middle_of(tab, "Black Gully")] {
    expect tab.count(css(".road")) == 13
    tab.hover("Owl Spur on the map")
    tab.pointer_down()
    tab.point_at(the_map, x, y)
    expect tab.count(css(".sketch")) == 1
    tab.pointer_up()
    expect tab.count(css(".sketch")) == 0
  }

  // The two are 256 of the map's units apart, at 25 to a kilometer.
  expect tab.is_visible("Road 1 · 10.2 km") and tab.is_visible("Nothing is stranded")
}

test "a second road between two places is refused" {
  tab = open_tab("/")
  tab.click("Road")
  tab.click("Black Gully on the map")
  tab.press_in("Quarry on the map", "enter")
  expect tab.is_visible("Those two are already joined. For a second way, go by a new junction.")
  expect tab.is_disabled("Undo")
}

test "a half-drawn road is dropped by Escape, by bare ground, or if its start is undone" {
  tab = open_tab("/")
  tab.click("Mill")
  click_at(tab, 800.0, 400.0)
  tab.click("Road")
  tab.click("Mill 1 on the map")
  match each(0..3) {
    0 => {
      tab.press("escape")
      tab.press("r")
    }
    1 => click_at(tab, 800.0, 100.0)
    else => tab.press("ctrl+z")
  }

  tab.click("Owl Spur on the map")
  expect tab.is_visible("Now pick where the road from Owl Spur ends.")
    and tab.count(css(".road")) == 13
}

test "a double click adds one place" {
  tab = open_tab("/")
  tab.click("Junction")
  for _ in 0..2 { click_at(tab, 800.0, 400.0) }
  expect tab.count(css(".place")) == 13
}

test "a place can be added and deleted with the keys alone" {
  tab = open_tab("/")
  tab.press("s")
  tab.press_in(the_map, "enter")
  expect tab.value("Name") == "Stand 1"
  tab.press(each("delete", "backspace"))
  expect totals(tab) == example_totals
}

test "keys that are typed in a field aren't shortcuts" {
  tab = open_tab("/")
  tab.click("Owl Spur on the map")
  enter(tab, "Name", "jarrah ms")
  tab.press("delete")
  expect tab.is_visible("jarrah ms on the map")
    and tab.attribute("Select", "aria-pressed") == "true"
}

test "a junction that's put on a road joins it" {
  tab = open_tab("/")
  tab.click("Junction")
  tab.press_in("Valley Highway on the map", "enter")
  expect tab.is_visible("Passing through: 1,161 loads") and totals(tab) == example_totals

  // The new road's name collides with Mill Road's count until the map is zoomed in.
  for _ in 0..3 { tab.click("Zoom in") }
  expect tab.is_visible("Valley Highway · 14 km") and tab.is_visible("Road 1 · 14 km")
}

test "a plan outlasts a reload after the mill that its stands were bound for is deleted" {
  tab = open_panel("Kestrel Sawmill")
  tab.click("Delete Kestrel Sawmill")
  before = totals(tab)
  tab.reload()
  expect (tab.count(css(".place")), tab.count(css(".road"))) == (11, 11)
  expect totals(tab) == before
}

// One road leads from a mill to this spot, over a bridge that holds only the small truck.
fn bridged_road_to(spot: Spot) -> Plan {
  var plan = empty_plan()
  (mill, end) = (plan.add_place(:mill, Spot { x: 0, y: 0 }), plan.add_place(:junction, spot))
  connect(edit plan, mill, end, 10, bridge: 20)
  plan
}

test "a stand that's put just beyond a weak bridge has to cross it" {
  tab = open_with(bridged_road_to(Spot { x: 400, y: 0 }))
  expect tab.attribute(css(".bridge"), "transform") == "translate(173 -18)"
  tab.click("Stand")
  tab.press_in("Road 1 on the map", "enter")
  expect tab.attribute("Stand 1 on the map", "transform") == "translate(200 -18)"
  expect tab.texts(css(".sent b")) == ["Small"]
}

test "wherever a road is cut, its bridge stays on the side where it was drawn" {
  set_time_limit(5m)
  (x, y) = each((400, 0), (-400, 0), (0, 400), (0, -400), (240, -320), (-320, 240))
  tab = open_with(bridged_road_to(Spot { x, y }))
  curve = Curve(RoadId(1), Point { x: 0.0, y: 0.0 }, Point.at(Spot { x, y }))
  mill = middle_of(tab, "Mill 1")
  (frame, sign) = (tab.bounding_box(the_map), tab.bounding_box(css(".bridge circle")))
  bridge = (sign.x + sign.width / 2.0 - frame.x, sign.y + sign.height / 2.0 - frame.y)
  tab.click("Stand")
  for distance in [80.0, 165.0, 185.0, 215.0, 235.0, 320.0] {
    (cut, _) = geometry.travel([curve], distance)
    click_at(tab, mill.0 + cut.x, mill.1 + cut.y)
    is_beyond = cut.x.hypot(cut.y) > (bridge.0 - mill.0).hypot(bridge.1 - mill.1)
    expect tab.texts(css(".sent b")) == [if is_beyond { "Small" } else { "Large" }]
    tab.click("Undo")
  }
}

test "pressing Enter twice on the map adds one stand" {
  tab = open_tab("/")
  tab.press("s")
  for _ in 0..2 { tab.press_in(the_map, "enter") }
  expect tab.count(css(".stand")) == 7
}

test "no key puts a place of any kind on top of another" {
  set_time_limit(120s)

  // This junction is on the middle of the road, but isn't joined to it.
  var plan = bridged_road_to(Spot { x: 400, y: 0 })
  _ = plan.add_place(:junction, Spot { x: 205, y: -18 })
  tab = open_with(plan)
  tab.click(each("Stand", "Junction", "Mill"))
  for target in ["Road 1 on the map", "Mill 1 on the map", the_map, the_map] {
    tab.press_in(target, "enter")
  }

  boxes = tab.bounding_boxes(css(".place .ground"))
  middles = boxes.map(box => Point { x: box.x + box.width / 2.0, y: box.y + box.height / 2.0 })
  for middle in middles {
    expect middles.count(other => other.distance_to(middle) < 12.0) == 1
  }
}

// The example, with a new road from Black Gully to Long Flat, which crosses River Road.
fn open_with_a_crossing() -> BrowserTab {
  tab = open_tab("/")
  tab.click("Road")
  for name in ["Black Gully", "Long Flat"] { tab.click("{name} on the map") }
  expect tab.value("Length") == "21.2" and totals(tab).ends_with("$815,149")
  tab
}

fn put_junction_on_the_crossing(tab: BrowserTab) {
  tab.click("Junction")
  click_spot(tab, Spot { x: 671, y: 400 })
}

test "a junction on a crossing joins both roads, as one step to undo" {
  tab = open_with_a_crossing()
  before = saved_plan(tab)
  put_junction_on_the_crossing(tab)
  expect totals(tab).ends_with("$775,565")

  plan = saved_plan(tab)
  parts = plan.roads.values()
    .filter(road => road.from == PlaceId(13) or road.to == PlaceId(13))
    .map(road => {
      end = plan.places[if road.from == PlaceId(13) { road.to } else { road.from }]
      "{end.name} {road.length}{if road.bridge is none { "" } else { " bridged" }}"
    })

  expect parts.sorted()
    == ["Black Gully 11.3", "Long Flat 9.9", "Quarry 3.1", "Three Ways 5.9 bridged"]

  show_panel(tab, "Black Gully")
  expect tab.texts(css(".sent")) == ["B-double 63 t loaded 98 loads · 21.4 km $26,468 Sent"]
  expect tab.is_visible("Route to Kestrel Sawmill")
  tab.click("Undo")
  expect saved_plan(tab) == before and totals(tab).ends_with("$815,149")
}

test "an upgrade on a road that's split at a crossing is charged once" {
  tab = open_with_a_crossing()
  tab.click("Seal")
  enter(tab, "Price", "100000")
  tab.click("Seal Road 1")
  expect totals(tab).ends_with("$910,578")
  put_junction_on_the_crossing(tab)
  expect totals(tab) == "$755,971 $100,000 $0 $855,971"
}

test "of two roads that leave a place side by side, one is split and the other is named" {
  var plan = empty_plan()
  mill = plan.add_place(:mill, Spot { x: 0, y: 0 })
  for y in [40, -50] {
    connect(edit plan, mill, plan.add_place(:junction, Spot { x: 600, y }), 10)
  }

  tab = open_with(plan)
  tab.click("Junction")
  click_spot(tab, Spot { x: 151, y: -3 })
  expect tab.is_visible("Road 2 isn't joined to Junction 3. That would make two roads to Mill 1.")
  after = saved_plan(tab)
  expect after.neighbors(PlaceId(4)) == [PlaceId(2), mill]
  expect after.roads[RoadId(2)] == plan.roads[RoadId(2)]
  tab.reload()
  expect saved_plan(tab) == after and tab.count(css(".road")) == 3
}

// Places in a ring, with roads across it that pass near its middle. Many share an end, and some are
// too short to divide.
fn tangle(edit dice: random.Rng) -> Plan {
  var plan = empty_plan()
  for (x, y) in [(130, -15), (130, 25), (20, 130), (-130, 15), (-130, -25), (-20, -130)] {
    _ = plan.add_place(:mill, Spot { x: x + dice.below(9), y: y + dice.below(9) })
  }

  for (from, to) in dice.sample([(1, 4), (1, 5), (2, 4), (5, 2), (3, 6), (6, 2), (3, 1)], 5) {
    upgrades = [
      Upgrade { work: :build, price: dice.below(9999), upkeep: dice.below(99), is_on: true },
      Upgrade { work: :strengthen(60), price: dice.below(9999) },
    ]
    length = Tenths.units([1, 2, 77, 1003][dice.below(4)])
    bridge: Weight? = if dice.below(2) == 0 { 20 } else { none }
    connect(edit plan, PlaceId(from), PlaceId(to), length, bridge: bridge, upgrades: upgrades)
  }

  plan
}

// The kilometers, the bridges, the prices and the upkeep.
fn inventory(plan: Plan) -> (Tenths, Int, Int, Int) {
  all = plan.roads.values()
  upgrades = all.flat_map(road => road.upgrades)
  (
    all.sum(road => road.length),
    all.count(road => road.bridge is not none),
    upgrades.sum(one => one.price),
    upgrades.sum(one => one.upkeep),
  )
}

// This walks the road as a truck is drawn to.
fn gap_between(plan: Plan, id: RoadId, spot: Spot) -> F64 {
  road = plan.roads[id]
  curve = Curve(id, Point.at(plan.places[road.from].spot), Point.at(plan.places[road.to].spot))
  var least = curve.span()
  for step in 0..=1000 {
    (point, _) = geometry.travel([curve], curve.span() * F64(step) / 1000.0)
    least = min(least, point.distance_to(Point.at(spot)))
  }

  least
}

test "however a place is put on the map, each road that it's on is joined or named, and no other" {
  set_time_limit(5m)
  way = each("click", "tap", "key on the map", "key on a road")
  var dice = random.new(u64(way.size)), most_joined = 0, named = 0
  tab = open_with(tangle(edit dice))
  tab.set_frame_rate(1)
  for round in 0..15 {
    before = tangle(edit dice)
    store_plan(tab, before)
    tab.click(["Stand", "Junction", "Mill"][round % 3])
    (x, y) = pixel_of(tab, Spot { x: dice.below(61) - 30, y: dice.below(61) - 30 })
    match way {
      "click" => click_at(tab, x, y)
      "tap" => {
        tab.finger_down(the_map, x, y)
        tab.finger_up()
      }
      "key on the map" => tab.press_in(the_map, "enter")
      else => tab.press_in("Road 1 on the map", "enter")
    }

    // A switch may have been in the way.
    after = saved_plan(tab)
    new = after.places.get(PlaceId(7)) else continue
    var joined = 0
    for id, road in before.roads {
      is_joined = after.roads[id] != road
      is_named = tab.has_text(css("body"), "{road.name} isn't joined to {new.name}.")
      ends = [road.from, road.to].count(end => after.neighbors(PlaceId(7)).has(end))
      gap = gap_between(before, id, new.spot)
      if gap < 15.5 { expect is_joined != is_named }
      if gap > 16.5 { expect not is_joined and not is_named }
      if is_joined {
        expect ends == 2 and after.road_between(road.from, road.to) is none
      }

      if is_named { expect road.length == 0.1 or ends > 0 }
      (joined, named) = (joined + Int(is_joined), named + Int(is_named))
    }

    expect after.roads.size == before.roads.size + joined and inventory(after) == inventory(before)
    most_joined = max(most_joined, joined)
    while tab.is_visible("Dismiss") { tab.click("Dismiss") }
    tab.click("Undo")
    expect saved_plan(tab) == before
  }

  expect most_joined >= 2 and named > 0
}

test "a road of 0.1 km is left whole, and the page says why" {
  tab = open_panel("Valley Highway")
  enter(tab, "Length", "0.1")
  tab.click("Junction")
  click_spot(tab, Spot { x: 684, y: 559 })
  expect tab.is_visible("Junction 1 on the map")
  expect tab.is_visible("Valley Highway isn't joined to Junction 1. It's too short to divide.")
  expect tab.count(css(".road")) == 13 and totals(tab).ends_with("$727,356")
}

test "a new stand is cut in year 1, in the season that the map shows" {
  tab = open_panel("Owl Spur")
  enter(tab, "Harvest year", "5")
  tab.type("Year on the map", "Year 5")
  tab.click("Rains")
  tab.click("Stand")
  click_at(tab, 800.0, 400.0)
  expect ["Name", "Harvest", "Cut in", "Harvest year"].map(field => tab.value(field))
    == ["Stand 1", "5000", "rains", "1"]
  expect totals(tab).ends_with("$1,092,906")
}
