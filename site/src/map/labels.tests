import random
import test_tabs { BrowserTab, css, open_tab }
import ../driving { enter, open_with, store_plan }
import ../reading { example_totals, loads, map_transform, totals, transform_of }
import ../rules/example
import ../rules/fixtures { connect, crowded_plan, dated_plan, empty_plan, stand }
import ../rules/outcome { Outcome }
import ../rules/places { Spot }
import ../rules/units { Name, PlaceId }

with test_tabs

const names_and_counts = css(".stand .name, .signs .loads text")

fn expect_legible(tab: BrowserTab) {
  // A slanting count's box is taller than its text, so this works the font's size out too.
  zoom = map_transform(tab).scale
  for (mark, font) in [(".stand .name", 17.0), (".loads", 14.0)] {
    first = css("#map > g > :nth-child(1 of :has({mark})) {mark}")
    expect font * zoom * transform_of(tab, first).scale >= 10.0
  }

  boxes = tab.bounding_boxes(names_and_counts)
  for i, box in boxes {
    expect box.height >= 10.0 and not boxes[..i].any(other => other.overlaps(box))
  }
}

test "on a phone, all the example's names and counts are legible and apart" {
  set_time_limit(120s)
  desktop = loads(open_tab("/", browser: "desktop"))
  tab = open_with(each(example.plantation(), dated_plan()))
  tab.resize(390, each(664, 844))
  expect tab.count(css(".stand .name")) == 6 and loads(tab) == desktop
  expect_legible(tab)
  expect tab.bounding_boxes(names_and_counts)
    .all(box => box.x >= 0.0 and box.x + box.width <= 390.0)
}

test "with 31 places, labels that would collide are dropped until the map is zoomed in" {
  set_time_limit(120s)
  plan = crowded_plan()
  tab = open_with(plan)
  tab.set_frame_rate(1)
  tab.resize(each(390, 1280), 800)
  expect plan.places.size == 31 and tab.count(css(".signs .label")) < plan.roads.size
  while not tab.is_disabled("Zoom in") {
    expect_legible(tab)
    tab.click("Zoom in")
  }

  costs = Outcome.of(plan)
  expect tab.count(css(".stand .name")) == 19 and tab.count(css(".stand .detail")) == 19
  expect tab.count(css(".signs .loads")) == plan.roads.keys().count(id => costs.loads_on(id) > 0)
  expect tab.count(css(".switch text")) == 6
}

test "a stand's name outlasts a mill's that was drawn first, and a switch only loses its words" {
  var plan = empty_plan()
  _ = plan.add_place(:mill, Spot { x: 0, y: -114 })
  _ = plan.add_place(stand(10), Spot { x: 0, y: 0 })
  (west, east) = (
    plan.add_place(:junction, Spot { x: -100, y: -90 }),
    plan.add_place(:junction, Spot { x: 100, y: -90 }),
  )
  connect(edit plan, west, east, 1, upgrades: [fixtures.proposed(:build, 5)])
  tab = open_with(plan)
  expect tab.texts(css(".place .name")) == ["Stand 1"] and tab.texts(css(".switch text")) == []
  tab.click("Build Road 1, on the map")
  expect tab.is_checked("Build Road 1")
}

test "a short road with a bridge shows its count once it's zoomed in" {
  var plan = empty_plan()
  (mill, pines) =
    (plan.add_place(:mill, Spot { x: 0, y: 0 }), plan.add_place(stand(30), Spot { x: 120, y: 0 }))
  connect(edit plan, mill, pines, 1, bridge: 50)
  tab = open_with(plan)
  while not tab.is_disabled("Zoom in") { tab.click("Zoom in") }
  expect tab.texts(css(".bridge, .signs .loads")) == ["50t", "1"]
}

test "a stand that's named with fifty accents and no letter can be picked and renamed on a phone" {
  name = "\u{301}".repeat(50)
  var plan = example.plantation()
  plan.places[PlaceId(3)].name = name
  tab = open_with(plan)
  tab.resize(390, 800)
  tab.reload()
  expect totals(tab) == example_totals and tab.count(css(".stand .name")) == 6
  tab.click(css("[aria-label='{name} on the map']"))
  expect tab.value("Name") == name
  enter(tab, "Name", "Low Saddle")
  expect tab.texts(css(".stand .name"))[0] == "Low Saddle"
}

// Letters that take no column, one or two, and some that join up into one picture.
const odd_letters: List<Text> = [
  "\u{301}",
  "\u{200b}",
  "\u{200d}",
  "\u{fe0f}",
  "\u{e31}",
  "\u{1}",
  "i",
  "W",
  "森",
  "🌲",
  "👩\u{200d}🌾",
]

// A run of one odd letter, and a run of another that fills the rest of the name. It tries again if
// they're all invisible.
fn odd_name(edit dice: random.Rng) -> Name {
  (first, second) = (odd_letters[dice.below(11)], odd_letters[dice.below(11)])
  start = first.repeat([0, 1, 2, 10][dice.below(4)])
  Name.of("{start}{second.repeat((120 - start.size) / second.size)}") else odd_name(edit dice)
}

test "whatever its letters, a name is drawn at every width, and not across the map" {
  set_time_limit(120s)
  width = each(320, 390, 1280)
  var dice = random.new(u64(width)), plan = empty_plan()
  (mill, pines) =
    (plan.add_place(:mill, Spot { x: 0, y: 0 }), plan.add_place(stand(30), Spot { x: 900, y: 0 }))
  fork = plan.add_place(:junction, Spot { x: 450, y: 450 })
  road = connect(edit plan, mill, pines, 1)
  tab = open_with(plan)
  tab.set_frame_rate(1)
  tab.resize(width, 800)
  for _ in 0..40 {
    for id in [mill, pines, fork] { plan.places[id].name = odd_name(edit dice) }
    plan.roads[road].name = odd_name(edit dice)
    store_plan(tab, plan)
    expect tab.count(css(".place .name:not(:empty), .junction + :not(:empty)")) == 3
    expect tab.bounding_boxes(css("#map text")).all(box => box.width < F64(width) * 0.6)
  }
}
