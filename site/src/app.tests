import test_tabs { BrowserTab, becomes_true, css, open_blank_tab, open_tab, role, wait }
import ./driving { enter, open_panel, open_with, show_panel, store_plan }
import ./reading { loads, saved_text, storage_key, totals }
import ./rules/example
import ./rules/fixtures { add, connect, grid_plan, proposed, shared_bridge_plan, small, stand }
import ./rules/formats
import ./rules/places { Spot }
import ./rules/plan { Plan }
import ./rules/trucks { Truck }
import ./rules/units { RoadId }

with test_tabs

test "the first visit shows what the example costs on today's roads" {
  expect open_tab("/").texts(css(".totals > div")) == [
    "Haul cost $774,406 2,872 loads · 66,900 t",
    "Upgrades $0 0 of 6 switched on",
    "Timber lost $143,500 4,100 t has no route",
    "Total $917,906 On today's roads",
  ]
}

test "the example in README.md runs as shown" {
  tab = open_tab("/")
  expect totals(tab).ends_with("$143,500 $917,906")
  tab.click("65 t bridge on River Road, on the map")
  expect totals(tab).ends_with("$891,220")
  expect becomes_true(5s, () => tab.is_visible("Use this mix"))
  tab.click("Use this mix")
  expect totals(tab).ends_with("$803,482")
  expect tab.is_checked("Gravel Midland Track") and tab.is_checked("Gravel Gully Track")
}

test "the help opens and closes" {
  tab = open_tab("/")
  tab.click("Help")
  expect tab.is_visible("Draw roads")
  tab.press("escape")
  expect not tab.is_visible("Draw roads")
}

test "every panel fits a phone" {
  tab = open_tab("/")
  tab.resize(390, 800)
  for name in ["Upgrades", "Stands", "Roads", "Years", "Trucks"] {
    show_panel(tab, name)
    expect not tab.overflows_horizontally(css("html, aside, .results"))
  }

  for name in ["High Saddle", "River Road"] {
    show_panel(tab, name)
    expect not tab.overflows_horizontally(css("html, aside"))
  }
}

test "the page survives random use" {
  set_time_limit(120s)
  open_tab("/").run_random_steps(60)
}

test "a plan of a hundred places and twenty upgrades gets an answer" {
  set_time_limit(120s)
  tab = open_blank_tab()
  tab.set_reduced_motion(true)
  tab.store(:local, storage_key, formats.write_plan(grid_plan(10, 20)))
  tab.visit("/")
  expect becomes_true(60s, () => tab.is_visible("Use this mix"))
  expect tab.is_visible("Best found (too many combinations to try them all)")
  tab.click("Use this mix")
  expect tab.is_visible("You have it.")
}

// The claims say nothing of a sum that overflows, and these pass JavaScript's 2^53 on the way.
test "the largest entries give exact figures" {
  var plan = Plan.blank([Truck { ..small, payload: 1, handling: 999.99, gravel_rate: 1000 }], 1000)
  var here = add(edit plan, stand(999_999))
  for n in 1..=6 {
    next = plan.add_place(if n == 6 { :mill } else { :junction }, Spot { x: 200 * n, y: 0 })
    id = connect(edit plan, here, next, 1000)
    if n == 6 {
      plan.roads[id].upgrades.push(proposed(:resurface(:sealed), 1_000_000_000))
    }

    here = next
  }

  tab = open_blank_tab()
  tab.store(:local, storage_key, formats.write_plan(plan))
  tab.visit("/")

  // Each load costs 999.99 + 2 × 6,000 × 1,000, and sealing saves it 2 × 1,000 × 999.
  expect totals(tab) == "$12,000,987,989,000 $0 $0 $12,000,987,989,000"
  expect loads(tab) == "999,999 999,999 999,999 999,999 999,999 999,999"
  expect becomes_true(5s, () => tab.is_visible("Cut the total by $1,996,998,002,000"))

  // That's (10,002,989,987,000 + 1,000,000,000) ÷ 999,999.
  tab.click("Use this mix")
  show_panel(tab, "Stand 1")
  expect tab.texts(css(".costing b.figure")) == ["$10,003,999.99", "$1,000,000,000"]
}

test "a harvest that's being typed isn't lost when a tablet is turned" {
  tab = open_tab("/")
  tab.click("Owl Spur on the map")
  tab.type("Harvest", "700")
  tab.resize(800, 1280)
  expect tab.has_text("Owl Spur on the map", "700 t · dry")
}

test "however a field comes to be left or taken away, what was typed in it is kept" {
  set_time_limit(5m)
  (width, height) = each((1280, 800), (800, 1280))
  tab = open_tab("/")
  tab.resize(width, height)
  show_panel(tab, "River Road")
  tab.type("Bridge limit", "12")
  match each(0..5) {
    0 => tab.resize(height, width)
    1 => tab.reload()
    2 => tab.press("tab")
    3 => tab.tap("Back to the plan")
    else => tab.click("Help")
  }

  expect tab.texts(css(".bridge")) == ["12t", "45t"]
}

test "whatever a double click removes, one Undo brings it all back" {
  set_time_limit(120s)
  var plan = shared_bridge_plan()
  plan.copy_truck(0)
  plan.roads[RoadId(3)].upgrades += [
    proposed(:resurface(:sealed), 1), proposed(:build, 1), proposed(:strengthen(60), 1),
  ]
  tab = open_with(plan)
  button = each(
    "Withdraw: 50 t bridge",
    "Withdraw: Seal",
    "It's already built",
    "Delete Road 3",
    "Remove Small",
  )
  show_panel(tab, if button == "Remove Small" { "Small" } else { "Road 3" })
  tab.double_click(button)
  tab.click("Undo")
  expect tab.is_disabled("Undo")
}

test "nothing that was being typed lands in a plan that another tab has opened" {
  set_time_limit(120s)
  (item, field) = each(
    ("Cloud Ridge", "Name"),
    ("Cloud Ridge", "Harvest"),
    ("River Road", "Length"),
    ("River Road", "Bridge limit"),
    ("River Road", "Price"),
    ("Trucks", "Timber is worth"),
  )
  tab = open_panel(item)
  tab.type(field, "99")

  // This has the same fields under the same ids, so the panel stays open.
  var other = grid_plan(3, 0)
  other.roads[RoadId(6)].bridge = 20
  other.roads[RoadId(6)].upgrades.push(proposed(:strengthen(50), 1))
  store_plan(tab, other)
  tab.press_in(field, "enter")
  expect saved_text(tab) == formats.write_plan(other)
}

test "a name of 100 letters fits a phone, and stays whole in the files" {
  set_time_limit(120s)
  long = "W".repeat(100)
  tab = open_tab("/")
  tab.resize(390, 800)
  for name in ["Owl Spur", "River Road"] {
    show_panel(tab, name)
    enter(tab, "Name", long)
    expect not tab.overflows_horizontally(css("html, aside"))
  }

  expect tab.bounding_boxes(css("#map text")).all(box => box.width < 195.0)
  for item in ["The plan, to open later", "The result, as a spreadsheet"] {
    tab.click("Download")
    tab.click(item)
  }

  expect tab.downloads().map(file => file.text().contains(long)) == [true, true]
}

fn expect_fits_a_phone(tab: BrowserTab) {
  expect not tab.overflows_horizontally(css("html, aside, .results, td, li, p, h2, h3, [popover]"))
  for box in tab.bounding_boxes(
    css("p, h2, h3, li, b, small, label, select, button, [role=tooltip]")
  ) {
    expect box.x >= 0.0 and box.x + box.width <= 390.0
  }
}

test "with every name as long as it can be, nothing spills from any panel or crosses the map" {
  set_time_limit(120s)
  var plan = example.plantation()
  for id, edit place in plan.places { place.name = "P{Int(id)}".pad_start(120, fill: 'W') }
  for id, edit road in plan.roads { road.name = "R{Int(id)}".pad_start(120, fill: 'W') }
  for edit truck in plan.trucks { truck.name = "W".repeat(120) }
  tab = open_with(plan)
  tab.set_frame_rate(1)
  tab.resize(390, 800)
  for name in ["Upgrades", "Stands", "Roads", "Years", "Trucks"] {
    show_panel(tab, name)
    expect_fits_a_phone(tab)
  }

  names = plan.roads.values().map(road => road.name) + plan.places.values().map(place => place.name)
  for name in names {
    show_panel(tab, name)
    expect tab.texts(css("aside h2")) == [name]
    expect_fits_a_phone(tab)
  }

  expect tab.bounding_boxes(css("#map text")).all(box => box.width < 195.0)

  // The hint, a tip and a toast each name the place too.
  last = names[names.size - 1]
  tab.click("Road")
  tab.press_in("{last} on the map", "enter")
  tab.hover("Name")  // This scrolls first, since scrolling hides a tip.
  wait(1s)
  tab.hover("Delete {last}")
  expect becomes_true(5s, () => tab.is_visible(role(:tooltip)))
  expect_fits_a_phone(tab)
  tab.click(role(:button, "Delete {last}"))
  wait(1s)
  expect_fits_a_phone(tab)
}
