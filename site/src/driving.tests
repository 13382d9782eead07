// Helpers that act on the page as a planner would. Those that read it back are in reading.tests.
import test_tabs { BrowserTab, css, open_tab, role }
import ./reading { pixel_of, storage_key, the_map }
import ./rules/example
import ./rules/fixtures
import ./rules/formats
import ./rules/places { Spot }
import ./rules/plan { Plan }

// The page hears this as another tab's edit.
pub fn store_plan(tab: BrowserTab, plan: Plan) {
  tab.store(:unsent, storage_key, formats.write_plan(plan))
}

pub fn open_with(plan: Plan) -> BrowserTab {
  tab = open_tab("/")
  store_plan(tab, plan)
  tab.reload()
  tab
}

pub fn open_file(tab: BrowserTab, text: Str) {
  tab.add_file("plan.json", "application/json", text.bytes)
  tab.type(css("input[type=file]"), "plan.json")
}

// Shows one of the sidebar's tabs, a truck's fields, or the panel of a place or a road.
pub fn show_panel(tab: BrowserTab, name: Str) {
  trucks = example.plantation().trucks + fixtures.empty_plan().trucks
  if name is "Upgrades" | "Stands" | "Roads" | "Years" | "Trucks" {
    if tab.is_visible("Back to the plan") { tab.press_in("Back to the plan", "enter") }
    tab.click(role(:tab, name))
  } else if trucks.any(truck => truck.name == name) {
    show_panel(tab, "Trucks")
    tab.click(css("summary", showing: name))
  } else {
    tab.press_in("{name} on the map", "enter")
  }
}

// Opens the example at that panel.
pub fn open_panel(name: Str) -> BrowserTab {
  tab = open_tab("/")
  show_panel(tab, name)
  tab
}

pub fn enter(tab: BrowserTab, field: Str, text: Str) {
  tab.type(field, text)
  tab.press("enter")
}

// These points are in pixels from the map's corner.
pub fn click_at(tab: BrowserTab, x: F64, y: F64) {
  tab.point_at(the_map, x, y)
  tab.pointer_down()
  tab.pointer_up()
}

pub fn click_spot(tab: BrowserTab, spot: Spot) {
  (x, y) = pixel_of(tab, spot)
  click_at(tab, x, y)
}

// It leaves the pointer down.
pub fn drag_by(tab: BrowserTab, from: (F64, F64), dx: F64, dy: F64) {
  tab.point_at(the_map, from.0, from.1)
  tab.pointer_down()
  tab.point_at(the_map, from.0 + dx / 2.0, from.1 + dy / 2.0)
  tab.point_at(the_map, from.0 + dx, from.1 + dy)
}

// Clicks as a hand does, so that the page is drawn again between the press and the release.
pub fn press_slowly(tab: BrowserTab, target: Str) {
  tab.hover(target)
  _ = tab.bounding_box(target)  // The simulated browser has no layout to move.
  tab.pointer_down()
  tab.pointer_up()
}

// It presses and lets go at one point of the window, give or take a mouse's wobble.
pub fn press_at(tab: BrowserTab, x: F64, y: F64, is_finger: Bool) {
  corner = tab.bounding_box(css("body"))
  if is_finger {
    tab.finger_down(css("body"), x - corner.x, y - corner.y)
    return tab.finger_up()
  }

  tab.point_at(css("body"), x - corner.x, y - corner.y)
  tab.pointer_down()
  tab.point_at(css("body"), x - corner.x + 1.0, y - corner.y)
  tab.pointer_up()
}
