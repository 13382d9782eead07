// Helpers for the page tests, which read figures back and fill in fields.
import test_tabs { BrowserTab, css, open_tab }
import ./rules/formats
import ./rules/places { Spot }
import ./rules/plan { Plan }

pub fn open_with(plan: Plan) -> BrowserTab {
  tab = open_tab("/")
  tab.store(:unsent, "timber-haul-plan", formats.write_plan(plan))
  tab.reload()
  tab
}

pub fn saved_plan(tab: BrowserTab) -> Plan {
  text = tab.stored(:unsent, "timber-haul-plan") else panic("nothing has been saved")
  formats.read_plan(text) else panic("the saved plan can't be read")
}

// The haul cost, the upgrades, the timber lost and the total.
pub fn totals(tab: BrowserTab) -> Text { tab.texts(css(".totals .amount")).join(" ") }

// The counts on the map, in the order of their roads.
pub fn loads(tab: BrowserTab) -> Text { tab.texts(css(".signs .loads")).join(" ") }

pub const example_totals = "$774,406 $0 $143,500 $917,906"

pub const the_map = css("#map")

// Where a place is drawn, in pixels from the map's corner.
pub fn middle_of(tab: BrowserTab, name: Str) -> (F64, F64) {
  frame = tab.bounding_box(the_map)
  box = tab.bounding_box(css("[aria-label='{name} on the map'] .ground"))
  (box.x + box.width / 2.0 - frame.x, box.y + box.height / 2.0 - frame.y)
}

pub fn enter(tab: BrowserTab, field: Str, text: Str) {
  tab.type(field, text)
  tab.press("enter")
}

pub fn click_at(tab: BrowserTab, x: F64, y: F64) {
  tab.point_at(the_map, x, y)
  tab.pointer_down()
  tab.pointer_up()
}

// Where a spot of the plan is drawn, in pixels from the map's corner.
pub fn pixel_of(tab: BrowserTab, spot: Spot) -> (F64, F64) {
  transform = tab.attribute(css("#map > g"), "transform") else panic("the map is placed")
  numbers = transform
    .replace("(", " ")
    .replace(")", " ")
    .split(' ')
    .list()
    .filter_map(word => word.to_float())
  (numbers[0] + F64(spot.x) * numbers[2], numbers[1] + F64(spot.y) * numbers[2])
}

pub fn click_spot(tab: BrowserTab, spot: Spot) {
  (x, y) = pixel_of(tab, spot)
  click_at(tab, x, y)
}

// Clicks as a hand does, so that the page is drawn again between the press and the release.
pub fn press_slowly(tab: BrowserTab, target: Str) {
  tab.hover(target)
  _ = tab.bounding_box(target)  // The simulated browser has no layout to move.
  tab.pointer_down()
  tab.pointer_up()
}
