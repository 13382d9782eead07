// Helpers that read back what the page shows and saves. Those that act on it are in driving.tests.
import test_tabs { BrowserTab, css }
import ./rules/formats
import ./rules/places { Spot }
import ./rules/plan { Plan }

// This isn't taken from the page's code, since changing it there would lose every saved plan.
pub const storage_key = "timber-haul-plan"

pub fn saved_text(tab: BrowserTab) -> Text? { tab.stored(:unsent, storage_key) }

pub fn saved_plan(tab: BrowserTab) -> Plan {
  text = saved_text(tab) else panic("nothing has been saved")
  formats.read_plan(text) else panic("the saved plan can't be read")
}

// The haul cost, the upgrades, the timber lost and the total.
pub fn totals(tab: BrowserTab) -> Text { tab.texts(css(".totals .amount")).join(" ") }

// The counts on the map, in the order of their roads.
pub fn loads(tab: BrowserTab) -> Text { tab.texts(css(".signs .loads")).join(" ") }

pub const example_totals = "$774,406 $0 $143,500 $917,906"

pub const the_map = css("#map")

// Where a place is drawn, in pixels from the map's corner.
pub fn middle_of(tab: BrowserTab, name: Str) -> (F64, F64) {
  frame = tab.bounding_box(the_map)
  box = tab.bounding_box(css("[aria-label='{name} on the map'] .ground"))
  (box.x + box.width / 2.0 - frame.x, box.y + box.height / 2.0 - frame.y)
}

pub data Transform { x: F64, y: F64, scale: F64 }

// The map and its labels are each translated first, and scaled last.
pub fn transform_of(tab: BrowserTab, target: Str) -> Transform {
  text = tab.attribute(target, "transform") else panic("it's placed")
  numbers =
    text.replace("(", " ").replace(")", " ").split(' ').list().filter_map(word => word.to_float())
  [x, y, .., scale] = numbers else panic("it's translated and scaled")
  Transform { x, y, scale }
}

// How the map is panned and zoomed.
pub fn map_transform(tab: BrowserTab) -> Transform { transform_of(tab, css("#map > g")) }

// Where a spot of the plan is drawn, in pixels from the map's corner.
pub fn pixel_of(tab: BrowserTab, spot: Spot) -> (F64, F64) {
  placed = map_transform(tab)
  (placed.x + F64(spot.x) * placed.scale, placed.y + F64(spot.y) * placed.scale)
}
