import test_tabs { BrowserTab, TabStorageArea, becomes_true, css, open_blank_tab, open_tab, role }
import ./driving { click_at, enter, open_file, open_with, show_panel }
import ./reading { example_totals, loads, saved_plan, storage_key, totals }
import ./rules/fixtures { dated_plan }

with test_tabs

test "a plan is drawn on a blank map" {
  tab = open_tab("/")
  tab.click("New")
  tab.click("Blank map")
  expect totals(tab) == "$0 $0 $0 $0" and tab.has_text(css("aside"), "Nothing is proposed yet.")
  show_panel(tab, "Roads")
  expect tab.is_visible("There are no roads on the map yet.")

  click_at(tab, 200.0, 300.0)
  tab.click("Mill")
  click_at(tab, 450.0, 300.0)
  tab.click("Road")
  tab.click("Stand 1 on the map")
  tab.click("Mill 1 on the map")

  // 5,000 t is 120 loads by B-double, at 110 + 2 × 10 × 4.10 each.
  expect totals(tab) == "$23,040 $0 $0 $23,040" and loads(tab) == "120"
}

test "a downloaded plan opens in another browser" {
  tab = open_tab("/")
  tab.click("Gravel Gully Track")
  for item in ["The plan, to open later", "The result, as a spreadsheet"] {
    tab.click("Download")
    tab.click(item)
  }

  [plan, result] = tab.downloads() else panic("both files are downloaded")
  expect result.body.contains("797740,63000,0,860740")
  other = open_tab("/", browser: "other")
  open_file(other, plan.text())
  expect totals(other) == "$797,740 $63,000 $0 $860,740"
}

test "a file that isn't a plan changes nothing" {
  tab = open_tab("/")
  open_file(tab, `{"notes": []}`)
  expect tab.is_visible("That file isn't a haul plan, so nothing has changed.")
  expect totals(tab) == example_totals
}

test "the planner is asked before their work is replaced, and can still undo that" {
  tab = open_tab("/")
  tab.click("Owl Spur on the map")
  enter(tab, "Name", "Home Block")
  for answer in ["Cancel", "Replace"] {
    expect tab.is_visible("Home Block on the map")
    tab.click("New")
    tab.click("Example plantation")
    tab.click(answer)
  }

  expect tab.is_visible("Owl Spur on the map")
  tab.click("Undo")
  expect tab.is_visible("Home Block on the map")
}

test "the page says so if the saved plan can't be read" {
  tab = open_tab("/")
  tab.store(each(TabStorageArea.unsent, TabStorageArea.local), storage_key, "damaged")
  tab.reload()
  expect tab.is_visible(
    "The plan that was saved in this browser couldn't be read, so this is the example. You can still get its text from Download."
  )
  expect totals(tab) == example_totals
}

test "the page goes on working when the browser can't save" {
  tab = open_tab("/")
  tab.set_storage_full(true)
  tab.click("Gravel Gully Track")
  expect totals(tab) == "$797,740 $63,000 $0 $860,740"
  expect tab.is_visible("This browser couldn't save your changes. Download the plan to keep them.")

  // Once there's room again, the next save has both changes.
  tab.set_storage_full(false)
  tab.click("Build Skyline Link")
  tab.reload()
  expect tab.is_visible("2 of 6 switched on")
}

test "the planner is asked before their trucks are replaced, though the map is blank" {
  tab = open_tab("/")
  tab.click("New")
  tab.click("Blank map")
  show_panel(tab, "Semi")
  enter(tab, "Payload", "31")
  tab.click("New")
  tab.click("Example plantation")
  expect tab.is_visible("Replace your plan?")
}

test "whatever the planner entered, and whatever replaces it, it stays unless they agree" {
  set_time_limit(120s)
  sample = example.plantation()
  var plan = Plan.blank(sample.trucks, sample.timber_value)
  match each(0..3) {
    0 => _ = fixtures.add(edit plan, :mill)
    1 => plan.trucks[0].payload = 15
    else => plan.timber_value = 20
  }

  tab = open_with(plan)
  choice = each("Blank map", "Example plantation", "Open")
  if choice == "Open" {
    open_file(tab, formats.write_plan(fixtures.empty_plan()))
  } else {
    tab.click("New")
    tab.click(choice)
  }

  if tab.is_visible("Replace your plan?") { tab.click("Cancel") }
  tab.click("Download")
  tab.click("The plan, to open later")
  expect formats.read_plan(tab.downloads()[0].text()) == plan
}

test "a tab that couldn't save doesn't later erase what another tab has saved" {
  first = open_tab("/")
  first.set_storage_full(true)
  first.click("Gravel Gully Track")
  first.set_storage_full(false)
  second = open_tab("/")
  second.click("Build Skyline Link")
  first.click("Gravel Saddle Track")
  second.reload()
  expect second.is_checked("Build Skyline Link")
  expect first.is_checked("Gravel Gully Track") and first.is_checked("Gravel Saddle Track")
  expect first.is_visible(
    "This browser couldn't save your changes. Download the plan to keep them."
  )
}

// A test can't kill its browser, so this looks in the one area that outlasts that.
test "each edit is saved where a crash won't take it" {
  tab = open_tab("/")
  for (step, count) in [("Gravel Gully Track", 1), ("Undo", 0), ("Redo", 1)] {
    tab.click(step)
    expect saved_plan(tab).switched_on().size == count
  }
}

test "a plan that an earlier version saved is opened, until it's edited or replaced" {
  tab = open_blank_tab()
  tab.store(:local, storage_key, formats.write_plan(fixtures.shared_bridge_plan()))
  tab.visit("/")
  expect totals(tab) == "$850 $0 $0 $850"
  is_replaced = each(false, true)
  if is_replaced {
    for step in ["New", "Example plantation", "Replace"] { tab.click(step) }
  } else {
    tab.click("50 t bridge on Road 3")
  }

  tab.reload()
  expect totals(tab) == if is_replaced { example_totals } else { "$560 $250 $0 $810" }
}

test "a file with no trucks is refused, and changes nothing" {
  tab = open_tab("/")
  file = formats.write_plan(Plan { ..example.plantation(), trucks: [] })
  open_file(tab, file)
  expect totals(tab) == example_totals and tab.is_disabled("Undo")
  expect tab.stored_keys(:unsent).is_empty()
  expect tab.is_visible("That file has no trucks, so nothing has changed.")
}

test "a saved plan with no trucks counts as unreadable" {
  tab = open_with(Plan { ..fixtures.shared_bridge_plan(), trucks: [] })
  expect totals(tab) == example_totals and tab.has_text(css(".alert"), "couldn't be read")
}

// Takes all that Download offers besides the plan and the result.
fn download_unreadable(tab: BrowserTab) -> List<Text> {
  earlier = tab.downloads().size
  tab.click("Download")
  offers = tab.texts(role(:menuitem))
  tab.press("escape")
  for offer in offers[2..] {
    tab.click("Download")
    tab.click(offer)
  }

  tab.downloads()[earlier..].map(file => file.body.utf8_lossy())
}

test "a saved plan that can't be read can be downloaded, even after an edit and a reload" {
  tab = open_tab("/")
  expect download_unreadable(tab) == []
  tab.store(:unsent, storage_key, "damaged")
  tab.reload()
  expect download_unreadable(tab) == ["damaged"]
  tab.click("Gravel Gully Track")
  tab.reload()
  expect totals(tab) == "$797,740 $63,000 $0 $860,740"
  expect download_unreadable(tab) == ["damaged"]
}

test "whatever can't be read, and wherever it was saved, Download has each text just as it was" {
  set_time_limit(5m)
  (area, key, first) = each(
    (TabStorageArea.unsent, storage_key, "\u{feff} \{\"Tōtara\r\n"),
    (TabStorageArea.local, storage_key, "cut off\n"),
    // An earlier version of the page moved it here at the first edit.
    (TabStorageArea.local, "{storage_key}.unread", "[1, 2"),
  )
  tab = open_tab("/")
  tab.set_frame_rate(1)
  tab.store(area, key, first)
  expect download_unreadable(tab) == [first]
  tab.click("Gravel Gully Track")
  expect download_unreadable(tab) == [first]

  second = formats.write_plan(Plan { ..example.plantation(), trucks: [] })
  tab.store(:unsent, storage_key, second)
  for step in ["New", "Blank map"] { tab.click(step) }
  tab.reload()
  expect download_unreadable(tab).sorted() == [Text(first), second].sorted()

  // Only what the browser still has is offered.
  for stored in tab.stored_keys(:unsent) { tab.store(:unsent, stored, none) }
  tab.store(area, key, formats.write_plan(example.plantation()))
  expect download_unreadable(tab) == []
}

test "a plan from before there were years opens with the figures that it had" {
  var file = formats.write_plan(example.plantation())
  for field in [`,"year":1`, `,"upkeep":0`, `,"interest":0.0`] { file = file.replace(field, "") }
  expect not ["year", "upkeep", "interest"].any(word => file.contains(word))

  tab = open_with(dated_plan())
  if each(false, true) {
    tab.store(:unsent, storage_key, file)
    tab.reload()
  } else {
    open_file(tab, file)
    tab.click("Replace")
  }

  expect totals(tab) == example_totals
  expect becomes_true(5s, () => tab.is_visible("Cut the total by $114,424"))
  show_panel(tab, "Years")
  expect tab.texts(css("tbody tr:has(b)")) == [
    "Year 1 66,900 t 2,872 loads Haul $774,406 Upgrades $0 Timber lost $143,500 $917,906 Factor 1.0000",
  ]
}

test "an upgrade's year and upkeep outlast a reload, a download and a split" {
  set_time_limit(120s)
  expected = "$564,952 $69,826 $0 $634,778"
  tab = open_with(dated_plan())
  show_panel(tab, "Gully Track")
  enter(tab, "Ready in year", "2")
  enter(tab, "Upkeep", "2,000")
  tab.click("Gravel Gully Track")
  expect totals(tab) == expected
  tab.reload()
  expect totals(tab) == expected

  for step in ["Download", "The plan, to open later"] { tab.click(step) }
  other = open_tab("/", browser: "other")
  open_file(other, tab.downloads()[0].text())
  expect totals(other) == expected

  other.click("Junction")
  other.press_in("Gully Track on the map", "enter")
  plan = saved_plan(other)
  parts = plan.switched_on().map(id => plan.upgrade(id))
  expect parts.map(one => one.year) == [2, 2] and parts.sum(one => one.upkeep) == 2000
}

test "a file with a stand in year 31 is refused, and changes nothing" {
  tab = open_tab("/")
  open_file(tab, formats.write_plan(dated_plan()).replace(`"year":9`, `"year":31`))
  expect tab.is_visible("That file isn't a haul plan, so nothing has changed.")
  expect totals(tab) == example_totals and tab.is_disabled("Undo")
  expect tab.stored_keys(:unsent).is_empty()
}

test "in the spreadsheet, a name isn't run as a formula, and keeps its commas and quotes" {
  tab = open_tab("/")
  for (stand, name) in [("Owl Spur", "=1+1"), ("Long Flat", `Long, "Low" Flat`)] {
    show_panel(tab, stand)
    enter(tab, "Name", name)
  }

  for step in ["Download", "The result, as a spreadsheet"] { tab.click(step) }
  rows = tab.downloads()[0].text().lines().map(row => Text(row))
  expect rows[3].starts_with(`"'=1+1","16400"`)
  expect rows[6].starts_with(`"Long, ""Low"" Flat",8800,rains`)
}
