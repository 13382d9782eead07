import test_tabs { open_blank_tab }
import ../driving { enter, show_panel }
import ../reading { example_totals, the_map, totals }

with test_tabs

test "Undo keeps 200 steps, and an edit leaves nothing to redo" {
  set_time_limit(5m)
  tab = open_blank_tab()
  tab.set_reduced_motion(true)  // Moving trucks would slow each of these 400 steps.
  tab.visit("/")
  tab.set_frame_rate(1)
  show_panel(tab, "Owl Spur")
  for tonnes in 1..=201 { enter(tab, "Harvest", "{tonnes}") }
  tab.focus(the_map)
  for _ in 0..199 { tab.press("ctrl+z") }
  expect tab.value("Harvest") == "2"
  tab.click("Undo")
  expect tab.is_disabled("Undo") and tab.is_enabled("Redo")
  expect tab.value("Harvest") == "1" and totals(tab).ends_with("$724,457")
  enter(tab, "Harvest", "16400")
  expect totals(tab) == example_totals and tab.is_disabled("Redo")
}
