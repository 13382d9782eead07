import test_tabs { becomes_true, css, open_blank_tab, open_tab, role }
import ./rules/fixtures { grid_plan }
import ./rules/formats

with test_tabs

test "the first visit shows what the example costs on today's roads" {
  expect open_tab("/").texts(css(".totals > div")) == [
    "Haul cost $774,406 2,872 loads · 66,900 t",
    "Upgrades $0 0 of 6 switched on",
    "Timber lost $143,500 4,100 t has no route",
    "Total $917,906 On today's roads",
  ]
}

test "the help opens and closes" {
  tab = open_tab("/")
  tab.click("Help")
  expect tab.is_visible("Draw roads")
  tab.press("escape")
  expect not tab.is_visible("Draw roads")
}

test "every panel fits a phone" {
  tab = open_tab("/")
  tab.resize(390, 800)
  for name in ["Upgrades", "Stands", "Roads", "Trucks"] {
    tab.click(role(:tab, name))
    expect not tab.overflows_horizontally(css("html, aside, .results"))
  }

  for name in ["High Saddle", "River Road"] {
    tab.press_in("{name} on the map", "enter")
    expect not tab.overflows_horizontally(css("html, aside"))
  }
}

test "the page survives random use" {
  set_time_limit(120s)
  open_tab("/").run_random_steps(60)
}

test "a plan of a hundred places and twenty upgrades gets an answer" {
  set_time_limit(120s)
  tab = open_blank_tab()
  tab.set_reduced_motion(true)
  tab.store(:local, "timber-haul-plan", formats.write_plan(grid_plan(10, 20)))
  tab.visit("/")
  expect becomes_true(60s, () => tab.is_visible("Use this mix"))
  expect tab.is_visible("Best found (too many combinations to try them all)")
  tab.click("Use this mix")
  expect tab.is_visible("You have it.")
}
