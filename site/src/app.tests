import test_tabs { css, open_tab, role }

with test_tabs

test "the first visit shows what the example costs on today's roads" {
  expect open_tab("/").texts(css(".totals > div")) == [
    "Haul cost $774,406 2,872 loads · 66,900 t",
    "Upgrades $0 0 of 6 switched on",
    "Timber lost $143,500 4,100 t has no route",
    "Total $917,906 On today's roads",
  ]
}

test "the help opens and closes" {
  tab = open_tab("/")
  tab.click("Help")
  expect tab.is_visible("Draw roads")
  tab.press("escape")
  expect not tab.is_visible("Draw roads")
}

test "every panel fits a phone" {
  tab = open_tab("/")
  tab.resize(390, 800)
  for name in ["Upgrades", "Stands", "Roads", "Trucks"] {
    tab.click(role(:tab, name))
    expect not tab.overflows_horizontally(css("html, aside, .results"))
  }

  for name in ["High Saddle", "River Road"] {
    tab.press_in("{name} on the map", "enter")
    expect not tab.overflows_horizontally(css("html, aside"))
  }
}

test "the page survives random use" {
  set_time_limit(120s)
  open_tab("/").run_random_steps(60)
}
