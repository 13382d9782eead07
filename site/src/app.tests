import test_tabs { css, open_tab }

with test_tabs

test "the first visit shows what the example costs on today's roads" {
  expect open_tab("/").texts(css(".totals > div")) == [
    "Haul cost $774,406 2,872 loads · 66,900 t",
    "Upgrades $0 0 of 6 switched on",
    "Timber lost $143,500 4,100 t has no route",
    "Total $917,906 On today's roads",
  ]
}
