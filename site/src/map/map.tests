import test_tabs { css, open_tab, wait }

with test_tabs

test "each road shows its length, its bridge and its loads" {
  tab = open_tab("/")
  expect tab.texts(css(".signs text")).join(" ")
    == [
      "Saddle Track · 9.5 km 643",
      "Ridge Road · 8.5 km 518",
      "Midland Track · 10 km",
      "Skyline Link · 11.5 km",
      "Spur Road · 10.5 km 1,172",
      "River Road · 9 km 25t 1,172",
      "Gully Track · 10.5 km",
      "Mill Road · 7 km 1,172",
      "Camp Road · 9 km 45t 1,161",
      "Fern Track · 10 km 329",
      "Coast Road · 9 km 539",
      "Flat Road · 9.5 km 1,371",
      "Valley Highway · 28 km 1,161",
    ].join(" ")
  expect tab.count(css(".road .dirt")) == 4 and tab.count(css(".road .proposed")) == 1
  expect tab.count(css(".traffic[stroke-width='0']")) == 3
  expect tab.attribute(css(".traffic[stroke-width='28']"), "d")
    == tab.attribute(css("[aria-label='Flat Road on the map'] .verge"), "d")
  expect tab.texts(css(".stand:has(.no-route) text"))
    == ["Black Gully", "4,100 t · rains", "No route"]
}

test "in the rains, dirt roads are closed and only that season's loads are counted" {
  tab = open_tab("/")
  tab.click("Rains")
  expect tab.count(css(".signs .closed")) == 4
  expect tab.texts(css(".signs .loads")) == ["518", "518", "210", "728", "518"]
  expect tab.texts(css(".resting .name")) == ["High Saddle", "Owl Spur", "Fern Hollow"]
  tab.click("Dry")
  expect tab.count(css(".signs .closed")) == 0
  expect tab.texts(css(".signs .loads")).join(" ") == "643 1,172 1,172 1,172 643 329 329 643 643"
}

test "the trucks on the map have the size and the route of the one that's sent" {
  tab = open_tab("/")
  expect tab.count(css(".convoy")) == 5
  tab.click("Long Flat on the map")

  // It goes by B-double, west to the pulp mill.
  expect tab.count(css(".convoy .logs")) == 3
  before = tab.bounding_box(css(".convoy")).x
  wait(1s)
  expect tab.bounding_box(css(".convoy")).x < before - 20.0
  tab.click("Dry")
  expect tab.count(css(".convoy")) == 0
}
