import test_tabs { css, open_tab, role }

with test_tabs

test "the table of stands has each one's truck, distance, loads and cost" {
  tab = open_tab("/")
  tab.click(role(:tab, "Stands"))
  expect tab.texts(css("tbody tr:has(button)")) == [
    "High Saddle 18,000 t · dry Semi 56 km 643 $264,916",
    "Cloud Ridge 14,500 t · rains Semi 55 km 518 $198,290",
    "Owl Spur 16,400 t · dry Rigid 26.5 km 1,172 $193,614",
    "Black Gully 4,100 t · rains No route 0 –",
    "Fern Hollow 9,200 t · dry Semi 19 km 329 $66,787",
    "Long Flat 8,800 t · rains B-double 18.5 km 210 $50,799",
  ]
  expect not tab.overflows_horizontally(css(".results"))
}

test "the table of roads begins with the busiest, and splits the loads by season" {
  tab = open_tab("/")
  tab.click("65 t bridge on River Road")
  tab.click(role(:tab, "Roads"))
  rows = tab.texts(css("tbody tr:has(button)"))
  expect rows[..3] == [
    "River Road Gravel · 65 t bridge 1,034 0 1,034",
    "Mill Road Sealed 1,034 0 1,034",
    "Flat Road Gravel 0 728 728",
  ]
  expect rows.size == 13
    and rows.has("Skyline Link Not built 0 0 0")
    and rows.has("Coast Road Sealed 329 210 539")
}

test "a row opens its road, and going back returns to the table" {
  tab = open_tab("/")
  tab.click(role(:tab, "Roads"))
  tab.click("Mill Road")
  expect tab.value("Length") == "7.0"
  tab.click("Back to the plan")
  expect tab.is_visible(role(:table, "Loads on each road"))
}
