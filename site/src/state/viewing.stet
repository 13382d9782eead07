// What the planner is looking at. None of it is saved.
import ../rules/hauls { Dispatch }
import ../rules/places { Harvest }
import ../rules/plan { Item }
import ../rules/roads { Road, Season }
import ../rules/units { RoadId, Year, final_year }
import ./document

// The season that the map shows, or none for the whole year.
pub var season: Season? = none

var picked_year: Year? = none

// The year that the map shows, or none for all of them. An edit may have cut the plan shorter.
pub live year: Year? = if document.is_dated
    and @picked_year is some(one)
    and one <= document.latest_year {
  one
} else {
  none
}

// All years' loads are shown on the finished roads.
pub live roads_year: Year = @year else final_year

var picked: Item? = none

// Undo or another tab may have removed what was picked.
pub live selected: Item? = if @picked is some(item) and document.plan.has(item) {
  item
} else {
  none
}

// The selected stand's dispatch, whose route the map traces.
pub live traced: Dispatch? = if @selected is some(:place(id)) {
  document.costs.dispatch_of(id)
} else {
  none
}

pub fn show_season(wanted: Season?) { @season = wanted }
pub fn show_year(wanted: Year?) { @picked_year = wanted }
pub fn select(item: Item?) { @picked = item }

pub fn shows(harvest: Harvest) -> Bool { harvest.is_in(@season, @year) }

// A stand's mark says that it has no route, except in one year's map that doesn't include it.
pub fn shows_as_stranded(one: Dispatch) -> Bool {
  one.haul is none and (@year is none or shows(one.harvest))
}

pub fn shows_as_closed(road: Road) -> Bool {
  @season is some(only) and road.is_built(@roads_year) and road.is_closed_in(only, @roads_year)
}

pub fn loads_on(road: RoadId) -> Int { document.costs.loads_on(road, @season, @year) }

pub fn is_highlighted(road: RoadId) -> Bool {
  @selected == :road(road) or (@traced?.haul is some(haul) and haul.uses(road))
}
