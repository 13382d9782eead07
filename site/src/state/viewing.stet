// What the planner is looking at. None of it is saved.
import ../rules/hauls { Dispatch }
import ../rules/plan { Item }
import ../rules/roads { Season }
import ../rules/units { RoadId }
import ./document

// The season that the map shows, or none for the whole year.
pub var season: Season? = none

var picked: Item? = none

// Undo or another tab may have removed what was picked.
pub live selected: Item? = if @picked is some(item) and document.plan.has(item) {
  item
} else {
  none
}

// The selected stand's dispatch, whose route the map traces.
pub live traced: Dispatch? = if @selected is some(:place(id)) {
  document.costs.dispatch_of(id)
} else {
  none
}

pub fn show_season(wanted: Season?) { @season = wanted }
pub fn select(item: Item?) { @picked = item }

pub fn is_highlighted(road: RoadId) -> Bool {
  @selected == :road(road) or (@traced?.haul is some(haul) and haul.uses(road))
}
