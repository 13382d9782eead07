// What the planner is looking at. None of it is saved.
import ../rules/roads { Season }

// The season that the map shows, or none for the whole year.
pub var season: Season? = none

pub fn show_season(wanted: Season?) { @season = wanted }
