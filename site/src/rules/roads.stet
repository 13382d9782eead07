// A road, the upgrades proposed for it, and who may drive on it.
import json { Json }
import ./units { Length, Name, PlaceId, Price, Weight, Year, final_year }

pub table Season | label: Str {
  dry            | "Dry season"
  rains          | "Rains"
}

// These go from the worst to the best.
pub table Surface | label: Str {
  dirt            | "Dirt"
  gravel          | "Gravel"
  sealed          | "Sealed"
}

pub type Work = build | resurface(Surface) | strengthen(Weight)

// It's ready from the start of `year`. `upkeep` is for each year.
pub data Upgrade is Json {
  work: Work,
  price: Price,
  is_on: Bool = false,
  year: Year = 1,
  upkeep: Price = 0,
}

pub fn Upgrade.is_done_by(self, year: Year) -> Bool { @is_on and @year <= year }

// `surface` and `bridge` are as they stand today. A road that has a `:build` upgrade is only
// proposed.
pub data Road is Json {
  name: Name,
  from: PlaceId,
  to: PlaceId,
  length: Length,
  surface: Surface,
  bridge: Weight? = none,
  upgrades: List<Upgrade> = [],
}

pub fn Road.joins(self, a: PlaceId, b: PlaceId) -> Bool {
  // Every road can be driven both ways.
  claim result == ((a, b) == (@from, @to) or (b, a) == (@from, @to))

  (@from == a and @to == b) or (@from == b and @to == a)
}

// Its proposals go too, so that nobody is charged for strengthening a bridge that isn't there.
pub fn Road.remove_bridge(edit self) {
  claim self == Road { ..old self, bridge: none, upgrades: @upgrades }
  claim every upgrade in @upgrades { upgrade.work is not :strengthen(_) }
  claim charged(@upgrades) <= charged(old @upgrades)

  // A road that was unbuilt, or closed in the rains, still is, and no other comes to be.
  claim every season: Season {
    every weight: units.Tenths {
      every year: Year {
        @is_safe(weight, season, year)
          == Road { ..old self, bridge: none }.is_safe(weight, season, year)
      }
    }
  }

  @bridge = none
  @upgrades.retain(upgrade => upgrade.work is not :strengthen(_))
}

pub fn Road.is_built(self, year: Year) -> Bool {
  @upgrades.all(upgrade => upgrade.is_done_by(year) or upgrade.work is not :build)
}

// The surface in a year, with the upgrades that are done by then. None of them makes a road worse.
pub fn Road.planned_surface(self, year: Year) -> Surface {
  claim result == @surface or @does(:resurface(result), year)
  claim Int(result) >= Int(@surface)
  claim every other: Surface {
    if @does(:resurface(other), year) { Int(result) >= Int(other) }
  }

  var best = @surface
  for upgrade in @upgrades {
    if upgrade.is_done_by(year)
        and upgrade.work is :resurface(surface)
        and Int(surface) > Int(best) {
      best = surface
    }
  }

  best
}

// The bridge's limit in a year, with the upgrades that are done by then, or none if there's no
// bridge.
pub fn Road.planned_limit(self, year: Year) -> Weight? {
  claim (result is none) == (@bridge is none)
  claim if result is some(limit) and @bridge is some(today) {
    limit >= today and (limit == today or @does(:strengthen(limit), year)) and every other: Weight {
      if @does(:strengthen(other), year) { limit >= other }
    }
  }

  var best = try @bridge
  for upgrade in @upgrades {
    if upgrade.is_done_by(year) and upgrade.work is :strengthen(limit) and limit > best {
      best = limit
    }
  }

  best
}

pub fn Road.is_closed_in(self, season: Season, year: Year) -> Bool {
  season is :rains and @planned_surface(year) is :dirt
}

pub fn Road.is_too_weak_for(self, weight: units.Tenths, year: Year) -> Bool {
  @planned_limit(year) is some(limit) and weight > limit
}

pub fn Road.admits(self, weight: units.Tenths, season: Season, year: Year) -> Bool {
  claim result == @is_safe(weight, season, year)

  @is_built(year) and not @is_closed_in(season, year) and not @is_too_weak_for(weight, year)
}

pub spec fn charged(upgrades: [Upgrade]) -> Int {
  upgrades.filter(upgrade => upgrade.is_on).sum(upgrade => upgrade.price)
}

pub spec fn quoted(upgrades: [Upgrade]) -> Int { upgrades.sum(upgrade => upgrade.price) }

pub spec fn upkeep_of(upgrades: [Upgrade]) -> Int { upgrades.sum(upgrade => upgrade.upkeep) }

// Every quote for this road, with its upkeep in every year that there is.
pub spec fn price_of_all(road: Road) -> Int {
  road.upgrades.sum(upgrade => upgrade.price + final_year * upgrade.upkeep)
}

// The two roads differ at most in how their switches are set.
pub spec fn Road.is_like(self, other: Road) -> Bool {
  self == Road { ..other, upgrades: @upgrades }
    and @upgrades.size == other.upgrades.size
    and every i, upgrade in @upgrades {
      upgrade == Upgrade { ..other.upgrades[i], is_on: upgrade.is_on }
    }
}

spec fn Road.does(self, work: Work, year: Year) -> Bool {
  any upgrade in @upgrades {
    upgrade.is_on and upgrade.year <= year and upgrade.work == work
  }
}

// The brief's rule, stated from what the planner typed, with none of the code above.
pub spec fn Road.is_safe(self, weight: units.Tenths, season: Season, year: Year) -> Bool {
  exists = every upgrade in @upgrades {
    if upgrade.work is :build { upgrade.is_on and upgrade.year <= year }
  }

  is_all_weather =
    @surface != :dirt or @does(:resurface(:gravel), year) or @does(:resurface(:sealed), year)
  holds = match @bridge {
    none => true
    some(limit) => weight <= limit
      or any new: Weight { @does(:strengthen(new), year) and weight <= new }
  }

  exists and (season == :dry or is_all_weather) and holds
}
