// A road, the upgrades proposed for it, and who may drive on it.
import json { Json }
import ./units { Length, Name, PlaceId, Price, Weight }

pub table Season | label: Str {
  dry            | "Dry season"
  rains          | "Rains"
}

// These go from the worst to the best.
pub table Surface | label: Str {
  dirt            | "Dirt"
  gravel          | "Gravel"
  sealed          | "Sealed"
}

pub type Work = build | resurface(Surface) | strengthen(Weight)

pub data Upgrade is Json { work: Work, price: Price, is_on: Bool = false }

// `surface` and `bridge` are as they stand today. A road that has a `:build` upgrade is only
// proposed.
pub data Road is Json {
  name: Name,
  from: PlaceId,
  to: PlaceId,
  length: Length,
  surface: Surface,
  bridge: Weight? = none,
  upgrades: List<Upgrade> = [],
}

pub fn Road.joins(self, a: PlaceId, b: PlaceId) -> Bool {
  // Every road can be driven both ways.
  claim result == ((a, b) == (@from, @to) or (b, a) == (@from, @to))

  (@from == a and @to == b) or (@from == b and @to == a)
}

// Its proposals go too, so that nobody is charged for strengthening a bridge that isn't there.
pub fn Road.remove_bridge(edit self) {
  claim self == Road { ..old self, bridge: none, upgrades: @upgrades }
  claim every upgrade in @upgrades { upgrade.work is not :strengthen(_) }
  claim charged(@upgrades) <= charged(old @upgrades)

  // A road that was unbuilt, or closed in the rains, still is, and no other comes to be.
  claim every season: Season {
    every weight: units.Tenths {
      @is_safe(weight, season) == Road { ..old self, bridge: none }.is_safe(weight, season)
    }
  }

  @bridge = none
  @upgrades.retain(upgrade => upgrade.work is not :strengthen(_))
}

pub fn Road.is_built(self) -> Bool {
  @upgrades.all(upgrade => upgrade.is_on or upgrade.work is not :build)
}

// The surface once the upgrades that are switched on are done. None of them makes a road worse.
pub fn Road.planned_surface(self) -> Surface {
  claim result == @surface or @does(:resurface(result))
  claim Int(result) >= Int(@surface)
  claim every other: Surface {
    if @does(:resurface(other)) { Int(result) >= Int(other) }
  }

  var best = @surface
  for upgrade in @upgrades {
    if upgrade.is_on and upgrade.work is :resurface(surface) and Int(surface) > Int(best) {
      best = surface
    }
  }

  best
}

// The bridge's limit once the upgrades that are switched on are done, or none if there's no bridge.
pub fn Road.planned_limit(self) -> Weight? {
  claim (result is none) == (@bridge is none)
  claim if result is some(limit) and @bridge is some(today) {
    limit >= today and (limit == today or @does(:strengthen(limit))) and every other: Weight {
      if @does(:strengthen(other)) { limit >= other }
    }
  }

  var best = try @bridge
  for upgrade in @upgrades {
    if upgrade.is_on and upgrade.work is :strengthen(limit) and limit > best { best = limit }
  }

  best
}

pub fn Road.is_closed_in(self, season: Season) -> Bool {
  season is :rains and @planned_surface() is :dirt
}

pub fn Road.is_too_weak_for(self, weight: units.Tenths) -> Bool {
  @planned_limit() is some(limit) and weight > limit
}

pub fn Road.admits(self, weight: units.Tenths, season: Season) -> Bool {
  claim result == @is_safe(weight, season)

  @is_built() and not @is_closed_in(season) and not @is_too_weak_for(weight)
}

pub spec fn charged(upgrades: [Upgrade]) -> Int {
  upgrades.filter(upgrade => upgrade.is_on).sum(upgrade => upgrade.price)
}

pub spec fn quoted(upgrades: [Upgrade]) -> Int { upgrades.sum(upgrade => upgrade.price) }

pub spec fn price_of_chosen(road: Road) -> Int { charged(road.upgrades) }
pub spec fn price_of_all(road: Road) -> Int { quoted(road.upgrades) }

// The two roads differ at most in how their switches are set.
pub spec fn Road.is_like(self, other: Road) -> Bool {
  self == Road { ..other, upgrades: @upgrades }
    and @upgrades.size == other.upgrades.size
    and every i, upgrade in @upgrades {
      upgrade == Upgrade { ..other.upgrades[i], is_on: upgrade.is_on }
    }
}

spec fn Road.does(self, work: Work) -> Bool {
  any upgrade in @upgrades { upgrade.is_on and upgrade.work == work }
}

// The brief's rule, stated from what the planner typed, with none of the code above.
pub spec fn Road.is_safe(self, weight: units.Tenths, season: Season) -> Bool {
  exists = every upgrade in @upgrades {
    if upgrade.work is :build { upgrade.is_on }
  }

  is_all_weather = @surface != :dirt or @does(:resurface(:gravel)) or @does(:resurface(:sealed))
  holds = match @bridge {
    none => true
    some(limit) => weight <= limit or any new: Weight { @does(:strengthen(new)) and weight <= new }
  }

  exists and (season == :dry or is_all_weather) and holds
}
