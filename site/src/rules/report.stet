// The result as rows, one for each stand and one for each road.
import fields
import ./hauls { Dispatch }
import ./outcome { Outcome }
import ./plan { Plan }
import ./roading { Costing }
import ./units { Cents, Tenths, final_year }

// A stranded stand has no truck, mill, distance or cost. The cost is as paid. Only a stand that
// hauls some tonnes has the last two figures.
pub data StandRow {
  id: Int,
  name: Text,
  tonnes: Int,
  season: Text,
  year: Int,
  truck: Text?,
  mill: Text?,
  route: Text,
  distance: Tenths?,
  loads: Int,
  cost: Int?,
  roading: Int?,
  per_tonne: Cents?,
}

// The surface and the bridge are as they will be once the upgrades that are on are all ready.
pub data RoadRow {
  id: Int,
  name: Text,
  length: Tenths,
  surface: Text,
  bridge: Tenths?,
  dry: Int,
  rains: Int,
  loads: Int,
}

pub StandRow is fields.Fields
pub RoadRow is fields.Fields

pub fn stand_rows(plan: Plan, outcome: Outcome) -> List<StandRow> {
  claim result.size == outcome.dispatches.size
  claim every i, one in outcome.dispatches {
    row = result[i]
    row.id == Int(one.stand)
      and row.name == plan.places[one.stand].name
      and row.tonnes == one.harvest.tonnes
      and row.year == one.harvest.year
      and match one.haul {
        some(haul) =>
          row.truck == haul.truck.name and row.loads == haul.loads and row.cost == haul.cost
        none => row.truck is none and row.loads == 0 and row.cost is none
      }
  }

  claim every i, costing in roading.cost_all(plan, outcome) {
    result[i].roading == costing?.roading and result[i].per_tonne == costing?.per_tonne
  }

  costings = roading.cost_all(plan, outcome)
  List.filled_by(costings.size, at => stand_row(plan, outcome.dispatches[at], costings[at]))
}

fn stand_row(plan: Plan, one: Dispatch, costing: Costing?) -> StandRow {
  StandRow {
    id: Int(one.stand),
    name: plan.places[one.stand].name,
    tonnes: one.harvest.tonnes,
    season: one.harvest.season.name,
    year: one.harvest.year,
    truck: one.haul.map(haul => Text(haul.truck.name)),
    mill: one.haul.map(haul => Text(plan.places[haul.mill()].name)),
    route: (one.haul?.route else []).map(leg => Text(plan.roads[leg.road].name)).join(" > "),
    distance: one.haul.map(haul => haul.length(plan)),
    loads: one.haul?.loads else 0,
    cost: one.haul?.cost,
    roading: costing?.roading,
    per_tonne: costing?.per_tonne,
  }
}

pub fn road_rows(plan: Plan, outcome: Outcome) -> List<RoadRow> {
  claim result.size == plan.roads.size
  claim every i, id in plan.roads.keys() {
    row = result[i]
    row.id == Int(id)
      and row.name == plan.roads[id].name
      and row.length == plan.roads[id].length
      and row.bridge == plan.roads[id].planned_limit(final_year)
      and row.dry == outcome.tally(id, :dry, none)
      and row.rains == outcome.tally(id, :rains, none)
      and row.loads == row.dry + row.rains
  }

  plan.roads.map((id, road) => RoadRow {
    id: Int(id),
    name: road.name,
    length: road.length,
    surface: if road.is_built(final_year) {
      road.planned_surface(final_year).label
    } else {
      "Not built"
    },
    bridge: road.planned_limit(final_year),
    dry: outcome.loads_on(id, :dry),
    rains: outcome.loads_on(id, :rains),
    loads: outcome.loads_on(id),
  })
}
