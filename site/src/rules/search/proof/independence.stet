// Step 1 of OUTLINE.md: a valley's switches change the cost of no stand outside it.
import ../../hauls { Dispatch, errand }
import ../../outcome { charge_today }
import ../../paths { Leg, has_no_loop }
import ../../plan { Plan }
import ../../routes { Errand, is_legal_route }
import ../../units { PlaceId }
import ../valleys { Valley }

// A truck that drove into a valley could only leave it by coming back to the mouth.
proof fn is_trapped(
  plan: Plan,
  valley: Valley,
  job: Errand,
  start: PlaceId,
  route: [Leg],
  entry: Int,
  at: Int,
) {
  require valley.is_in(plan) and is_legal_route(plan, job, start, route) and has_no_loop(route)
  require 0 <= entry <= at < route.size
  require not valley.places.has(route[entry].from) and valley.places.has(route[entry].to)
  claim valley.places.has(route[at].to)

  prove route[entry].from == valley.mouth

  if at > entry { is_trapped(plan, valley, job, start, route, entry, at - 1) }
}

// So a route that starts outside a valley uses none of its roads.
proof fn stays_out(
  plan: Plan,
  valley: Valley,
  job: Errand,
  start: PlaceId,
  route: [Leg],
  at: Size,
) {
  require valley.is_in(plan) and is_legal_route(plan, job, start, route) and has_no_loop(route)
  require not valley.places.has(start) and at < route.size
  claim not valley.places.has(route[at].from) and not valley.places.has(route[at].to)

  if at > 0 { stays_out(plan, valley, job, start, route, at - 1) }
  if valley.places.has(route[at].to) {
    is_trapped(plan, valley, job, start, route, at, route.size - 1)
  }
}

// It has the plan's trucks and mills, and some of its roads, whose switches may differ.
pub spec fn is_cut_from(part: Plan, plan: Plan) -> Bool {
  part.trucks == plan.trucks
    and (every id: PlaceId {
      (part.places.get(id)?.kind == :mill) == (plan.places.get(id)?.kind == :mill)
    })
    and every id, road in part.roads {
      plan.roads.get(id) is some(whole) and road.from == whole.from and road.to == whole.to
    }
}

// The two differ only in valleys that this stand isn't in.
pub spec fn differ_away_from(stand: PlaceId, plan: Plan, a: Plan, b: Plan) -> Bool {
  every id, road in plan.roads {
    a.roads.get(id) == b.roads.get(id) or any valley: Valley {
      valley.is_in(plan) and valley.has_road(road) and not valley.places.has(stand)
    }
  }
}

proof fn same_route_is_no_dearer(plan: Plan, a: Plan, b: Plan, in_a: Dispatch, in_b: Dispatch) {
  require is_cut_from(a, plan) and is_cut_from(b, plan) and differ_away_from(in_a.stand, plan, a, b)
  require in_a.stand == in_b.stand and in_a.harvest == in_b.harvest
  require in_a.is_best(a) and in_b.is_best(b)
  claim if in_a.haul is some(haul) { in_b.haul is some(other) and other.cost <= haul.cost }

  if in_a.haul is some(haul) {
    job = errand(haul.truck, in_a.harvest)
    prove every at, leg in haul.route { b.roads.get(leg.road) == a.roads[leg.road] } by {
      prove every valley: Valley {
        if valley.is_in(plan) and not valley.places.has(in_a.stand) {
          not valley.has_road(a.roads[leg.road])
        }
      } by {
        stays_out(a, valley, job, in_a.stand, haul.route, at)
      }
    }

    prove is_legal_route(b, job, in_a.stand, haul.route)
  }
}

pub proof fn costs_the_same(plan: Plan, a: Plan, b: Plan, in_a: Dispatch, in_b: Dispatch) {
  require is_cut_from(a, plan) and is_cut_from(b, plan) and differ_away_from(in_a.stand, plan, a, b)
  require in_a.stand == in_b.stand and in_a.harvest == in_b.harvest
  require in_a.is_best(a) and in_b.is_best(b)
  claim charge_today(in_a, plan) == charge_today(in_b, plan)

  same_route_is_no_dearer(plan, a, b, in_a, in_b)
  same_route_is_no_dearer(plan, b, a, in_b, in_a)
}
