// The proof that one valley's switches make no difference to what another's are worth.
import ../hauls { Dispatch, errand }
import ../lemmas { filter_then_map, sums_add, sums_agree }
import ../money { Terms }
import ../outcome { Outcome, adds_up_by_stand, charge_today, total_of }
import ../paths { Leg, has_no_loop }
import ../plan { Plan }
import ../roads { Road }
import ../routes { Errand, is_legal_route }
import ../units { PlaceId, RoadId }
import ./valleys { Valley, are_separate }

// A truck that drove into a valley could only leave it by coming back to the mouth.
proof fn is_trapped(
  plan: Plan,
  valley: Valley,
  job: Errand,
  start: PlaceId,
  route: [Leg],
  entry: Int,
  at: Int,
) {
  require valley.is_in(plan) and is_legal_route(plan, job, start, route) and has_no_loop(route)
  require 0 <= entry <= at < route.size
  require not valley.places.has(route[entry].from) and valley.places.has(route[entry].to)
  claim valley.places.has(route[at].to)

  prove route[entry].from == valley.mouth

  if at > entry { is_trapped(plan, valley, job, start, route, entry, at - 1) }
}

// So a route that starts outside a valley uses none of its roads.
proof fn stays_out(
  plan: Plan,
  valley: Valley,
  job: Errand,
  start: PlaceId,
  route: [Leg],
  at: Size,
) {
  require valley.is_in(plan) and is_legal_route(plan, job, start, route) and has_no_loop(route)
  require not valley.places.has(start) and at < route.size
  claim not valley.places.has(route[at].from) and not valley.places.has(route[at].to)

  if at > 0 { stays_out(plan, valley, job, start, route, at - 1) }
  if valley.places.has(route[at].to) {
    is_trapped(plan, valley, job, start, route, at, route.size - 1)
  }
}

// It has the plan's trucks and mills, and some of its roads, whose switches may differ.
spec fn is_cut_from(part: Plan, plan: Plan) -> Bool {
  part.trucks == plan.trucks
    and (every id: PlaceId {
      (part.places.get(id)?.kind == :mill) == (plan.places.get(id)?.kind == :mill)
    })
    and every id, road in part.roads {
      plan.roads.get(id) is some(whole) and road.from == whole.from and road.to == whole.to
    }
}

// The two differ only in valleys that this stand isn't in.
spec fn differ_away_from(stand: PlaceId, plan: Plan, a: Plan, b: Plan) -> Bool {
  every id, road in plan.roads {
    a.roads.get(id) == b.roads.get(id) or any valley: Valley {
      valley.is_in(plan) and valley.has_road(road) and not valley.places.has(stand)
    }
  }
}

proof fn same_route_is_no_dearer(plan: Plan, a: Plan, b: Plan, in_a: Dispatch, in_b: Dispatch) {
  require is_cut_from(a, plan) and is_cut_from(b, plan) and differ_away_from(in_a.stand, plan, a, b)
  require in_a.stand == in_b.stand and in_a.harvest == in_b.harvest
  require in_a.is_best(a) and in_b.is_best(b)
  claim if in_a.haul is some(haul) { in_b.haul is some(other) and other.cost <= haul.cost }

  if in_a.haul is some(haul) {
    job = errand(haul.truck, in_a.harvest)
    prove every at, leg in haul.route { b.roads.get(leg.road) == a.roads[leg.road] } by {
      prove every valley: Valley {
        if valley.is_in(plan) and not valley.places.has(in_a.stand) {
          not valley.has_road(a.roads[leg.road])
        }
      } by {
        stays_out(a, valley, job, in_a.stand, haul.route, at)
      }
    }

    prove is_legal_route(b, job, in_a.stand, haul.route)
  }
}

proof fn costs_the_same(plan: Plan, a: Plan, b: Plan, in_a: Dispatch, in_b: Dispatch) {
  require is_cut_from(a, plan) and is_cut_from(b, plan) and differ_away_from(in_a.stand, plan, a, b)
  require in_a.stand == in_b.stand and in_a.harvest == in_b.harvest
  require in_a.is_best(a) and in_b.is_best(b)
  claim charge_today(in_a, plan) == charge_today(in_b, plan)

  same_route_is_no_dearer(plan, a, b, in_a, in_b)
  same_route_is_no_dearer(plan, b, a, in_b, in_a)
}

// These are the dispatches of `switched`, which is the plan with its switches set in some way.
pub spec fn are_best_for(switched: Plan, dispatches: [Dispatch], plan: Plan) -> Bool {
  switched.is_like(plan)
    and dispatches.map(one => one.stand) == plan.stands()
    and every one in dispatches {
      one.is_best(switched) and plan.places.get(one.stand)?.kind == :stand(one.harvest)
    }
}

// What a valley's stands and upgrades add to the plan's total.
pub spec fn subtotal(valley: Valley, switched: Plan, dispatches: [Dispatch], plan: Plan) -> Int {
  dispatches.sum(one => if valley.places.has(one.stand) { charge_today(one, plan) } else { 0 })
    + switched.roads.values()
      .sum(road => if valley.has_road(road) { plan.terms().worth_of_chosen(road) } else { 0 })
}

// What's left of the total without these valleys' subtotals.
spec fn remainder(found: [Valley], switched: Plan, dispatches: [Dispatch], plan: Plan) -> Int {
  dispatches.sum(one => if have_place(found, one.stand) { 0 } else { charge_today(one, plan) })
    + switched.roads.values()
      .sum(road => if have_road(found, road) { 0 } else { plan.terms().worth_of_chosen(road) })
}

spec fn have_place(found: [Valley], id: PlaceId) -> Bool {
  any valley in found { valley.places.has(id) }
}

pub spec fn have_road(found: [Valley], road: Road) -> Bool {
  any valley in found { valley.has_road(road) }
}

// A valley's subtotal can be worked out on its own part of the plan.
pub proof fn has_the_same_subtotal(
  valley: Valley,
  plan: Plan,
  part: Plan,
  a: Plan,
  b: Plan,
  in_a: [Dispatch],
  in_b: [Dispatch],
) {
  require valley.is_served_by(part, plan)
  require are_best_for(a, in_a, plan) and are_best_for(b, in_b, part)
  require every id, road in part.roads {
    a.roads.get(id) == b.roads.get(id) or valley.is_clear_of(road, plan)
  }

  claim subtotal(valley, a, in_a, plan) == subtotal(valley, b, in_b, plan)

  prove is_cut_from(a, plan) and is_cut_from(b, plan)
  prove every id, road in plan.roads {
    a.roads.get(id) == b.roads.get(id) or valley.is_clear_of(road, plan)
  }

  stands_cost_the_same(valley, plan, a, b, in_a, in_b)
  filter_same(plan.roads.keys(), id => part.roads.has(id), id => b.roads.has(id))
  roads_cost_the_same(valley, plan.terms(), a, b)
}

proof fn stands_cost_the_same(
  valley: Valley,
  plan: Plan,
  a: Plan,
  b: Plan,
  in_a: [Dispatch],
  in_b: [Dispatch],
) {
  require is_cut_from(a, plan) and is_cut_from(b, plan)
  require every id, road in plan.roads {
    a.roads.get(id) == b.roads.get(id) or valley.is_clear_of(road, plan)
  }

  require in_b.map(one => one.stand)
    == in_a.map(one => one.stand).filter(id => valley.places.has(id))
  require every one in in_a {
    one.is_best(a) and plan.places.get(one.stand)?.kind == :stand(one.harvest)
  }

  require every one in in_b {
    one.is_best(b) and plan.places.get(one.stand)?.kind == :stand(one.harvest)
  }

  claim in_a.sum(one => if valley.places.has(one.stand) { charge_today(one, plan) } else { 0 })
    == in_b.sum(one => if valley.places.has(one.stand) { charge_today(one, plan) } else { 0 })

  own = in_a.filter(one => valley.places.has(one.stand))
  filter_then_map(in_a, one => one.stand, id => valley.places.has(id))
  prove every i in 0..own.size {
    own[i].stand == in_b[i].stand and charge_today(own[i], plan) == charge_today(in_b[i], plan)
  } by {
    prove own[i].stand == in_b[i].stand and valley.places.has(own[i].stand)
    prove differ_away_from(own[i].stand, plan, a, b)
    costs_the_same(plan, a, b, own[i], in_b[i])
  }

  sums_agree(
    own,
    in_b,
    one => charge_today(one, plan),
    one => if valley.places.has(one.stand) { charge_today(one, plan) } else { 0 },
  )
}

proof fn roads_cost_the_same(valley: Valley, terms: Terms, a: Plan, b: Plan) {
  require b.roads.keys() == a.roads.keys().filter(id => b.roads.has(id))
  require every id, road in a.roads {
    if valley.has_road(road) { b.roads.get(id) == road }
  }

  require every id, road in b.roads {
    if valley.has_road(road) { a.roads.get(id) == road }
  }

  claim a.roads.values()
      .sum(road => if valley.has_road(road) { terms.worth_of_chosen(road) } else { 0 })
    == b.roads.values()
      .sum(road => if valley.has_road(road) { terms.worth_of_chosen(road) } else { 0 })

  prove a.roads.values()
      .sum(road => if valley.has_road(road) { terms.worth_of_chosen(road) } else { 0 })
    == a.roads.keys().sum(id => bill_in(valley, terms, a, id))
  prove b.roads.values()
      .sum(road => if valley.has_road(road) { terms.worth_of_chosen(road) } else { 0 })
    == b.roads.keys().sum(id => bill_in(valley, terms, b, id))

  sum_same(
    a.roads.keys(),
    id => bill_in(valley, terms, a, id),
    id => if b.roads.has(id) { bill_in(valley, terms, b, id) } else { 0 },
  )
}

spec fn bill_in(valley: Valley, terms: Terms, plan: Plan, id: RoadId) -> Int {
  if plan.roads.get(id) is some(road) and valley.has_road(road) {
    terms.worth_of_chosen(road)
  } else {
    0
  }
}

// The valleys' subtotals are separate parts of the total.
proof fn takes_off_a_subtotal(plan: Plan, found: [Valley], at: Size, a: Plan, in_a: [Dispatch]) {
  require are_separate(found, plan) and at < found.size and a.is_like(plan)
  claim remainder(found[..at], a, in_a, plan)
    == subtotal(found[at], a, in_a, plan) + remainder(found[..at + 1], a, in_a, plan)

  (before, valley, after) = (found[..at], found[at], found[..at + 1])
  prove every id: PlaceId {
    have_place(after, id) == (have_place(before, id) or valley.places.has(id))
      and not (have_place(before, id) and valley.places.has(id))
  }

  prove every _, road in a.roads {
    have_road(after, road) == (have_road(before, road) or valley.has_road(road))
      and not (have_road(before, road) and valley.has_road(road))
  }

  sums_add(
    a.roads.values(),
    road => if have_road(before, road) { 0 } else { plan.terms().worth_of_chosen(road) },
    road => if valley.has_road(road) { plan.terms().worth_of_chosen(road) } else { 0 },
    road => if have_road(after, road) { 0 } else { plan.terms().worth_of_chosen(road) },
  )
}

// The valleys' switches make no difference to what's left.
proof fn have_the_same_remainder(
  plan: Plan,
  found: [Valley],
  a: Plan,
  b: Plan,
  in_a: [Dispatch],
  in_b: [Dispatch],
) {
  require are_separate(found, plan) and are_best_for(a, in_a, plan) and are_best_for(b, in_b, plan)
  require every id, road in plan.roads {
    a.roads.get(id) == b.roads.get(id) or have_road(found, road)
  }

  claim remainder(found, a, in_a, plan) == remainder(found, b, in_b, plan)

  prove is_cut_from(a, plan) and is_cut_from(b, plan)
  prove every i in 0..in_a.size {
    in_a[i].stand == plan.stands()[i] and in_b[i].stand == plan.stands()[i]
  }

  prove every i in 0..in_a.size {
    if not have_place(found, in_a[i].stand) {
      charge_today(in_a[i], plan) == charge_today(in_b[i], plan)
    }
  } by {
    prove differ_away_from(in_a[i].stand, plan, a, b)
    costs_the_same(plan, a, b, in_a[i], in_b[i])
  }

  prove every i, id in plan.roads.keys() {
    a.roads.values()[i] == a.roads[id] and b.roads.values()[i] == b.roads[id]
  }

  sums_agree(
    in_a,
    in_b,
    one => if have_place(found, one.stand) { 0 } else { charge_today(one, plan) },
    one => if have_place(found, one.stand) { 0 } else { charge_today(one, plan) },
  )
  sums_agree(
    a.roads.values(),
    b.roads.values(),
    road => if have_road(found, road) { 0 } else { plan.terms().worth_of_chosen(road) },
    road => if have_road(found, road) { 0 } else { plan.terms().worth_of_chosen(road) },
  )
}

// So if no valley's subtotal is larger, the total isn't. This adds them back, from the last to
// `at`.
proof fn subtotals_add_up(
  plan: Plan,
  found: [Valley],
  at: Size,
  a: Plan,
  b: Plan,
  in_a: [Dispatch],
  in_b: [Dispatch],
) {
  require are_separate(found, plan) and a.is_like(plan) and b.is_like(plan) and at <= found.size
  require remainder(found, a, in_a, plan) == remainder(found, b, in_b, plan)
  require every valley in found {
    subtotal(valley, a, in_a, plan) <= subtotal(valley, b, in_b, plan)
  }

  claim remainder(found[..at], a, in_a, plan) <= remainder(found[..at], b, in_b, plan)
  decreases found.size - at

  // Each side gets this valley's subtotal back.
  if at < found.size {
    subtotals_add_up(plan, found, at + 1, a, b, in_a, in_b)
    takes_off_a_subtotal(plan, found, at, a, in_a)
    takes_off_a_subtotal(plan, found, at, b, in_b)
  }
}

pub proof fn is_no_dearer_in_all(plan: Plan, found: [Valley], a: Plan, b: Plan) {
  require are_separate(found, plan) and a.is_like(plan) and b.is_like(plan)
  require Outcome.of(a) returns _ and Outcome.of(b) returns _
  require every id, road in plan.roads {
    a.roads.get(id) == b.roads.get(id) or have_road(found, road)
  }

  require every valley in found {
    subtotal(valley, a, Outcome.of(a).dispatches, plan)
      <= subtotal(valley, b, Outcome.of(b).dispatches, plan)
  }

  claim total_of(a) <= total_of(b)

  (in_a, in_b) = (Outcome.of(a).dispatches, Outcome.of(b).dispatches)
  have_the_same_remainder(plan, found, a, b, in_a, in_b)
  subtotals_add_up(plan, found, 0, a, b, in_a, in_b)
  is_all_left(plan, found[..0], a)
  is_all_left(plan, found[..0], b)
}

proof fn is_all_left(plan: Plan, found: [Valley], a: Plan) {
  require found.is_empty() and a.is_like(plan) and Outcome.of(a) returns _
  claim total_of(a) == remainder(found, a, Outcome.of(a).dispatches, plan)

  adds_up_by_stand(a)
  sum_same(
    Outcome.of(a).dispatches,
    one => charge_today(one, a),
    one => if have_place(found, one.stand) { 0 } else { charge_today(one, plan) },
  )
  sum_same(
    a.roads.values(),
    road => a.terms().worth_of_chosen(road),
    road => if have_road(found, road) { 0 } else { plan.terms().worth_of_chosen(road) },
  )
}
