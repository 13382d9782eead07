// The proof that one valley's switches make no difference to what another's are worth.
import ./hauls { Dispatch, errand }
import ./outcome { Outcome, charge_today }
import ./paths { Leg, has_no_loop }
import ./plan { Plan, UpgradeId, switches_settle_a_road }
import ./routes { Errand, is_legal_route }
import ./units { PlaceId }
import ./valleys { Valley, are_separate }

// A truck that drove into a valley could only leave it by coming back to the mouth.
proof fn is_trapped(
  plan: Plan,
  valley: Valley,
  job: Errand,
  start: PlaceId,
  route: [Leg],
  entry: Int,
  at: Int,
) {
  require valley.is_in(plan) and is_legal_route(plan, job, start, route) and has_no_loop(route)
  require 0 <= entry <= at < route.size
  require not valley.places.has(route[entry].from) and valley.places.has(route[entry].to)
  claim valley.places.has(route[at].to)

  prove route[entry].from == valley.mouth

  if at > entry { is_trapped(plan, valley, job, start, route, entry, at - 1) }
}

// So a route that starts outside a valley uses none of its roads.
proof fn stays_out(
  plan: Plan,
  valley: Valley,
  job: Errand,
  start: PlaceId,
  route: [Leg],
  at: Size,
) {
  require valley.is_in(plan) and is_legal_route(plan, job, start, route) and has_no_loop(route)
  require not valley.places.has(start) and at < route.size
  claim not valley.places.has(route[at].from) and not valley.places.has(route[at].to)

  if at > 0 { stays_out(plan, valley, job, start, route, at - 1) }
  if valley.places.has(route[at].to) {
    is_trapped(plan, valley, job, start, route, at, route.size - 1)
  }
}

// The plans differ only in valleys that this stand isn't in.
spec fn are_the_same_for(stand: PlaceId, a: Plan, b: Plan, found: [Valley]) -> Bool {
  identical(a.places, b.places) and a.trucks == b.trucks and every id, road in a.roads {
    b.roads.get(id) == road or any valley in found {
      valley.is_in(a) and valley.has_road(road) and not valley.places.has(stand)
    }
  }
}

proof fn is_no_dearer(a: Plan, b: Plan, found: [Valley], in_a: Dispatch, in_b: Dispatch) {
  require are_the_same_for(in_a.stand, a, b, found)
  require in_a.stand == in_b.stand and in_a.harvest == in_b.harvest
  require in_a.is_best(a) and in_b.is_best(b)
  claim if in_a.haul is some(haul) { in_b.haul is some(other) and other.cost <= haul.cost }

  if in_a.haul is some(haul) {
    job = errand(haul.truck, in_a.harvest)
    prove every at, leg in haul.route { b.roads.get(leg.road) == a.roads[leg.road] } by {
      prove every valley in found {
        if valley.is_in(a) and not valley.places.has(in_a.stand) {
          not valley.has_road(a.roads[leg.road])
        }
      } by {
        stays_out(a, valley, job, in_a.stand, haul.route, at)
      }
    }

    prove is_legal_route(b, job, in_a.stand, haul.route)
  }
}

// These are the dispatches of `switched`, which is the plan with its switches set in some way.
spec fn are_best_for(switched: Plan, dispatches: [Dispatch], plan: Plan) -> Bool {
  switched.is_like(plan)
    and dispatches.map(one => one.stand) == plan.stands()
    and every one in dispatches {
      one.is_best(switched) and plan.places.get(one.stand)?.kind == :stand(one.harvest)
    }
}

spec fn differ_away_from(stand: PlaceId, plan: Plan, found: [Valley], a: Plan, b: Plan) -> Bool {
  opaque
  every id, road in plan.roads {
    a.roads.get(id) == b.roads.get(id)
      or any valley in found { valley.has_road(road) and not valley.places.has(stand) }
  }
}

proof fn costs_the_same(
  plan: Plan,
  found: [Valley],
  a: Plan,
  b: Plan,
  in_a: [Dispatch],
  in_b: [Dispatch],
  i: Size,
) {
  require are_separate(found, plan) and are_best_for(a, in_a, plan) and are_best_for(b, in_b, plan)
  require i < plan.stands().size
  require differ_away_from(plan.stands()[i], plan, found, a, b)
  claim charge_today(in_a[i], plan) == charge_today(in_b[i], plan)

  prove in_a[i].stand == plan.stands()[i] and in_b[i].stand == plan.stands()[i]
  prove every valley in found { valley.is_in(a) }
  prove every valley in found { valley.is_in(b) }

  is_no_dearer(a, b, found, in_a[i], in_b[i])
  is_no_dearer(b, a, found, in_b[i], in_a[i])
}

proof fn sums_balance<T: Exact>(a: [T], b: [T], c: [T], d: [T], f: fn(T) -> Int) {
  require a.size == b.size and a.size == c.size and a.size == d.size
  require every i in 0..a.size { f(a[i]) + f(b[i]) == f(c[i]) + f(d[i]) }
  claim a.sum(f) + b.sum(f) == c.sum(f) + d.sum(f)

  if a.size > 0 { sums_balance(a[1..], b[1..], c[1..], d[1..], f) }
}

proof fn prices_balance(a: Plan, b: Plan, c: Plan, d: Plan) {
  require a.terms() == b.terms() and a.terms() == c.terms() and a.terms() == d.terms()
  require a.roads.keys() == b.roads.keys()
    and a.roads.keys() == c.roads.keys()
    and a.roads.keys() == d.roads.keys()
  require every id, road in a.roads {
    (c.roads[id] == road and d.roads[id] == b.roads[id])
      or (d.roads[id] == road and c.roads[id] == b.roads[id])
  }

  claim a.cost_of_chosen() + b.cost_of_chosen() == c.cost_of_chosen() + d.cost_of_chosen()

  prove every i, id in a.roads.keys() {
    a.roads.values()[i] == a.roads[id]
      and b.roads.values()[i] == b.roads[id]
      and c.roads.values()[i] == c.roads[id]
      and d.roads.values()[i] == d.roads[id]
  }

  sums_balance(
    a.roads.values(),
    b.roads.values(),
    c.roads.values(),
    d.roads.values(),
    road => a.terms().worth_of_chosen(road),
  )
}

// `a` and `b` differ only in valleys, and `c` is `a` with one valley switched as it is in `b`.
pub spec fn is_graft(
  plan: Plan,
  found: [Valley],
  traded: Valley,
  a: Plan,
  b: Plan,
  c: Plan,
) -> Bool {
  every id, road in plan.roads {
    c.roads.get(id) == (if traded.has_road(road) { b.roads.get(id) } else { a.roads.get(id) })
      and (a.roads.get(id) == b.roads.get(id) or any valley in found { valley.has_road(road) })
  }
}

// That can be told from the switches alone.
pub proof fn grafts(plan: Plan, found: [Valley], traded: Valley, a: Plan, b: Plan, c: Plan) {
  require a.is_like(plan) and b.is_like(plan) and c.is_like(plan)
  require every id: UpgradeId {
    if plan.proposes(id) {
      road = plan.roads[id.road]
      c.is_on(id) == (if traded.has_road(road) { b.is_on(id) } else { a.is_on(id) })
        and (a.is_on(id) == b.is_on(id) or any valley in found { valley.has_road(road) })
    }
  }

  claim is_graft(plan, found, traded, a, b, c)

  prove every id, road in plan.roads {
    c.roads.get(id) == (if traded.has_road(road) { b.roads.get(id) } else { a.roads.get(id) })
  } by {
    if traded.has_road(road) {
      switches_settle_a_road(plan, c, b, id)
    } else {
      switches_settle_a_road(plan, c, a, id)
    }
  }

  prove every id, road in plan.roads {
    if every valley in found { not valley.has_road(road) } { a.roads.get(id) == b.roads.get(id) }
  } by {
    switches_settle_a_road(plan, a, b, id)
  }
}

// To a stand in the traded valley, `c` is as good as `b`. To any other, it's as good as `a`.
proof fn takes_a_side(
  stand: PlaceId,
  plan: Plan,
  found: [Valley],
  at: Size,
  a: Plan,
  b: Plan,
  c: Plan,
) {
  require are_separate(found, plan)
    and at < found.size
    and is_graft(plan, found, found[at], a, b, c)
  claim if found[at].places.has(stand) {
    differ_away_from(stand, plan, found, c, b)
  } else {
    differ_away_from(stand, plan, found, c, a)
  }
}

// What one gains by the trade, the other loses.
pub proof fn trade_balances(
  plan: Plan,
  found: [Valley],
  at: Size,
  a: Plan,
  b: Plan,
  c: Plan,
  d: Plan,
) {
  require are_separate(found, plan) and at < found.size
  require a.is_like(plan) and b.is_like(plan) and c.is_like(plan) and d.is_like(plan)
  require is_graft(plan, found, found[at], a, b, c) and is_graft(plan, found, found[at], b, a, d)
  require Outcome.of(a) returns _
    and Outcome.of(b) returns _
    and Outcome.of(c) returns _
    and Outcome.of(d) returns _
  claim total_of(a) + total_of(b) == total_of(c) + total_of(d)

  (in_a, in_b) = (Outcome.of(a).dispatches, Outcome.of(b).dispatches)
  (in_c, in_d) = (Outcome.of(c).dispatches, Outcome.of(d).dispatches)
  prove are_best_for(a, in_a, plan) and are_best_for(b, in_b, plan)
  prove are_best_for(c, in_c, plan) and are_best_for(d, in_d, plan)
  prove every i in 0..plan.stands().size {
    charge_today(in_a[i], plan) + charge_today(in_b[i], plan)
      == charge_today(in_c[i], plan) + charge_today(in_d[i], plan)
  } by {
    takes_a_side(plan.stands()[i], plan, found, at, a, b, c)
    takes_a_side(plan.stands()[i], plan, found, at, b, a, d)
    if found[at].places.has(plan.stands()[i]) {
      costs_the_same(plan, found, c, b, in_c, in_b, i)
      costs_the_same(plan, found, d, a, in_d, in_a, i)
    } else {
      costs_the_same(plan, found, c, a, in_c, in_a, i)
      costs_the_same(plan, found, d, b, in_d, in_b, i)
    }
  }

  sums_balance(in_a, in_b, in_c, in_d, one => charge_today(one, plan))
  prices_balance(a, b, c, d)
  adds_up_by_stand(a)
  adds_up_by_stand(b)
  adds_up_by_stand(c)
  adds_up_by_stand(d)
}

pub spec fn total_of(plan: Plan) -> Int {
  costs = Outcome.of(plan)
  costs.haul_cost + costs.timber_lost + costs.upgrade_cost
}

proof fn adds_up_by_stand(plan: Plan) {
  require Outcome.of(plan) returns _
  claim total_of(plan)
    == Outcome.of(plan).dispatches.sum(one => charge_today(one, plan)) + plan.cost_of_chosen()
}
