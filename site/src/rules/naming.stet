// The proof that no total depends on a name, or on where a place is drawn.
import ./hauls { Dispatch, errand }
import ./lemmas { sums_agree }
import ./outcome { Outcome, adds_up_by_stand, charge_today, total_of }
import ./plan { Plan, UpgradeId }
import ./routes { is_legal_leg, is_legal_route }

// Whatever a truck of one plan can do, the other plan's truck in that position can do too.
proof fn twin_is_no_dearer(a: Plan, b: Plan, in_a: Dispatch, in_b: Dispatch) {
  require a.has_the_figures_of(b) and in_a.is_best(a) and in_b.is_best(b)
  require in_a.stand == in_b.stand and in_a.harvest == in_b.harvest
  claim if in_a.haul is some(haul) { in_b.haul is some(other) and other.cost <= haul.cost }

  if in_a.haul is some(haul) and a.trucks.find(haul.truck) is some(position) {
    twin = b.trucks[position]
    prove twin.loads_for(in_a.harvest.tonnes) == haul.loads
    prove every leg in haul.route { is_legal_leg(b, errand(twin, in_a.harvest), leg) }
    prove is_legal_route(b, errand(twin, in_a.harvest), in_a.stand, haul.route)
  }
}

pub proof fn have_the_same_total(a: Plan, b: Plan) {
  require a.has_the_figures_of(b) and Outcome.of(a) returns _ and Outcome.of(b) returns _
  claim total_of(a) == total_of(b)

  (in_a, in_b) = (Outcome.of(a).dispatches, Outcome.of(b).dispatches)
  prove b.has_the_figures_of(a)
  filter_same(
    a.places.keys(),
    id => a.places[id].kind is :stand(_),
    id => b.places[id].kind is :stand(_),
  )
  prove a.stands() == b.stands()
  prove a.terms() == b.terms()
  prove every i in 0..in_a.size {
    in_a[i].stand == a.stands()[i] and in_b[i].stand == a.stands()[i]
  }

  prove every i in 0..in_a.size { charge_today(in_a[i], a) == charge_today(in_b[i], b) } by {
    twin_is_no_dearer(a, b, in_a[i], in_b[i])
    twin_is_no_dearer(b, a, in_b[i], in_a[i])
  }

  prove every i, id in a.roads.keys() {
    a.roads.values()[i] == a.roads[id] and b.roads.values()[i] == b.roads[id]
  }

  sums_agree(in_a, in_b, one => charge_today(one, a), one => charge_today(one, b))
  sums_agree(
    a.roads.values(),
    b.roads.values(),
    road => a.terms().worth_of_chosen(road),
    road => b.terms().worth_of_chosen(road),
  )
  adds_up_by_stand(a)
  adds_up_by_stand(b)
}

// Two plans that have the same figures still do when they're given the same switches.
pub proof fn switch_alike(plan: Plan, twin: Plan, a: Plan, b: Plan) {
  require twin.has_the_figures_of(plan) and a.is_like(plan) and b.is_like(twin)
  require every id: UpgradeId { a.is_on(id) == b.is_on(id) }
  claim a.has_the_figures_of(b)

  prove every id, road in a.roads { road.upgrades == b.roads[id].upgrades } by {
    prove every position, upgrade in road.upgrades {
      upgrade == b.roads[id].upgrades[position]
    } by {
      prove a.is_on(UpgradeId { road: id, position }) == b.is_on(UpgradeId { road: id, position })
    }
  }
}
