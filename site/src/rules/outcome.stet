// What a plan costs, and how many loads it puts on each road. Money here is in whole dollars.
import ./hauls { Dispatch, Haul }
import ./money { Terms, today, value_today }
import ./plan { Plan }
import ./roads { Road, Season, price_of_all }
import ./units { PlaceId, Rate, RoadId, Year }

// The three sums are values today. The costs in `dispatches` are as paid.
pub type Outcome {
  pub readonly dispatches: List<Dispatch>,
  pub readonly haul_cost: Int,
  pub readonly timber_lost: Int,
  pub readonly upgrade_cost: Int,
}
  claim every one in @dispatches { one.repeats_no_road() and (one.haul?.loads else 0) >= 0 }

pub fn Outcome.of(plan: Plan) -> Outcome {
  claim hauls.has_each_stand_once(plan, result.dispatches)
  claim result.dispatches.map(one => one.stand) == plan.stands()
  claim every one in result.dispatches { one.is_best(plan) }
  claim every one in result.dispatches { one.is_harmless(plan) and one.is_delivered(plan) }
  claim result.haul_cost == result.dispatches.sum(one => haul_today(one, plan))
  claim result.timber_lost == result.dispatches.sum(one => loss_today(one, plan))

  // Each upgrade that's on is charged once, whichever stands use it.
  claim result.upgrade_cost == plan.cost_of_chosen()

  // However many stands share them, the upgrades never cost more than all their quotes.
  claim 0 <= result.upgrade_cost <= plan.roads.values().sum(price_of_all)

  // The total has each stand's haul or loss, each chosen upgrade's cost, and nothing else.
  claim if result.total() returns total {
    total == result.dispatches.sum(one => charge_today(one, plan)) + plan.cost_of_chosen()
  }

  dispatches = hauls.dispatch_all(plan)
  terms = plan.terms()
  haul_cost =
    dispatches.sum(one => value_today(one.haul?.cost else 0, terms.rate, one.harvest.year))
  timber_lost =
    dispatches.sum(one => value_today(loss(one, plan.timber_value), terms.rate, one.harvest.year))
  upgrade_cost = plan.roads.values().sum(road => bill(road, terms))
  proof charges_add_up(dispatches, plan)
  Outcome { dispatches, haul_cost, timber_lost, upgrade_cost }
}

// A stand is either hauled or lost, so nothing is charged twice.
proof fn charges_add_up(dispatches: [Dispatch], plan: Plan) {
  claim dispatches.sum(one => charge_today(one, plan))
    == dispatches.sum(one => haul_today(one, plan)) + dispatches.sum(one => loss_today(one, plan))

  if dispatches.size > 0 { charges_add_up(dispatches[1..], plan) }
}

pub spec fn total_of(plan: Plan) -> Int {
  costs = Outcome.of(plan)
  costs.haul_cost + costs.timber_lost + costs.upgrade_cost
}

pub proof fn adds_up_by_stand(plan: Plan) {
  require Outcome.of(plan) returns _
  claim total_of(plan)
    == Outcome.of(plan).dispatches.sum(one => charge_today(one, plan)) + plan.cost_of_chosen()
}

// With no interest, the hauls and the losses count just as they're paid.
pub proof fn no_interest_changes_nothing(plan: Plan, one: Dispatch) {
  require plan.interest == 0 and (one.haul?.cost else 0) >= 0
  claim haul_today(one, plan) == (one.haul?.cost else 0)
  claim loss_today(one, plan) == loss(one, plan.timber_value)
}

pub spec fn haul_today(one: Dispatch, plan: Plan) -> Int {
  today(one.haul?.cost else 0, plan.interest, one.harvest.year)
}

pub spec fn loss_today(one: Dispatch, plan: Plan) -> Int {
  today(loss(one, plan.timber_value), plan.interest, one.harvest.year)
}

pub spec fn charge_today(one: Dispatch, plan: Plan) -> Int {
  if one.haul is none { loss_today(one, plan) } else { haul_today(one, plan) }
}

pub spec fn Outcome.charged_in(self, year: Int, plan: Plan) -> Int {
  @dispatches.sum(one => if one.harvest.year == year { charge_today(one, plan) } else { 0 })
}

// One year's hauls and losses, as a value today.
pub fn Outcome.stands_value_in(self, year: Year, plan: Plan) -> Int {
  claim result == @charged_in(year, plan)

  @dispatches.sum(one => if one.harvest.year == year { stand_value(one, plan) } else { 0 })
}

// These stands' hauls and losses, as a value today.
pub fn stands_value(dispatches: [Dispatch], plan: Plan) -> Int {
  claim result == dispatches.sum(one => charge_today(one, plan))

  var total = 0
  for one in dispatches { total += stand_value(one, plan) }
  total
}

fn stand_value(one: Dispatch, plan: Plan) -> Int {
  claim result == charge_today(one, plan)

  value_today(one.haul?.cost else loss(one, plan.timber_value), plan.interest, one.harvest.year)
}

pub fn bill(road: Road, terms: Terms) -> Int {
  claim result == terms.worth_of_chosen(road)
  claim 0 <= result <= price_of_all(road)

  var total = 0
  for upgrade in road.upgrades {
    if upgrade.is_on { total += terms.cost_of(upgrade) }
  }

  total
}

// Timber that can't be moved counts as lost. Otherwise the cheapest plan would be one with no
// roads.
pub fn loss(one: Dispatch, timber_value: Rate) -> Int {
  // A stranded stand loses all that it's worth, to the nearest dollar, and no other loses anything.
  spec cents = one.harvest.tonnes * timber_value.units
  claim if one.haul is none { -50 < result * 100 - cents <= 50 } else { result == 0 }

  if one.haul is none { (one.harvest.tonnes * timber_value.units + 50) / 100 } else { 0 }
}

pub fn Outcome.total(self) -> Int { @haul_cost + @timber_lost + @upgrade_cost }

pub fn Outcome.dispatch_of(self, stand: PlaceId) -> Dispatch? {
  claim if result is some(one) { one.stand == stand and @dispatches.has(one) }
  claim (result is none) == every one in @dispatches { one.stand != stand }

  @dispatches.first_where(one => one.stand == stand)
}

pub fn Outcome.whose_haul(self, matches: fn(Haul) -> Bool) -> List<Dispatch> {
  @dispatches.filter(one => one.haul is some(haul) and matches(haul))
}

pub fn Outcome.loads(self) -> Int {
  claim result == @dispatches.sum(one => if one.haul is some(haul) { haul.loads } else { 0 })

  @dispatches.sum(one => one.haul?.loads else 0)
}

pub fn Outcome.tonnes_hauled(self) -> Int {
  claim result == @dispatches.filter(one => one.haul is not none).sum(one => one.harvest.tonnes)

  @dispatches.sum(one => if one.haul is none { 0 } else { one.harvest.tonnes })
}

pub fn Outcome.tonnes_stranded(self) -> Int {
  claim result == @dispatches.filter(one => one.haul is none).sum(one => one.harvest.tonnes)

  @dispatches.sum(one => if one.haul is none { one.harvest.tonnes } else { 0 })
}

// What someone would count who stood by this road for a season, and noted each loaded truck.
// With no year, they come back every year.
pub spec fn Outcome.tally(self, road: RoadId, season: Season, year: Year?) -> Int {
  @dispatches.sum(
    one => if one.haul is some(haul)
        and one.harvest.season == season
        and (year else one.harvest.year) == one.harvest.year {
      haul.loads * haul.crossings(road)
    } else {
      0
    }
  )
}

// The loaded trips over a road, in one season or both, and in one year or all of them.
pub fn Outcome.loads_on(self, road: RoadId, season: Season? = none, year: Year? = none) -> Int {
  claim if season is some(only) { result == @tally(road, only, year) }
  claim if season is none {
    result == @tally(road, :dry, year) + @tally(road, :rains, year)
  }

  // No road is credited with more loads than leave the forest.
  claim 0 <= result <= @dispatches.sum(one => one.haul?.loads else 0)

  @dispatches.sum(one => {
    haul = one.haul else return 0
    if one.harvest.is_in(season, year) and haul.uses(road) { haul.loads } else { 0 }
  })
}
