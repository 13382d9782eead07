// Slow, plain ways to find what the search finds, for its tests to compare with. They share no code
// with it, so that one slip can't change both.
import ../plan { Plan, UpgradeId }

// The upgrades of every valley, found by trying every set of places. A valley has no mill, and its
// roads reach just one place outside it.
pub fn upgrades_by_valley(plan: Plan) -> List<List<UpgradeId>> {
  every_choice(plan.places.keys()).filter_map(part => {
    beyond = Set.of(part.flat_map(id => plan.neighbors(id)).filter(id => not part.has(id)))
    if beyond.size != 1 or part.any(id => plan.places[id].kind is :mill) { return none }
    plan.upgrade_ids()
      .filter(id => part.has(plan.roads[id.road].from) or part.has(plan.roads[id.road].to))
  })
}

pub fn every_choice<T: Copy>(items: [T]) -> List<List<T>> {
  var choices: List<List<T>> = [[]]
  for item in items { choices = choices + choices.map(choice => choice + [item]) }
  choices
}
