// What the page has to say about the upgrades.
import ../rules/payback
import ../rules/plan { Plan }
import ../rules/search/mixes { Mix }
import ../rules/search/search
import ./document

pub live appraisals = payback.appraise_all(document.plan)

// The best mix doesn't depend on the switches, the names or where the places are drawn, so changing
// those doesn't restart the search.
live unswitched = document.plan.bare().with_only([])

// The latest answer, with the plan that it's for. It may name roads that a later plan hasn't got.
var answer: (Plan, Mix)? = none

pub live is_exact = search.is_exact(@unswitched)

live found: Mix? = if @answer is some((plan, mix)) and plan == @unswitched { mix } else { none }

// The planner's own switches may lead to a better mix, and then the search goes on from that.
live known = @found.map(mix => search.best_known(document.plan, @appraisals, mix))

// It's none until the search has caught up with the plan.
pub live best: Mix? = if @known == @found { @found } else { none }

// The best mix, if it would cut the total.
pub live offer: Mix? = if @best is some(mix) and mix.total < document.costs.total() {
  mix
} else {
  none
}

const shortest_turn = 25ms
const longest_turn = 200ms

// When the search last resumed, and how long it may run before the page has its turn.
var resumed = Clock.monotonic()
var turn = shortest_turn

task search {
  run while @best is none
  restart on @unswitched, @known

  plan = copy @unswitched
  mix = match copy @known {
    none => await search.best_mix(plan, () => await pause())
    some(start) => await search.refine(plan, start, () => await pause())
  }

  @answer = (plan, mix)
}

// A large map is slow to draw, and would leave the search little time if its turns didn't grow too.
fn pause() {
  paused = Clock.monotonic()
  if paused - @resumed < @turn { return }
  await sleep(1ms)
  @resumed = Clock.monotonic()
  @turn = max(shortest_turn, min((@resumed - paused) * 3, longest_turn))
}
