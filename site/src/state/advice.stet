// What the page has to say about the upgrades.
import ../rules/payback { Mix }
import ../rules/plan { Plan }
import ./document

pub live appraisals = payback.appraise_all(document.plan)

// The best mix doesn't depend on how the switches are set, so using one doesn't restart the search.
live unswitched = document.plan.with_only([])

// The latest answer, with the plan that it's for. It may name roads that a later plan hasn't got.
var answer: (Plan, Mix)? = none

// It's none until the search has caught up with the plan.
pub live best: Mix? = if @answer is some((searched, mix)) and searched == @unswitched {
  payback.advise(document.plan, @appraisals, mix)
} else {
  none
}

task search {
  restart on @unswitched

  plan = copy @unswitched
  var resumed = Clock.monotonic()
  mix = await payback.best_mix(plan, () => {
    if Clock.monotonic() - resumed < 25ms { return }
    await sleep(1ms)
    resumed = Clock.monotonic()
  })

  @answer = (plan, mix)
}
