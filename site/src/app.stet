// A planner that routes each harvest by truck, and shows which road upgrades pay for themselves.
import icons { Icon }
import ./map/map { MapFrame }
import ./panels/totals { Totals }

view Page() {
  <div class="app">
    <header class="dark">
      <h1><Icon name={icons.tree_pine}/>"Timber Haul Road Planner"</h1>
    </header>
    <main>
      <div class="board">
        <Totals/>
        <MapFrame/>
      </div>
    </main>
  </div>
}
