// The plan's cost, and the three figures that add up to it.
import ../rules/outcome { Outcome }
import ../state/document
import ../words { dollars }
import ./parts { ValuesToday }

pub view Totals() {
  live plan = document.plan
  live costs = document.costs
  live stranded = @costs.tonnes_stranded()
  live saving = Outcome.of(@plan.with_only([])).total() - @costs.total()

  <dl class="totals">
    <Figure title="Haul cost" amount={@costs.haul_cost}>
      "{words.loads(@costs.loads())} · {words.tonnes(@costs.tonnes_hauled())}"
    </Figure>
    <Figure title="Upgrades" amount={@costs.upgrade_cost}>
      "{@plan.switched_on().size} of {@plan.upgrade_ids().size} switched on"
    </Figure>
    <Figure title="Timber lost" amount={@costs.timber_lost}>
      if @stranded > 0 {
        <span class="danger">"{words.tonnes(@stranded)} has no route"</span>
      } else {
        "Nothing is stranded"
      }
    </Figure>
    <Figure title="Total" amount={@costs.total()} aria-live="polite" aria-atomic="true">
      if @saving > 0 {
        <span class="success">"Upgrades gain {dollars(@saving)}"</span>
      } else if @saving < 0 {
        <span class="danger">"Upgrades lose {dollars(-@saving)}"</span>
      } else if @plan.switched_on().is_empty() {
        "On today's roads"
      } else {
        "Upgrades break even"
      }
    </Figure>
  </dl>
  <div class="caption"><ValuesToday subject="These totals"/></div>
}

view Figure(title: Str, amount: Int, children: view(), ...div) {
  <div ...>
    <dt>{title}</dt>
    <dd class="amount">{dollars(amount)}</dd>
    <dd class="note">children()</dd>
  </div>
}
