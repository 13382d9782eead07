// The panel for a selected road.
import icons { Icon }
import ../rules/plan { UpgradeId }
import ../rules/proposals
import ../rules/roads { Road, Surface, Upgrade }
import ../rules/units { RoadId }
import ../state/advice
import ../state/document { change_road }
import ../words
import ./entries { NameField, TenthsField, WholeField }
import ./haul_report { HaulList }
import ./parts { Heading, RemoveButton, ValuesToday }
import ./quantities
import ./upgrades { UpgradeRow }

pub view RoadPanel(id: RoadId, road: Road) {
  live places = document.plan.places

  <Heading kind="{@places[road.from].name} to {@places[road.to].name}" name={road.name}/>
  <RoadFields id={id} road={road}/>
  <h3>"Proposed upgrades"</h3>
  if not road.upgrades.is_empty() { <ValuesToday subject="Savings, costs and gains"/> }
  <ul class="quotes">
    for appraisal in advice.appraisals {
      if appraisal.id.road != id { continue }
      <UpgradeRow appraisal={appraisal}>
        <QuoteFields id={appraisal.id} upgrade={road.upgrades[appraisal.id.position]}/>
      </UpgradeRow>
    }
  </ul>
  <div class="offers">
    for offer in proposals.open_to(road, document.plan.trucks) key words.work(offer.work) {
      <button class="small" on.click={change_road(id, it => it.upgrades.push(offer))}>
        <Icon name={icons.plus}/>
        if offer.work is :build { "Not built yet" } else { {words.work(offer.work)} }
      </button>
    }
  </div>
  <p class="footnote">
    "A new proposal starts with a rough price. Put your own quote in its place."
  </p>
  <HaulList title="Traffic" dispatches={document.costs.whose_haul(haul => haul.uses(id))}/>
}

view RoadFields(id: RoadId, road: Road) {
  <div class="fields">
    <NameField name={road.name} on.enter={change_road(id, it => it.name = value)}/>
    <TenthsField
      label="Length"
      unit="km"
      takes={quantities.length}
      amount={road.length}
      on.enter={change_road(id, it => it.length = value)}
    />
    <label>
      "Surface"
      <select value={road.surface} on.change={change_road(id, it => it.surface = value)}>
        for surface in Surface.all { <option value={surface.name}>{surface.label}</option> }
      </select>
    </label>
    <label class="has-bridge">
      <input
        type="checkbox"
        checked={road.bridge is not none}
        on.change={change_road(id, it => if checked { it.bridge = 30 } else { it.remove_bridge() })}
      />
      "Crosses a bridge"
    </label>
    if road.bridge is some(limit) {
      <TenthsField
        label="Bridge limit"
        unit="t"
        takes={quantities.weight}
        amount={limit}
        on.enter={change_road(id, it => it.bridge = value)}
      />
    }
  </div>
}

view QuoteFields(id: UpgradeId, upgrade: Upgrade) {
  fn withdraw() {
    change_road(id.road, it => _ = it.upgrades.remove(id.position))
  }

  <div class="quote">
    <WholeField
      label="Price"
      unit="$"
      takes={quantities.price}
      amount={upgrade.price}
      on.enter={document.change(it => it.upgrade(id).price = value)}
    />
    <WholeField
      label="Upkeep"
      unit="$ a year"
      takes={quantities.price}
      amount={upgrade.upkeep}
      on.enter={document.change(it => it.upgrade(id).upkeep = value)}
    />
    <WholeField
      label="Ready in year"
      unit={quantities.year_range}
      takes={quantities.year}
      amount={upgrade.year}
      on.enter={document.change(it => it.upgrade(id).year = value)}
    />
    if upgrade.work is :strengthen(limit) {
      <TenthsField
        label="New limit"
        unit="t"
        takes={quantities.weight}
        amount={limit}
        on.enter={document.change(it => it.upgrade(id).work = :strengthen(value))}
      />
    }
    if upgrade.work is :build {
      <button on.click={withdraw()}>"It's already built"</button>
    } else {
      <RemoveButton label="Withdraw: {words.work(upgrade.work)}" on.remove={withdraw()}/>
    }
  </div>
}
