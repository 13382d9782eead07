// How a stand's logs get to the mill, and which stands use a road or a place.
import ../rules/hauls { Dispatch, Haul }
import ../rules/obstacles
import ../rules/outcome { loss }
import ../rules/roading { Costing }
import ../rules/trucks { Truck }
import ../rules/units { Year }
import ../state/document
import ../state/viewing
import ../words { dollars, tenths }
import ./parts { CutIn, TruckPicture }

pub view HaulReport(dispatch: Dispatch) {
  live plan = document.plan
  live options = hauls.haul_by_each_truck(@plan, dispatch.stand, dispatch.harvest)
  live sent = @options.find_where(option => option is not none and option == dispatch.haul)
  live costing = roading.costing_of(@plan, document.costs, dispatch.stand)

  if dispatch.haul is none {
    <p class="alert danger">
      "No truck can get these logs to a mill, so {dollars(loss(dispatch, @plan.timber_value))} of timber is lost."
    </p>
  }
  if @costing is some(costing) {
    <StandCost costing={costing} year={dispatch.harvest.year}/>
  }
  <h3>
    "Each truck at its cheapest"
    if @plan.interest != 0 { ", as paid in year {dispatch.harvest.year}" }
  </h3>
  <ul class="options">
    for i, option in @options key i {
      <TruckOption
        truck={@plan.trucks[i]}
        option={option}
        dispatch={dispatch}
        is_sent={@sent == i}
      />
    }
  </ul>
  if dispatch.haul is some(haul) { <Route haul={haul} year={dispatch.harvest.year}/> }
}

view StandCost(costing: Costing, year: Year) {
  live plan = document.plan

  <h3>"What it costs, roads included"</h3>
  <ul class="costing">
    <li>
      <div>
        <b>"Cost a tonne"</b>
        <small>
          "Haul and roading" if @plan.interest != 0 { ", in the dollars of year {year}" }
        </small>
      </div>
      <b class="figure">{words.cents(costing.per_tonne)}</b>
    </li>
    <li>
      <div>
        <b>"Roading"</b>
        if @plan.interest != 0 {
          <small>"A value today, at {tenths(@plan.interest)}% interest"</small>
        }
        if costing.shares.is_empty() { <small>"It uses no upgrade"</small> }
      </div>
      <b class="figure">{dollars(costing.roading)}</b>
    </li>
    for share in costing.shares {
      upgrade = @plan.upgrade(share.id)
      whole = @plan.terms().cost_of(upgrade)
      <li class="share">
        <div>
          <button class="link" on.click={viewing.select(:road(share.id.road))}>
            {words.upgrade(upgrade.work, @plan.roads[share.id.road].name)}
          </button>
          if share.amount < whole { <small>"Its share of {dollars(whole)}, by tonnes"</small> }
        </div>
        <div class="figure">{dollars(share.amount)}</div>
      </li>
    }
  </ul>
}

view TruckOption(truck: Truck, option: Haul?, dispatch: Dispatch, is_sent: Bool) {
  errand = hauls.errand(truck, dispatch.harvest)

  <li class.sent={is_sent} class.barred={option is none}>
    <TruckPicture truck={truck}/>
    <div>
      <b>{truck.name}</b>
      <span class="muted">" {tenths(truck.loaded_weight())} t loaded"</span>
      if option is some(haul) {
        <small>"{words.loads(haul.loads)} · {tenths(haul.length(document.plan))} km"</small>
        for i, obstacle in obstacles.on_a_cheaper_way(document.plan, errand, dispatch.stand) key i {
          <small>{words.obstacle(obstacle)}</small>
        }
      } else {
        for i, obstacle in obstacles.in_the_way(document.plan, errand, dispatch.stand) key i {
          <small class="danger">{words.obstacle(obstacle)}</small>
        }
      }
    </div>
    if option is some(haul) {
      <div class="figure">
        {dollars(haul.cost)} if is_sent { <small>"Sent"</small> }
      </div>
    }
  </li>
}

view Route(haul: Haul, year: Year) {
  <h3>"Route to {document.plan.places[haul.mill()].name}"</h3>
  <ol class="route">
    for leg in haul.route key leg.road {
      road = document.plan.roads[leg.road]
      <li>
        <div>
          <button class="link" on.click={viewing.select(:road(leg.road))}>{road.name}</button>
          <small>{words.condition(road, year)}</small>
        </div>
        <div class="figure">"{tenths(road.length)} km"</div>
      </li>
    }
  </ol>
}

pub view HaulList(title: Str, dispatches: [Dispatch]) {
  <h3>"{title}: {words.loads(dispatches.sum(one => one.haul?.loads else 0))}"</h3>
  <ul class="hauls">
    for one in dispatches {
      haul = one.haul else continue
      <li>
        <TruckPicture truck={haul.truck}/>
        <div>
          <button class="link" on.click={viewing.select(:place(one.stand))}>
            {document.plan.places[one.stand].name}
          </button>
          <small>
            "{haul.truck.name} · {words.tonnes(one.harvest.tonnes)} · {one.harvest.season.name}"
            <CutIn year={one.harvest.year}/>
          </small>
        </div>
        <div class="figure">{words.loads(haul.loads)}</div>
      </li>
    }
  </ul>
}
