// The result in three tables. Those of the stands and the roads can be sorted.
import extra/data_table { column }
import ../rules/report
import ../rules/units { PlaceId, RoadId }
import ../rules/years
import ../state/document
import ../state/viewing
import ../words { dollars, tenths }
import ./entries { TenthsField }
import ./parts { CutIn }
import ./quantities

pub view StandTable() {
  live columns = [
    column("name", "Stand"),
    column("truck", "Truck", width: 62),
    column("loads", "Loads", width: 60),
    column("cost", "Cost", width: 80),
    column("per_tonne", "Cost a tonne", width: 72),
  ]
  live rows = report.stand_rows(document.plan, document.costs)
  live table = data_table.table(@rows, row => "{row.id}", @columns, is_paged: false)

  <data_table.Table
    table={@table}
    label="Haul for each stand"
    empty="There are no stands on the map yet."
    cards={false}
    class="results stands"
  >
    view cell(row, field) {
      match field {
        "name" => {
          <button class="link" on.click={viewing.select(:place(PlaceId(row.id)))}>
            {row.name}
          </button>
          <small>"{words.tonnes(row.tonnes)} · {row.season}" <CutIn year={row.year}/></small>
        }
        "truck" => if row.truck is some(truck) and row.distance is some(distance) {
          <span class="name">{truck}</span>
          <small>"{tenths(distance)} km"</small>
        } else {
          <b class="danger">"No route"</b>
        }
        "loads" => "{row.loads.with_commas()}"
        "cost" => if row.cost is some(cost) { "{dollars(cost)}" } else { "–" }
        else => if row.per_tonne is some(cost) { "{words.cents(cost)}" } else { "–" }
      }
    }
  </data_table.Table>
  <p class="footnote">
    "Each stand gets the truck and route that cost least. Its loads are rounded up."
    " Its cost is for the haul, and its cost a tonne adds its share of the upgrades that it uses."
    if document.plan.interest != 0 { " Both are in the dollars of its year." }
  </p>
}

pub view RoadTable() {
  live columns = [
    column("name", "Road"),
    column("dry", "Dry", width: 62),
    column("rains", "Rains", width: 72),
    column("loads", "Loads", width: 76),
  ]
  live rows = report.road_rows(document.plan, document.costs)
  live table =
    data_table.table(@rows, row => "{row.id}", @columns, default_sort: "-loads", is_paged: false)

  <data_table.Table
    table={@table}
    label="Loads on each road"
    empty="There are no roads on the map yet."
    cards={false}
    class="results"
  >
    view cell(row, field) {
      match field {
        "name" => {
          <button class="link" on.click={viewing.select(:road(RoadId(row.id)))}>{row.name}</button>
          <small>
            {row.surface} if row.bridge is some(limit) { " · {tenths(limit)} t bridge" }
          </small>
        }
        "dry" => "{row.dry.with_commas()}"
        "rains" => "{row.rains.with_commas()}"
        else => <b>{row.loads.with_commas()}</b>
      }
    }
  </data_table.Table>
  <p class="footnote">
    "These are loaded trips. Each truck comes back empty by the same roads."
    if document.is_dated {
      " They cover all years, and each road is as it will be when finished."
    }
  </p>
}

// Eight figures wouldn't fit across a phone, so each cell has two or three.
pub view YearTable() {
  live columns = [
    column("year", "Year", sortable: false, width: 84),
    column("haul", "As paid", sortable: false),
    column("value_today", "Value today", sortable: false, width: 100),
  ]
  live rows = years.year_rows(document.plan, document.costs)
  live table = data_table.table(@rows, row => "{row.year}", @columns, is_paged: false)

  <div class="fields rate">
    <TenthsField
      label="Interest rate"
      unit="% a year"
      takes={quantities.interest}
      amount={document.plan.interest}
      on.enter={document.change(it => it.interest = value)}
    />
    <p>"Total today " <b>{dollars(@rows.sum(row => row.value_today))}</b></p>
  </div>
  <data_table.Table
    table={@table}
    label="Costs in each year"
    empty="Nothing is cut or paid for yet."
    cards={false}
    class="results years"
  >
    view cell(row, field) {
      match field {
        "year" => {
          <b>"Year {row.year}"</b>
          <small>{words.tonnes(row.tonnes)}</small>
          <small>{words.loads(row.loads)}</small>
        }
        "haul" => {
          <Payment title="Haul" amount={row.haul}/>
          <Payment title="Upgrades" amount={row.upgrades}/>
          <Payment title="Timber lost" amount={row.timber_lost}/>
        }
        else => {
          <b>{dollars(row.value_today)}</b>
          <small>"Factor {row.factor}"</small>
        }
      }
    }
  </data_table.Table>
  <p class="footnote">
    "The tonnes are those hauled. Each payment is multiplied by its year's factor, and rounded to a dollar."
  </p>
}

view Payment(title: Str, amount: Int) {
  <small class="payment" class.paid={amount > 0}>"{title} " <span>{dollars(amount)}</span></small>
}
