// The panel for a selected stand, junction or mill.
import ../rules/places { Harvest, Place }
import ../rules/roads { Season }
import ../rules/units { PlaceId }
import ../state/document
import ./entries { NameField, WholeField }
import ./haul_report { HaulList, HaulReport }
import ./parts { Heading }
import ./quantities

pub view PlacePanel(id: PlaceId, place: Place) {
  <Heading kind={place.kind.label()} name={place.name}/>
  <div class="fields">
    <NameField name={place.name} on.enter={document.change_place(id, it => it.name = value)}/>
    if place.kind is :stand(harvest) { <HarvestFields id={id} harvest={harvest}/> }
  </div>
  match place.kind {
    :stand(_) => if document.costs.dispatch_of(id) is some(one) { <HaulReport dispatch={one}/> }
    :junction => <HaulList
      title="Passing through"
      dispatches={document.costs.whose_haul(haul => haul.route.any(leg => leg.to == id))}
    />
    :mill => <HaulList
      title="Delivered here"
      dispatches={document.costs.whose_haul(haul => haul.mill() == id)}
    />
  }
}

view HarvestFields(id: PlaceId, harvest: Harvest) {
  fn change(make_change: fn(edit Harvest)) {
    document.change_place(id, place => if edit place.kind is :stand(it) { make_change(edit it) })
  }

  <WholeField
    label="Harvest"
    unit="t"
    takes={quantities.tonnage}
    amount={harvest.tonnes}
    on.enter={change(it => it.tonnes = value)}
  />
  <WholeField
    label="Harvest year"
    unit={quantities.year_range}
    takes={quantities.year}
    amount={harvest.year}
    on.enter={change(it => it.year = value)}
  />
  <label class="whole">
    "Cut in"
    <select value={harvest.season} on.change={change(it => it.season = value)}>
      for season in Season.all { <option value={season.name}>{season.label}</option> }
    </select>
  </label>
  <label class="whole">
    "Deliver to"
    <select
      value={harvest.mill.map(mill => Int(mill))}
      on.change={change(it => it.mill = value.map(number => PlaceId(number)))}
    >
      <option value="">"Whichever mill is cheapest to reach"</option>
      for mill, place in document.plan.places {
        if place.kind is :mill { <option value="{Int(mill)}">{place.name}</option> }
      }
    </select>
  </label>
}
