// The trucks to choose from, and the value of timber that none of them can reach.
import icons { Icon }
import ../rules/trucks { Truck }
import ../state/document
import ../words
import ./entries { CentsField, NameField, TenthsField }
import ./parts { RemoveButton, TruckPicture }
import ./quantities

pub view Fleet() {
  live plan = document.plan

  for i, truck in @plan.trucks key i { <TruckCard position={i} truck={truck}/> }
  <p class="footnote">
    "Trucks are weighed full. To load one lighter for a bridge, copy it and lower its payload."
  </p>
  <div class="fields value">
    <CentsField
      label="Timber is worth"
      unit="$/t"
      takes={quantities.rate}
      amount={@plan.timber_value}
      on.enter={document.change(it => it.timber_value = value)}
    />
  </div>
  <p class="footnote">
    "A stand with no route counts as lost at this price. That's how a road to it can pay for itself."
  </p>
}

view TruckCard(position: Size, truck: Truck) {
  <details name="trucks">
    <summary>
      <TruckPicture truck={truck}/>
      <span>
        <b>{truck.name}</b>
        <small>
          "Carries {words.tenths(truck.payload)} t · {words.tenths(truck.loaded_weight())} t on a bridge"
        </small>
      </span>
    </summary>
    <TruckFields position={position} truck={truck}/>
    <footer>
      <small>"Rates are for each kilometer, loaded or empty."</small>
      <button
        class="ghost small"
        aria-label="Copy {truck.name}"
        on.click={document.change(it => it.copy_truck(position))}
      >
        <Icon name={icons.copy_icon}/>"Copy"
      </button>
      <RemoveButton
        label="Remove {truck.name}"
        disabled={document.plan.trucks.size == 1}
        on.remove={document.change(it => _ = it.trucks.remove(position))}
      />
    </footer>
  </details>
}

view TruckFields(position: Size, truck: Truck) {
  fn change(make_change: fn(edit Truck)) {
    document.change(it => make_change(edit it.trucks[position]))
  }

  <div class="fields thirds">
    <NameField name={truck.name} on.enter={change(it => it.name = value)}/>
    <TenthsField
      label="Empty weight"
      unit="t"
      takes={quantities.weight}
      amount={truck.tare}
      on.enter={change(it => it.tare = value)}
    />
    <TenthsField
      label="Payload"
      unit="t"
      takes={quantities.weight}
      amount={truck.payload}
      on.enter={change(it => it.payload = value)}
    />
    <CentsField
      label="Handling"
      unit="$/load"
      takes={quantities.rate}
      amount={truck.handling}
      on.enter={change(it => it.handling = value)}
    />
    <CentsField
      label="On sealed"
      unit="$/km"
      takes={quantities.rate}
      amount={truck.sealed_rate}
      on.enter={change(it => it.sealed_rate = value)}
    />
    <CentsField
      label="On gravel"
      unit="$/km"
      takes={quantities.rate}
      amount={truck.gravel_rate}
      on.enter={change(it => it.gravel_rate = value)}
    />
    <CentsField
      label="On dirt"
      unit="$/km"
      takes={quantities.rate}
      amount={truck.dirt_rate}
      on.enter={change(it => it.dirt_rate = value)}
    />
  </div>
}
