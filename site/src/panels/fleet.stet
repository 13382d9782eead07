// The trucks to choose from, and the value of timber that none of them can reach.
import icons { Icon }
import ../rules/trucks { Truck }
import ../state/document
import ../words
import ./parts { Measure, RemoveButton, TruckPicture }

pub view Fleet() {
  live plan = document.plan

  for i, truck in @plan.trucks key i { <TruckCard position={i} truck={truck}/> }
  <div class="fields value">
    <Measure label="Timber is worth" unit="$/t">
      <input
        inputmode="decimal"
        value={@plan.timber_value}
        on.change={document.change(it => it.timber_value = value)}
      />
    </Measure>
  </div>
  <p class="footnote">
    "A stand with no route counts as lost at this price. That's how a road to it can pay for itself."
  </p>
}

view TruckCard(position: Size, truck: Truck) {
  <details name="trucks">
    <summary>
      <TruckPicture truck={truck}/>
      <span>
        <b>{truck.name}</b>
        <small>
          "Carries {words.tenths(truck.payload)} t · {words.tenths(truck.loaded_weight())} t on a bridge"
        </small>
      </span>
    </summary>
    <TruckFields position={position} truck={truck}/>
    <footer>
      <small>"Rates are for each kilometer, loaded or empty."</small>
      <button
        class="ghost small"
        aria-label="Copy {truck.name}"
        on.click={document.change(it => it.copy_truck(position))}
      >
        <Icon name={icons.copy_icon}/>"Copy"
      </button>
      <RemoveButton
        label="Remove {truck.name}"
        disabled={document.plan.trucks.size == 1}
        on.click={document.change(it => _ = it.trucks.remove(position))}
      />
    </footer>
  </details>
}

view TruckFields(position: Size, truck: Truck) {
  fn change(make_change: fn(edit Truck)) {
    document.change(it => make_change(edit it.trucks[position]))
  }

  <div class="fields thirds">
    <label class="whole">
      "Name" <input value={truck.name} on.change={change(it => it.name = value)}/>
    </label>
    <Measure label="Empty weight" unit="t">
      <input inputmode="decimal" value={truck.tare} on.change={change(it => it.tare = value)}/>
    </Measure>
    <Measure label="Payload" unit="t">
      <input
        inputmode="decimal"
        value={truck.payload}
        on.change={change(it => it.payload = value)}
      />
    </Measure>
    <Measure label="Handling" unit="$/load">
      <input
        inputmode="decimal"
        value={truck.handling}
        on.change={change(it => it.handling = value)}
      />
    </Measure>
    <Measure label="On sealed" unit="$/km">
      <input
        inputmode="decimal"
        value={truck.sealed_rate}
        on.change={change(it => it.sealed_rate = value)}
      />
    </Measure>
    <Measure label="On gravel" unit="$/km">
      <input
        inputmode="decimal"
        value={truck.gravel_rate}
        on.change={change(it => it.gravel_rate = value)}
      />
    </Measure>
    <Measure label="On dirt" unit="$/km">
      <input
        inputmode="decimal"
        value={truck.dirt_rate}
        on.change={change(it => it.dirt_rate = value)}
      />
    </Measure>
  </div>
}
