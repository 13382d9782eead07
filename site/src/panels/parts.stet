// The small pieces that several panels are made of.
import icons { Icon }
import ../rules/trucks { Truck }
import ../state/document
import ../state/editing
import ../state/viewing
import ../words

// The top of the panel for whatever is selected.
pub view Heading(kind: Str, name: Str) {
  <header>
    <button
      class="ghost icon"
      aria-label="Back to the plan"
      data-tip="Back to the plan"
      on.click={viewing.select(none)}
    >
      <Icon name={icons.arrow_left}/>
    </button>
    <hgroup><p>{kind}</p><h2>{name}</h2></hgroup>
    <RemoveButton label="Delete {name}" on.remove={editing.delete_selected()}/>
  </header>
}

// By the second press of a double click, the next row has moved up into this one's place.
pub view RemoveButton(label: Str, on.remove, ...button) {
  <button
    class="ghost icon"
    aria-label={label}
    data-tip={label}
    on.click={if event.click_count <= 1 { on.remove() }}
    ...
  >
    <Icon name={icons.trash_2}/>
  </button>
}

// With no interest, a value today is just what's paid.
pub view ValuesToday(subject: Str) {
  rate = document.plan.interest

  if rate != 0 {
    <p class="basis">"{subject} are {words.values_today(rate)}."</p>
  }
}

// This goes at the end of a stand's tonnes and season.
pub view CutIn(year: Int) {
  if document.is_dated { " · year {year}" }
}

// A truck from the side, with more bunks of logs for a larger payload.
pub view TruckPicture(truck: Truck) {
  bunks = truck.bunks()

  <svg class="truck" viewBox="0 0 84 26" aria-hidden="true">
    <path class="cab" d="M1 20V11L5 4H15V20Z"/>
    <path class="glass" d="M4 11 6.5 6.5H11V11Z"/>
    <rect x="14" y="17" width={22 * bunks + 2} height="2.5"/>
    <circle cx="8" cy="21" r="3.6"/>
    for bunk in 0..bunks {
      <g transform="translate({17 + 22 * bunk} 0)">
        for log in 0..3 {
          <rect class="log" y={4 + 4 * log} width="20" height="3.4" rx="1.7"/>
        }
        <circle cx="14" cy="21" r="3.6"/>
      </g>
    }
  </svg>
}
