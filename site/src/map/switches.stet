// The switches beside a road, one for each of its upgrades.
import ../rules/plan { UpgradeId }
import ../rules/roads { Road }
import ../rules/units { RoadId }
import ../state/document
import ../words
import ./camera
import ./labels
import ./pointer
import ./sizes { bare_switch_width, switch_height }

// A switch is never dropped. Where there's no room, it loses its words.
pub view Switches(id: RoadId, road: Road) {
  for position, upgrade in road.upgrades key position {
    which = UpgradeId { road: id, position }
    label = labels.all.get((:switch, :upgrade(which))) else continue
    width = if label.is_shown { label.size().0 } else { bare_switch_width }
    <g
      class="switch"
      transform="{label.transform()} translate({-width / 2.0} 0)"
      role="switch"
      tabindex="0"
      aria-checked={upgrade.is_on}
      aria-label="{words.upgrade(upgrade.work, road.name)}, on the map"
      on.focus={camera.show_focused(label.patch.center)}
      on.pointerdown={pointer.note_press_on_switch()}
      on.click={if pointer.is_meant_for_switch(event) { document.toggle(which) }}
      on.keydown.enter={document.toggle(which)}
      on.keydown.space.prevent={document.toggle(which)}
    >
      <rect
        class="plate"
        y={-switch_height / 2.0}
        width={width}
        height={switch_height}
        rx={switch_height / 2.0}
      />
      <rect class="track" x="6" y="-7" width="24" height="14" rx="7"/>
      <circle cx="13" r="5"/>
      if label.is_shown {
        <text x={bare_switch_width} y="4.5" font-size={label.kind.font}>{label.text}</text>
      }
    </g>
  }
}
