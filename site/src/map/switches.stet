// The switches beside a road, one for each of its upgrades.
import ../rules/plan { UpgradeId }
import ../rules/roads { Road }
import ../rules/units { RoadId }
import ../state/document
import ../words
import ./camera
import ./geometry { Curve }
import ./pointer

const row_height = 30.0

pub view Switches(id: RoadId, road: Road, curve: Curve) {
  for position, upgrade in road.upgrades key position {
    title = words.work(upgrade.work) + if document.is_dated { " · yr {upgrade.year}" } else { "" }
    width = 52.0 + 5.6 * F64(title.char_count())
    corner = curve.beside(-width / 2.0, 17.0 + row_height * F64(position))
    which = UpgradeId { road: id, position }
    <g
      class="switch"
      transform="translate({corner.x} {corner.y}) rotate({curve.degrees()})"
      role="switch"
      tabindex="0"
      aria-checked={upgrade.is_on}
      aria-label="{words.upgrade(upgrade.work, road.name)}, on the map"
      on.focus={camera.show_focused(corner)}
      on.pointerdown={pointer.note_press_on_switch()}
      on.click={document.toggle(which)}
      on.keydown.enter={document.toggle(which)}
      on.keydown.space.prevent={document.toggle(which)}
    >
      <rect class="plate" y="2" width={width} height="26" rx="13"/>
      <rect class="track" x="6" y="8" width="24" height="14" rx="7"/>
      <circle cx="13" cy="15" r="5"/>
      <text x="36" y="19.5">{title}</text>
    </g>
  }
}
