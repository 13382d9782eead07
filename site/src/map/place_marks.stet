// How stands, junctions and mills are drawn.
import ../rules/places { Harvest, Place }
import ../rules/units { PlaceId }
import ../state/document
import ../state/viewing
import ../words
import ./camera
import ./geometry { Point }
import ./pointer
import ./scenery { MillBuilding, Trees }

pub view PlaceMark(id: PlaceId, place: Place, at: Point, neighbors: [Point]) {
  live name = words.short(place.name)

  <g
    class="place"
    transform="translate({at.x} {at.y})"
    class.selected={viewing.selected == :place(id)}
    role="button"
    tabindex="0"
    aria-label="{place.name} on the map"
    on.focus={camera.show_focused(at)}
    on.pointerdown={pointer.note_press_on(:place(id))}
    on.keydown={pointer.press_key_on(:place(id), event)}
  >
    match place.kind {
      :stand(harvest) => <Stand id={id} name={@name} harvest={harvest}/>
      :junction => <Junction name={@name} direction={geometry.clearest_direction(at, neighbors)}/>
      :mill => {
        <circle class="ground yard" r="35"/>
        <MillBuilding/>
        <text class="name" y="54">{@name}</text>
      }
    }
  </g>
}

view Junction(name: Str, direction: F64) {
  reach = 24.0 + 3.5 * F64(name.char_count())

  <circle class="ground bare" r="16"/>
  <circle class="junction" r="7"/>
  <text class="detail" x={reach * direction.cos()} y={36.0 * direction.sin() + 5.0}>{name}</text>
}

view Stand(id: PlaceId, name: Str, harvest: Harvest) {
  live is_stranded = document.costs.dispatch_of(id) is some(one) and viewing.shows_as_stranded(one)

  <g class="stand {harvest.season.name}" class.resting={not viewing.shows(harvest)}>
    <path class="ground" class.stranded={@is_stranded} d={scenery.ring(39.0, Int(id))}/>
    <Trees/>
    <text class="name" y="-61">{name}</text>
    <text class="detail" y="-45">"{words.tonnes(harvest.tonnes)} · {harvest.season.name}"</text>
    if document.is_dated {
      <g class="year">
        <rect x="-31" y="14" width="62" height="22" rx="11"/>
        <text y="30">"Year {harvest.year}"</text>
      </g>
    }
    if @is_stranded {
      <g class="no-route" transform="translate(0 {if document.is_dated { 24 } else { 0 }})">
        <rect x="-38" y="14" width="76" height="22" rx="11"/>
        <text y="30">"No route"</text>
      </g>
    }
  </g>
}
