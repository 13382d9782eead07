// How stands, junctions and mills are drawn.
import ../rules/places { Harvest, Place }
import ../rules/units { PlaceId }
import ../state/document
import ../state/viewing
import ./camera
import ./geometry { Point }
import ./labels { Kind }
import ./pointer
import ./scenery { MillBuilding, Trees }
import ./sizes { junction_radius, mill_radius, stand_radius }

pub view PlaceMark(id: PlaceId, place: Place, at: Point) {
  <g
    class="place"
    transform="translate({at.x} {at.y})"
    class.selected={viewing.selected == :place(id)}
    role="button"
    tabindex="0"
    aria-label="{place.name} on the map"
    on.focus={camera.show_focused(at)}
    on.pointerdown={pointer.note_press_on(:place(id))}
    on.keydown={pointer.press_key_on(:place(id), event)}
  >
    match place.kind {
      :stand(harvest) => <Stand id={id} harvest={harvest} at={at}/>
      :junction => {
        <circle class="ground bare" r={junction_radius}/>
        <circle class="junction" r="7"/>
        <Caption class="detail" kind={:junction_name} place={id} at={at}/>
      }
      :mill => {
        <circle class="ground yard" r={mill_radius}/>
        <MillBuilding/>
        <Caption class="name" kind={:mill_name} place={id} at={at}/>
      }
    }
  </g>
}

view Stand(id: PlaceId, harvest: Harvest, at: Point) {
  live is_stranded = document.costs.dispatch_of(id) is some(one) and viewing.shows_as_stranded(one)

  <g class="stand {harvest.season.name}" class.resting={not viewing.shows(harvest)}>
    <path class="ground" class.stranded={@is_stranded} d={scenery.ring(stand_radius, Int(id))}/>
    <Trees/>
    <Caption class="name" kind={:stand_name} place={id} at={at}/>
    <Caption class="detail" kind={:harvest} place={id} at={at}/>
    <Badge class="year" kind={:year} place={id} at={at}/>
    <Badge class="no-route" kind={:no_route} place={id} at={at}/>
  </g>
}

view Caption(kind: Kind, place: PlaceId, at: Point, ...text) {
  label = labels.shown(kind, :place(place)) else return
  <text transform={label.transform(origin: at)} y="0.32em" font-size={kind.font} ...>
    {label.text}
  </text>
}

view Badge(kind: Kind, place: PlaceId, at: Point, ...g) {
  label = labels.shown(kind, :place(place)) else return
  (width, height) = label.size()
  <g transform={label.transform(origin: at)} ...>
    <rect x={-width / 2.0} y={-height / 2.0} width={width} height={height} rx={height / 2.0}/>
    <text y="4.5" font-size={kind.font}>{label.text}</text>
  </g>
}
