// How roads are drawn. Each comes in three layers, so that no road covers another's signs.
import ../rules/roads { Road }
import ../rules/units { RoadId }
import ../state/viewing
import ../words
import ./camera
import ./geometry { Curve, bridge_offset }
import ./pointer
import ./scenery { Creek }

// What lies under a road: its creek, and a band that widens with its traffic.
pub view RoadBed(id: RoadId, road: Road, curve: Curve, most_loads: Int) {
  live loads = viewing.loads_on(id)
  live width = if @loads == 0 { 0.0 } else { 11.0 + 17.0 * F64(@loads) / F64(most_loads) }

  if road.bridge is not none {
    at = curve.bridge()
    <g transform="translate({at.x} {at.y}) rotate({curve.degrees()})"><Creek/></g>
  }
  <path class="traffic" d={curve.path()} stroke-width={@width.round()}/>
}

pub view RoadLine(id: RoadId, road: Road, curve: Curve) {
  <g
    class="road"
    role="button"
    tabindex="0"
    aria-label="{road.name} on the map"
    class.highlighted={viewing.is_highlighted(id)}
    on.focus={camera.show_focused(curve.beside(0.0, 0.0))}
    on.pointerdown={pointer.note_press_on(:road(id))}
    on.keydown={pointer.press_key_on(:road(id), event)}
  >
    <path class="verge" d={curve.path()}/>
    <Paving
      path={curve.path()}
      surface={road.planned_surface(viewing.roads_year)}
      is_built={road.is_built(viewing.roads_year)}
    />
  </g>
}

pub view Paving(path: Str, surface: roads.Surface, is_built: Bool = true) {
  <g class="paving {if is_built { surface.name } else { "proposed" }}">
    <path class="edge" d={path}/>
    <path class="middle" d={path}/>
  </g>
}

pub view RoadSigns(id: RoadId, road: Road, curve: Curve) {
  live loads = viewing.loads_on(id)
  live is_closed = viewing.season is some(season)
    and road.is_built(viewing.roads_year)
    and road.is_closed_in(season, viewing.roads_year)

  label = curve.beside(0.0, -23.0)
  count = curve.beside(if road.bridge is none { 0.0 } else { bridge_offset }, 0.0)

  <g
    class="signs"
    class.highlighted={viewing.is_highlighted(id)}
    on.pointerdown={pointer.note_press_on(:road(id))}
  >
    <text class="label" transform="translate({label.x} {label.y}) rotate({curve.degrees()})">
      "{words.short(road.name)} · {words.tenths(road.length)} km"
    </text>
    <Bridge road={road} curve={curve}/>
    <g transform="translate({count.x} {count.y}) rotate({curve.degrees()})">
      if @is_closed {
        <Plate class="closed" text="Closed"/>
      } else if @loads > 0 {
        <Plate class="loads" text={@loads.with_commas()}/>
      }
    </g>
  </g>
}

view Bridge(road: Road, curve: Curve) {
  limit = road.planned_limit(viewing.roads_year) else return
  at = curve.bridge()

  <g class="bridge" class.strengthened={limit != road.bridge} transform="translate({at.x} {at.y})">
    <circle r="17"/>
    <text y="4.5" class.long={words.tenths(limit).size > 2}>"{words.tenths(limit)}t"</text>
  </g>
}

view Plate(text: Str, ...g) {
  half = 8 + text.size * 4
  <g ...>
    <rect x={-half} y="-11" width={2 * half} height="22" rx="6"/>
    <text y="5">{text}</text>
  </g>
}
