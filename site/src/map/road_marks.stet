// How roads are drawn. Each comes in three layers, so that no road covers another's signs.
import ../rules/roads { Road }
import ../rules/units { RoadId }
import ../state/viewing
import ./camera
import ./geometry { Curve }
import ./labels { Label }
import ./pointer
import ./scenery { Creek }
import ./sizes { bridge_radius }

// What lies under a road: its creek, and a band that widens with its traffic.
pub view RoadBed(id: RoadId, road: Road, curve: Curve, most_loads: Int) {
  live loads = viewing.loads_on(id)
  live width = if @loads == 0 { 0.0 } else { 11.0 + 17.0 * F64(@loads) / F64(most_loads) }

  if road.bridge is not none {
    at = curve.bridge()
    <g transform="translate({at.x} {at.y}) rotate({curve.degrees()})"><Creek/></g>
  }
  <path class="traffic" d={curve.path()} stroke-width={@width.round()}/>
}

pub view RoadLine(id: RoadId, road: Road, curve: Curve) {
  <g
    class="road"
    role="button"
    tabindex="0"
    aria-label="{road.name} on the map"
    class.highlighted={viewing.is_highlighted(id)}
    on.focus={camera.show_focused(curve.beside(0.0, 0.0))}
    on.pointerdown={pointer.note_press_on(:road(id))}
    on.keydown={pointer.press_key_on(:road(id), event)}
  >
    <path class="verge" d={curve.path()}/>
    <Paving
      path={curve.path()}
      surface={road.planned_surface(viewing.roads_year)}
      is_built={road.is_built(viewing.roads_year)}
    />
  </g>
}

pub view Paving(path: Str, surface: roads.Surface, is_built: Bool = true) {
  <g class="paving {if is_built { surface.name } else { "proposed" }}">
    <path class="edge" d={path}/>
    <path class="middle" d={path}/>
  </g>
}

pub view RoadSigns(id: RoadId, road: Road) {
  <g
    class="signs"
    class.highlighted={viewing.is_highlighted(id)}
    on.pointerdown={pointer.note_press_on(:road(id))}
  >
    if labels.shown(:road_name, :road(id)) is some(name) {
      <text class="label" transform={name.transform()} y="4" font-size={name.kind.font}>
        {name.text}
      </text>
    }
    if labels.shown(:bridge, :road(id)) is some(sign) {
      <Bridge sign={sign} is_strengthened={road.planned_limit(viewing.roads_year) != road.bridge}/>
    }
    if labels.shown(:count, :road(id)) is some(count) {
      <g
        class={if viewing.shows_as_closed(road) { "closed" } else { "loads" }}
        transform={count.transform()}
      >
        (width, height) = count.size()
        <rect x={-width / 2.0} y={-height / 2.0} width={width} height={height} rx="6"/>
        <text y="5" font-size={count.kind.font}>{count.text}</text>
      </g>
    }
  </g>
}

// It stays upright, however its road slants.
view Bridge(sign: Label, is_strengthened: Bool) {
  at = sign.patch.center

  <g class="bridge" class.strengthened={is_strengthened} transform="translate({at.x} {at.y})">
    <g transform="scale({sign.growth})">
      <circle r={bridge_radius}/>
      <text y="4.5" font-size={sign.kind.font} class.long={sign.text.size > 3}>{sign.text}</text>
    </g>
  </g>
}
