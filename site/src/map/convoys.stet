// Little trucks that drive each stand's route, so that a change of route or size can be seen.
import ../rules/hauls { Haul }
import ../state/document
import ../state/viewing
import ./geometry { Curve }
import ./layout { curve_of, position }

// These are in the map's units, and its units a second.
const spacing = 330.0
const speed = 42.0

// How far every truck has driven since the page opened.
var odometer = 70.0

pub view Convoys() {
  task drive {
    if Window.matches_media("(prefers-reduced-motion: reduce)") { return }
    var last_frame = await Window.next_frame()
    loop {
      now = await Window.next_frame()
      @odometer += speed * min(now - last_frame, 100.0) / 1000.0
      last_frame = now
    }
  }

  for one in document.costs.dispatches {
    haul = one.haul else continue
    is_shown = if viewing.traced is some(traced) { traced.stand == one.stand } else { true }
    if is_shown and haul.loads > 0 and viewing.shows(one.harvest) { <Convoy haul={haul}/> }
  }
}

view Convoy(haul: Haul) {
  live way = haul.route.map(leg => Curve {
    start: position(leg.from),
    control: curve_of(leg.road).control,
    end: position(leg.to),
  })

  live length = max(@way.sum(curve => curve.span()), 1.0)
  live count = (@length / spacing).round().to_int_clamped(1, 3)

  <g class="convoy" aria-hidden="true">
    for i in 0..@count {
      (at, heading) = geometry.travel(@way, (@odometer + @length * F64(i) / F64(@count)) % @length)
      <g transform="translate({at.x} {at.y}) rotate({heading})">
        <TruckFromAbove bunks={haul.truck.bunks()}/>
      </g>
    }
  </g>
}

view TruckFromAbove(bunks: Int) {
  <g transform="translate({6 * bunks - 4} 0)">
    <rect class="cab" y="-5" width="9" height="10" rx="2.5"/>
    for bunk in 1..=bunks {
      <rect class="logs" x={-12 * bunk} y="-5" width="11" height="10" rx="1"/>
      <path d="M{-12 * bunk} -1.7h11m0 3.4h-11"/>
    }
  </g>
}
