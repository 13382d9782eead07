// The drawings that only decorate the map.

// A closed, uneven ring round the origin. The same seed always gives the same shape.
pub fn ring(radius: F64, seed: Int) -> Text {
  phase = F64(seed % 100)
  points = List.filled_by(60, step => {
    angle = (F64(step) * 6.0).to_radians()
    wobble = 0.09 * (3.0 * angle + phase).sin() + 0.05 * (5.0 * angle + 2.3 * phase).sin()
    reach = radius * (1.0 + wobble)
    "{(1.2 * reach * angle.cos()).to_fixed(1)} {(0.9 * reach * angle.sin()).to_fixed(1)}"
  })

  "M{points.join("L")}Z"
}

const hills = [
  (120, 60), (760, 40), (470, 760), (1230, 560), (-260, 560), (-420, -160), (330, -480),
]

pub view Hills() {
  <g class="hills">
    for seed, (x, y) in hills key seed {
      for level in 1..=6 {
        <path
          transform="translate({x} {y})"
          d={ring(F64(level * level) * 3.0 + F64(level) * 22.0, seed)}
        />
      }
    }
  </g>
}

// They're listed from the back to the front.
const trees = [(-12, -10), (10, -12), (-28, 3), (27, 1), (0, 4), (-15, 17), (15, 17)]

pub view Trees() {
  for i, (x, y) in trees key i {
    <g class="tree" transform="translate({x} {y})">
      <path d="M0-19 6.5-8H3.5L9.5 2H1.5V6H-1.5V2H-9.5L-3.5-8H-6.5Z"/>
      <path class="shade" d="M0-19 6.5-8H3.5L9.5 2H0Z"/>
    </g>
  }
}

pub view MillBuilding() {
  <path class="walls" d="M-24 15V-5L-12-14V-5L0-14V-5L12-14V-24H20V15Z"/>
  <path class="windows" d="M-18 2h6v6h-6zM-6 2h6v6h-6zM6 2h6v6h-6z"/>
  <circle class="smoke" cx="20" cy="-31" r="4"/>
  <circle class="smoke" cx="28" cy="-38" r="5.5"/>
}

// It runs across a road that lies along the x axis.
pub view Creek() {
  <path class="creek" d="M14-74C-16-52 12-30 6 0S-14 40-10 76C-26 40-8 26-6 0S-22-54 14-74Z"/>
}
