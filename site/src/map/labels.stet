// Where each label goes at this zoom, how large it is, and whether there's room for it.
import ../rules/places { Harvest, Place }
import ../rules/plan { UpgradeId }
import ../rules/roads { Road }
import ../rules/units { PlaceId, RoadId }
import ../state/document
import ../state/viewing
import ../words
import ./camera
import ./crowding { Berth, Patch, Space, ems }
import ./geometry { Curve, Point, bridge_offset }
import ./layout { curve_of, position }
import ./sizes {
  bare_switch_width, bridge_radius, junction_radius, mill_radius, stand_radius, switch_height,
}

// The figures below are in the map's units, unless they say otherwise.

// How far a place's name is from its middle. A junction's goes round it, on an ellipse.
const stand_name_rise = stand_radius + 2.0
const mill_name_drop = mill_radius + 4.0
const junction_name_reach = (junction_radius + 8.0, junction_radius + 12.0)

// A stand's badges are stacked, and begin on the lower part of its ground.
const badge_drop = stand_radius - 25.0
const badge_gap = 2.0

// The space between a stand's name and its harvest, and on either side of a road's verge.
const line_gap = 0.5
const verge_gap = 1.0

// How far a place's labels may slide, each way.
const stand_name_slack = 40.0
const junction_name_slack = 30.0
const badge_slack = 20.0

// The width and height of what would hide a label. A label may cover the rim of the ground.
const stand_core = (2.0 * (stand_radius - 3.0), 2.0 * (stand_radius - 11.0))
const mill_core = (2.0 * (mill_radius - 7.0), 2.0 * (mill_radius - 7.0))

// Below this scale, the stands and mills are specks that hide nothing.
const speck_scale = 0.12

// A road's other labels keep this far from the middle of its bridge's sign.
const bridge_clearance = bridge_radius + 2.0
const bridge_width = 2.0 * bridge_radius

// A road's switches are stacked. Each is a bare one, then its letters, and then a margin.
const switch_spacing = switch_height + 4.0
const switch_letter_width = 5.6
const switch_margin = 16.0

// What a count or a badge has round its text, and how much of its height it can give up.
const plate_padding = 14.0
const plate_spare_height = 9.0

// Where two labels collide, the one whose kind is listed later is dropped. `font` and `height` are
// in the map's units. `least` is the font's smallest size in pixels, and a symbol has none.
pub table Kind  | font: F64 | height: F64   | least: F64 | berth: Berth {
  stand_name    | 17.0      | 19.0          | 11.0       | :wide
  count         | 14.0      | 22.0          | 10.5       | :wide
  no_route      | 13.0      | 22.0          | 10.0       | :over_grounds
  bridge        | 13.0      | bridge_width  | 0.0        | :over_grounds
  year          | 13.0      | 22.0          | 10.0       | :over_grounds
  switch        | 13.0      | switch_height | 0.0        | :over_grounds
  mill_name     | 17.0      | 19.0          | 10.0       | :off_grounds
  harvest       | 14.0      | 15.0          | 10.0       | :off_grounds
  junction_name | 14.0      | 15.0          | 10.0       | :off_grounds
  road_name     | 12.5      | 13.0          | 10.0       | :off_grounds
}

pub type Owner = place(PlaceId) | road(RoadId) | upgrade(UpgradeId)

// If its patch is taken, it may slide along its own line, by up to `slack` to the left or the
// right.
pub data Label {
  kind: Kind,
  owner: Owner,
  text: Text,
  growth: F64,
  patch: Patch,
  slack: (F64, F64) = (0.0, 0.0),
  is_shown: Bool = false,
}

// A label is drawn at this size about the origin, and `transform` takes it to its patch.
pub fn Label.size(self) -> (F64, F64) { (@patch.width / @growth, @patch.height / @growth) }

pub fn Label.transform(self, origin: Point = Point { x: 0.0, y: 0.0 }) -> Text {
  (x, y) = (@patch.center.x - origin.x, @patch.center.y - origin.y)
  "translate({x} {y}) rotate({@patch.degrees}) scale({@growth})"
}

// Panning changes no label.
live scale = camera.placement.scale

// Nor does zooming change these, which are slow to work out on a large map.
live counts = Map.of(document.plan.roads.keys(), id => (id, count_on(id)))

live clearest = Map.of(document.plan.places.keys(), id => {
  neighbors = document.plan.neighbors(id).map(other => position(other))
  (id, geometry.clearest_direction(position(id), neighbors))
})

pub live all: Map<(Kind, Owner), Label> = thin_out(list_all())

pub fn shown(kind: Kind, owner: Owner) -> Label? {
  label = try @all.get((kind, owner))
  if label.is_shown { label } else { none }
}

// Labels grow as the map shrinks, to stay legible. Past the zoom of a fitted map they stop growing
// on the screen, so that zooming in makes room for those that were dropped.
fn growth(kind: Kind) -> F64 {
  min(max(1.0, kind.least / (kind.font * @scale)), geometry.most_fitted_scale / @scale)
}

// A plate's padding is cut back as it grows. This goes from 0 toward 1.
fn tightness(kind: Kind) -> F64 { 1.0 - 1.0 / max(growth(kind), 1.0) }

fn height(kind: Kind) -> F64 {
  cut = if kind is :count | :no_route | :year { plate_spare_height * tightness(kind) } else { 0.0 }
  (kind.height - cut) * growth(kind)
}

fn thin_out(take labels: List<Label>) -> Map<(Kind, Owner), Label> {
  var space = Space(grounds(), @scale)
  var placed = Map<(Kind, Owner), Label>()
  labels.sort_by(label => Int(label.kind))
  for edit label in labels {
    if not is_orphan(label, placed) { label.find_room(edit space) }
    placed[(label.kind, label.owner)] = label
  }

  placed
}

// A harvest is dropped with its stand's name.
fn is_orphan(label: Label, placed: Map<(Kind, Owner), Label>) -> Bool {
  label.kind is :harvest and not placed[(:stand_name, label.owner)].is_shown
}

// Shows the label at the first spot on its line that's free, if there is one.
fn Label.find_room(edit self, edit space: Space) {
  for shift in shifts(@slack) {
    patch = @patch.slid(shift)
    if space.reserve(patch, @kind.berth) {
      (@patch, @is_shown) = (patch, true)
      return
    }
  }
}

fn shifts(slack: (F64, F64)) -> List<F64> {
  [0.0] + [-slack.0 / 2.0, slack.1 / 2.0, -slack.0, slack.1].filter(shift => shift != 0.0)
}

// The stands and mills, which would hide part of a label.
fn grounds() -> List<Patch> {
  var patches = List<Patch>()
  if @scale < speck_scale { return patches }
  for id, place in document.plan.places {
    if place.kind is :junction { continue }
    (across, down) = if place.kind is :mill { mill_core } else { stand_core }
    patches.push(Patch { center: position(id), width: across, height: down })
  }

  patches
}

fn list_all() -> List<Label> {
  var labels = List<Label>()
  for id, place in document.plan.places { labels.append(of_place(id, place)) }
  for id, road in document.plan.roads { labels.append(of_road(id, road, curve_of(id))) }
  labels
}

fn of_place(id: PlaceId, place: Place) -> List<Label> {
  at = position(id)
  match place.kind {
    :stand(harvest) => of_stand(id, place.name, harvest, at)
    :mill => [
      named(
        :mill_name,
        :place(id),
        place.name,
        at.moved(0.0, mill_name_drop + height(:mill_name) / 2.0),
      ),
    ]
    :junction => {
      direction = @clearest[id]
      var label = named(:junction_name, :place(id), place.name, at)
      across = junction_name_reach.0 + label.patch.width / 2.0
      down = junction_name_reach.1 + label.patch.height / 2.0
      label.patch.center = at.moved(across * direction.cos(), down * direction.sin())
      [label.loose(junction_name_slack)]
    }
  }
}

fn of_stand(id: PlaceId, name: Str, harvest: Harvest, at: Point) -> List<Label> {
  // On a small map the harvest is often dropped, so there the name is the nearer to its stand.
  (name_height, harvest_height) = (height(:stand_name), height(:harvest))
  (name_lift, harvest_lift) = if growth(:stand_name) > 1.0 {
    (0.0, name_height + line_gap)
  } else {
    (harvest_height + line_gap, 0.0)
  }

  name_at = at.moved(0.0, -stand_name_rise - name_lift - name_height / 2.0)
  harvest_at = at.moved(0.0, -stand_name_rise - harvest_lift - harvest_height / 2.0)
  amount = "{words.tonnes(harvest.tonnes)} · {harvest.season.name}"
  var labels: List<Label> = [
    named(:stand_name, :place(id), name, name_at).loose(stand_name_slack),
    named(:harvest, :place(id), "", harvest_at, ending: amount),
  ]

  var below = at.moved(0.0, badge_drop + height(:year) / 2.0)
  if document.is_dated {
    labels.push(padded(:year, :place(id), "Year {harvest.year}", below).loose(badge_slack))
    below = below.moved(0.0, height(:year) + badge_gap)
  }

  if document.costs.dispatch_of(id) is some(one) and viewing.shows_as_stranded(one) {
    labels.push(padded(:no_route, :place(id), "No route", below).loose(badge_slack))
  }

  labels
}

fn of_road(id: RoadId, road: Road, curve: Curve) -> List<Label> {
  // The name and the switches keep clear of the count and of any bridge.
  verge = max(bridge_clearance, height(:count) / 2.0 + verge_gap)

  // Its labels may slide within the middle third of the road.
  (degrees, slack) = (curve.degrees(), curve.span() / 6.0)
  name_at = curve.beside(0.0, -verge - verge_gap - height(:road_name) / 2.0)
  length = " · {words.tenths(road.length)} km"
  var labels: List<Label> = [
    named(:road_name, :road(id), road.name, name_at, degrees, ending: length).loose(slack),
  ]

  if road.planned_limit(viewing.roads_year) is some(limit) {
    sign = "{words.tenths(limit)}t"
    labels.push(sized(:bridge, :road(id), sign, bridge_width, curve.bridge(), degrees))
  }

  if @counts[id] is some(text) {
    var count = padded(:count, :road(id), text, curve.beside(0.0, 0.0), degrees).loose(slack)
    if road.bridge is not none {
      nearest = bridge_clearance * growth(:bridge) - bridge_offset + count.patch.width / 2.0
      usual = max(bridge_offset, nearest)
      (count.patch, count.slack) = (count.patch.slid(usual), (usual - nearest, slack / 2.0))
    }

    labels.push(count)
  }

  for row, upgrade in road.upgrades {
    title = words.work(upgrade.work) + if document.is_dated { " · yr {upgrade.year}" } else { "" }
    drop = switch_height / 2.0 + switch_spacing * F64(row)
    at = curve.beside(0.0, verge + drop * growth(:switch))
    owner = Owner.upgrade(UpgradeId { road: id, position: row })
    width = bare_switch_width + switch_margin + switch_letter_width * F64(title.char_count())
    labels.push(sized(:switch, owner, title, width, at, degrees).loose(slack))
  }

  labels
}

fn count_on(id: RoadId) -> Text? {
  if viewing.shows_as_closed(document.plan.roads[id]) { return "Closed" }
  loads = viewing.loads_on(id)
  if loads > 0 { loads.with_commas() } else { none }
}

fn sized(
  kind: Kind,
  owner: Owner,
  text: Str,
  width: F64,
  center: Point,
  degrees: F64 = 0.0,
) -> Label {
  patch = Patch { center, width: width * growth(kind), height: height(kind), degrees }
  Label { kind, owner, text, growth: growth(kind), patch }
}

fn Label.loose(take self, slack: F64) -> Label { Label { ..self, slack: (slack, slack) } }

fn padded(kind: Kind, owner: Owner, text: Str, center: Point, degrees: F64 = 0.0) -> Label {
  width = ems(text, true) * kind.font + plate_padding * (1.0 - tightness(kind))
  sized(kind, owner, text, width, center, degrees)
}

// In ems. Twenty plain letters and a road's length never come to this.
const widest_name = 30.0

// In pixels. An enlarged name is cut further, if it would reach halfway across a phone.
const widest_enlarged_name = 175.0

fn named(
  kind: Kind,
  owner: Owner,
  name: Str,
  center: Point,
  degrees: F64 = 0.0,
  ending: Str = "",
) -> Label {
  claim terminates  // No name can hang the page.

  is_bold = kind is :stand_name | :mill_name
  room = if growth(kind) > 1.0 { widest_enlarged_name / kind.least } else { widest_name }
  short = words.cut_to_fit(name, text => ems(text + ending, is_bold) <= room)
  sized(kind, owner, short + ending, ems(short + ending, is_bold) * kind.font, center, degrees)
}
