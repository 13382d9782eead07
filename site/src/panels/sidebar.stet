// The panel beside the map, which shows what's selected, or else the whole plan.
import ../state/document
import ../state/viewing
import ./place_panel { PlacePanel }
import ./road_panel { RoadPanel }
import ./upgrades { Upgrades }

pub view Sidebar() {
  // The key starts the panel afresh, so that one thing's half-typed entry can't land on another.
  <aside key={viewing.selected}>
    match viewing.selected {
      some(:place(id)) => <PlacePanel id={id} place={document.plan.places[id]}/>
      some(:road(id)) => <RoadPanel id={id} road={document.plan.roads[id]}/>
      none => <Upgrades/>
    }
  </aside>
}
