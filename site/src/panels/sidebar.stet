// The panel beside the map, which shows what's selected, or else the whole plan.
import widgets/tabs
import ../state/document
import ../state/viewing
import ./fleet { Fleet }
import ./place_panel { PlacePanel }
import ./road_panel { RoadPanel }
import ./tables { RoadTable, StandTable, YearTable }
import ./upgrades { Upgrades }

table Tab  | label: Str {
  upgrades | "Upgrades"
  stands   | "Stands"
  roads    | "Roads"
  years    | "Years"
  trucks   | "Trucks"
}

var open_tab = Tab.upgrades

pub view Sidebar() {
  // The key starts the panel afresh, so that one thing's half-typed entry can't land on another.
  <aside key={viewing.selected}>
    match viewing.selected {
      some(:place(id)) => <PlacePanel id={id} place={document.plan.places[id]}/>
      some(:road(id)) => <RoadPanel id={id} road={document.plan.roads[id]}/>
      none => <Overview/>
    }
  </aside>
}

view Overview() {
  <tabs.Tabs
    id="overview"
    aria-label="The plan"
    items={Tab.all}
    selected={@open_tab}
    on.select={@open_tab = value}
  >
    view label(tab) { {tab.label} }
  </tabs.Tabs>
  <tabs.Panel id="overview" class="panel">
    match @open_tab {
      :upgrades => <Upgrades/>
      :stands => <StandTable/>
      :roads => <RoadTable/>
      :years => <YearTable/>
      :trucks => <Fleet/>
    }
  </tabs.Panel>
}
