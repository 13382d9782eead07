// The panel beside the map.
import ./upgrades { Upgrades }

pub view Sidebar() {
  <aside><Upgrades/></aside>
}
