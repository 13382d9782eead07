// The controls that float over the map.
import icons { Icon }
import ../rules/roads { Season, Surface }
import ../state/document
import ../state/viewing
import ./road_marks { Paving }
import ./toolbox { ToolButtons }

pub view ToolPicker() {
  <div class="tray" role="group" aria-label="Tools"><ToolButtons/></div>
}

pub view SeasonPicker() {
  <div class="tray seasons" role="group" aria-label="Season on the map">
    <SeasonButton season={none}>"All year"</SeasonButton>
    <SeasonButton season={:dry}><Icon name={icons.sun}/>"Dry"</SeasonButton>
    <SeasonButton season={:rains}><Icon name={icons.cloud_rain}/>"Rains"</SeasonButton>
  </div>
}

pub view YearPicker() {
  if not document.is_dated { return }
  <select
    class="years"
    aria-label="Year on the map"
    value={viewing.year}
    on.change={viewing.show_year(value)}
  >
    <option value="">"All years"</option>
    for year in 1..=document.latest_year { <option value="{year}">"Year {year}"</option> }
  </select>
}

view SeasonButton(season: Season?, children: view()) {
  <button
    class="ghost small"
    aria-pressed={viewing.season == season}
    on.click={viewing.show_season(season)}
  >
    children()
  </button>
}

pub view Legend() {
  <ul class="legend" aria-label="Legend">
    for surface in Surface.all {
      <li><Swatch><Paving path="M0 9H28" surface={surface}/></Swatch>{surface.label}</li>
    }
    <li><Swatch><Paving path="M5 9H28" surface={:gravel} is_built={false}/></Swatch>"Proposed"</li>
    <li><Swatch><rect class="loads" x="2" y="2" width="24" height="14" rx="4"/></Swatch>"Loads"</li>
    <li><Swatch><circle class="limit" cx="18" cy="9" r="7"/></Swatch>"Bridge limit"</li>
  </ul>
}

view Swatch(children: view()) {
  <svg width="28" height="18" aria-hidden="true">children()</svg>
}
