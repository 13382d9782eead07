// The map, drawn from the bottom layer up.
import page
import extra/gestures
import extra/zoomable/buttons
import ../state/document
import ../state/editing
import ../state/viewing
import ./camera
import ./controls { Legend, SeasonPicker, ToolPicker, YearPicker }
import ./convoys { Convoys }
import ./geometry
import ./layout { curve_of, position }
import ./place_marks { PlaceMark }
import ./pointer
import ./road_marks { RoadBed, RoadLine, RoadSigns }
import ./scenery { Hills }
import ./switches { Switches }
import ./toolbox { Hint }

pub view MapFrame() {
  task show_each_plan {
    restart on document.edition

    camera.show_all()
  }

  task follow_size {
    await page.watch_rect("#map", box => if box is some(frame) {
      camera.resize(frame.width, frame.height)
    })
  }

  <div class="frame" class.raining={viewing.season == :rains}>
    <div class="top"><ToolPicker/><SeasonPicker/><YearPicker/><Hint/></div>
    <svg
      id="map"
      class.drawing={editing.tool is not :select}
      role="group"
      aria-label="Map"
      tabindex="0"
      on.pointerdown={pointer.press(event)}
      on.pointermove={pointer.move(event)}
      on.pointerup={pointer.lift(event)}
      on.pointercancel={pointer.cancel(event)}
      on.wheel.prevent={camera.follow(gestures.wheel(event, always_zooms: true))}
      on.keydown={pointer.press_key(event)}
    >
      <g transform="translate({camera.placement.x} {camera.placement.y}) scale({camera.placement.scale})">
        <Hills/>
        <Network/>
      </g>
    </svg>
    <Legend/>
    <buttons.Buttons
      can_zoom_in={camera.placement.scale < geometry.most_scale}
      can_zoom_out={true}
      on.zoom={camera.zoom(value)}
    />
  </div>
}

view Network() {
  live plan = document.plan
  live most_loads = @plan.roads.keys().map(id => document.costs.loads_on(id)).max() else 0

  for id, road in @plan.roads {
    <RoadBed id={id} road={road} curve={curve_of(id)} most_loads={@most_loads}/>
  }
  for id, road in @plan.roads {
    <RoadLine id={id} road={road} curve={curve_of(id)}/>
  }
  <Convoys/>
  for id, road in @plan.roads {
    <RoadSigns id={id} road={road}/>
  }
  if editing.road_start is some(id) {
    <line
      class="sketch"
      x1={position(id).x}
      y1={position(id).y}
      x2={pointer.cursor.x}
      y2={pointer.cursor.y}
    />
  }
  for id, place in @plan.places {
    <PlaceMark id={id} place={place} at={position(id)}/>
  }
  for id, road in @plan.roads {
    <Switches id={id} road={road}/>
  }
}
