// The drawing tools, and the line that says how to use the one in hand.
import icons { Icon }
import ../state/document
import ../state/editing { Tool }
import ../words

pub view ToolButtons() {
  for tool in Tool.all {
    <button
      class="ghost small"
      aria-label={tool.label}
      aria-pressed={editing.tool == tool}
      on.click={editing.take_up(tool)}
    >
      <Icon name={icon_of(tool)}/><span>{tool.label}</span>
    </button>
  }
}

fn icon_of(tool: Tool) -> icons.Drawing {
  match tool {
    :select => icons.mouse_pointer_2
    :stand => icons.trees
    :junction => icons.circle_dot
    :mill => icons.factory
    :road => icons.route
  }
}

pub view Hint() {
  <p role="status">{hint()}</p>
}

fn hint() -> Text {
  if editing.road_start is some(id) {
    return "Now pick where the road from {words.short(document.plan.places[id].name)} ends."
  }

  match editing.tool {
    :select if document.plan.places.is_empty() =>
      "Add a stand and a mill, then join them with a road."
    :select if document.plan.upgrade_ids().is_empty() => "Pick anything to edit it."
    :select => "Flip a purple switch to reroute. Pick anything to edit it."
    :stand | :junction | :mill => "Pick a spot on the map for the new {editing.tool.name}."
    :road if document.plan.places.size < 2 => "A road joins two places, so add those first."
    :road => "Pick the place where the road starts, or drag from one place to another."
  }
}
