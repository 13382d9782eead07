// Opening, saving and replacing the whole plan.
import browser
import icons { Icon }
import uploads
import widgets/dialog
import widgets/menus { Menu, MenuItem }
import widgets/toasts
import ./map/camera
import ./rules/example
import ./rules/formats
import ./rules/plan { Plan }
import ./state/document
import ./state/editing
import ./state/unreadable
import ./state/viewing

pub view FileButtons() {
  <Menu class="ghost" aria-label="New">
    view label() {
      <Icon name={icons.file_plus}/><span class="wide-only">"New"</span>
    }
    <MenuItem on.click={start_with(cleared(document.plan))}>"Blank map"</MenuItem>
    <MenuItem on.click={start_with(example.plantation())}>"Example plantation"</MenuItem>
  </Menu>
  <uploads.FileButton
    class="ghost"
    aria-label="Open"
    accept=".json"
    multiple={false}
    on.files={for file in value { open(file) }}
  >
    <Icon name={icons.folder_open}/><span class="wide-only">"Open"</span>
  </uploads.FileButton>
  <Menu class="ghost" aria-label="Download">
    view label() {
      <Icon name={icons.download}/><span class="wide-only">"Download"</span>
    }
    <MenuItem
      on.click={Files.download(File([formats.write_plan(document.plan)], "haul-plan.json"))}
    >
      "The plan, to open later"
    </MenuItem>
    <MenuItem
      on.click={Files.download(File([formats.write_result(document.plan)], "haul-result.csv"))}
    >
      "The result, as a spreadsheet"
    </MenuItem>
    for i, text in unreadable.texts key i {
      number = if i == 0 { "" } else { " ({i + 1})" }
      <MenuItem on.click={Files.download(File([text], "unreadable-haul-plan{number}.json"))}>
        "The saved plan that couldn't be read{number}"
      </MenuItem>
    }
  </Menu>
}

action open(file: File) {
  restart if running

  contents = await Files.read_text(file)
  if contents is some(text) and formats.read_plan(text) is some(plan) {
    start_with(plan)
  } else if contents is some(text) and formats.lacks_trucks(text) {
    toasts.show("That file has no trucks, so nothing has changed.", kind: :error)
  } else {
    toasts.show("That file isn't a haul plan, so nothing has changed.", kind: :error)
  }
}

// Undo doesn't outlast a reload, so this asks before it replaces the planner's own work.
action start_with(plan: Plan) {
  restart if running

  detail = "Undo can bring it back, until you close or reload this page."
  if loses_work(document.plan, plan)
      and not await dialog.confirm("Replace your plan?", detail: detail, accept: "Replace") {
    return
  }

  viewing.select(none)
  editing.take_up(if plan.places.is_empty() { :stand } else { :select })
  document.replace_with(plan)
  camera.show_all()
}

fn loses_work(current: Plan, replacement: Plan) -> Bool {
  sample = example.plantation()
  if not current.places.is_empty() { return current.with_only([]) != sample }

  // A blank map still has its trucks, its timber's value and its rate of interest.
  current != cleared(sample) and current != cleared(replacement)
}

fn cleared(plan: Plan) -> Plan {
  Plan.blank(plan.trucks, plan.timber_value, interest: plan.interest)
}
