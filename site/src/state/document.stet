// The plan, which is saved in the browser, and what it comes to.
import storage
import extra/undo { History }
import ../rules/example
import ../rules/formats
import ../rules/outcome { Outcome }
import ../rules/places { Place, Spot }
import ../rules/plan { Plan, UpgradeId }
import ../rules/roads { Road }
import ../rules/units { PlaceId, RoadId }

pub const storage_key = "timber-haul-plan"

// This goes up at each New or Open, and Undo and Redo put it back with the plan.
pub var edition = 0

data Version { plan: Plan, edition: Int }

var history = History<Version>.new(max_steps: 200)

// The place that was nudged, if that was the latest change.
var nudged: PlaceId? = none

// How many times the plan has been changed from another tab.
pub var outside_changes = 0

// Where earlier versions of the page kept the plan. It's only read.
live earlier = storage.slot(storage_key, example.plantation(), from_text: formats.read_plan)

// Only `:unsent` outlasts a crash.
live saved = storage.slot(
  storage_key,
  example.plantation(),
  from_text: formats.read_plan,
  area: :unsent,
  shows_notice: false,
  on.outside_change: note_outside_change(),
)

live has_saved = @saved.found is not none or @saved.is_unreadable

pub live plan = if @has_saved { @saved.value } else { @earlier.value }
live version = Version { plan: @plan, edition: @edition }
pub live costs = Outcome.of(@plan)

// Years are shown only once one of them isn't 1.
pub live latest_year = @plan.latest_year()
pub live is_dated = @latest_year > 1

pub live can_undo = @history.can_undo()
pub live can_redo = @history.can_redo()

pub live storage_problem: Text? = if @saved.has_failed {
  "This browser couldn't save your changes. Download the plan to keep them."
} else if @saved.is_unreadable or (not @has_saved and @earlier.is_unreadable) {
  "The plan that was saved in this browser couldn't be read, so this is the example. You can still get its text from Download."
} else {
  none
}

fn note_outside_change() {
  @history.clear()  // Undo here would erase the other tab's work.
  @nudged = none
  @outside_changes += 1
}

// An unsound plan wouldn't be read back, and the planner's work would be gone. Only a bug in a
// handler could make one, and then this stops that edit.
fn save(next: Plan) {
  require next.is_sound()

  // Unlike `set`, this won't erase what another tab saved while this one couldn't.
  @saved.change(it => it = next)
  @nudged = none
}

// Makes an edit, as one step that can be undone.
pub fn change(make_change: fn(edit Plan)) {
  var next = copy @version
  @history.change(edit next, it => make_change(edit it.plan))
  save(next.plan)
}

pub fn replace_with(other: Plan) {
  if other == @plan { return save(other) }
  change(it => it = other)
  @edition += 1
}

// Another tab may have removed the place in the middle of a drag, and then this does nothing.
pub fn change_place(id: PlaceId, make_change: fn(edit Place)) {
  change(it => if edit it.places.get(id) is some(place) { make_change(edit place) })
}

// A run of nudges to one place is a single step, so that a held key can't use up all of Undo.
pub fn nudge(id: PlaceId, spot: Spot) {
  if @nudged != id { @history.record(@version) }
  var next = copy @plan
  next.places[id].spot = spot
  save(next)
  @nudged = id
}

pub fn change_road(id: RoadId, make_change: fn(edit Road)) {
  change(it => make_change(edit it.roads[id]))
}

pub fn toggle(id: UpgradeId) { change(it => it.toggle(id)) }

pub fn step_back() {
  var next = copy @version
  if @history.undo(edit next) { restore(next) }
}

pub fn step_forward() {
  var next = copy @version
  if @history.redo(edit next) { restore(next) }
}

fn restore(next: Version) {
  save(next.plan)
  @edition = next.edition
}
