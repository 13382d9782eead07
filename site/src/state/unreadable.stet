// The saved plans that can't be read. One of them may be the planner's only copy.
import page { StorageArea }
import storage
import ../rules/formats
import ./document { storage_key }

pub var texts = find()

live other_tabs = storage.watch(storage_key, on.outside_change: @texts = find())

// Before a slot saves over a text that it couldn't read, it copies that to a key that starts with
// its own. So this tab's edits only move the texts about.
fn find() -> List<Text> {
  var found = List<Text>()
  for area in [StorageArea.unsent, :local] {
    for key in Storage.keys(area).filter(one => one.starts_with(storage_key)) {
      text = Storage.get(area, key) else continue
      if formats.read_plan(text) is none and not found.has(text) { found.push(text) }
    }
  }

  found
}
