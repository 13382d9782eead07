// The edits that add things to the map or take them off it.
import widgets/toasts
import ../rules/plan { Item }
import ./document
import ./viewing

pub fn delete_selected() {
  item = viewing.selected else return
  toasts.show(farewell(item))
  viewing.select(none)
  document.change(it => it.remove(item))
}

fn farewell(item: Item) -> Text {
  match item {
    :road(id) => "Deleted {document.plan.roads[id].name}."
    :place(id) => {
      roads = document.plan.neighbors(id).size
      with_roads = if roads == 0 { "" } else { " and {roads.with_noun("road", "roads")}" }
      "Deleted {document.plan.places[id].name}{with_roads}."
    }
  }
}
