// A planner that routes each harvest by truck, and shows which road upgrades pay for themselves.
import page
import extra/panes { Pane, Panes }
import widgets/dialog
import widgets/shortcuts
import widgets/toasts
import widgets/tooltips
import ./clicks
import ./commands
import ./help { Help }
import ./map/map { MapFrame }
import ./panels/sidebar { Sidebar }
import ./panels/totals { Totals }
import ./state/document
import ./top_bar { TopBar }

// No handler can go round the check that a plan is sound before it's saved.
claim never uses Storage.set except [document.save]

// Only passing a click on may use browser.Navigation. A claim can't name that, but `Nav` covers it.
claim never uses Nav except [clicks.pass_on]

const layout = [Pane { label: "Map", least: 540 }, Pane { label: "Details", size: 410, least: 350 }]

view Page() {
  var is_narrow = window_is_narrow()
  var shows_help = false
  var keys = shortcuts.Listener()

  task follow_window {
    loop {
      await Window.wait_for(["resize"])
      if @is_narrow == window_is_narrow() { continue }
      leave_field()
      await next_draw()
      @is_narrow = window_is_narrow()
    }
  }

  task keep_last_entry {
    loop {
      await Window.wait_for(["beforeunload", "pagehide"])
      leave_field()
    }
  }

  <div
    class="app"
    class.stacked={@is_narrow}
    on.mount={clicks.keep_on_target()}
    on.keydown={
      if page.exists("option:focus") { return }  // An open list has its own use for keys.
      if @keys.press(event, commands.all) is some(chosen) { commands.run(chosen) }
    }
  >
    <TopBar on.help={@shows_help = true}/>
    if document.storage_problem is some(problem) {
      <p class="alert warning" role="alert">{problem}</p>
    }
    <main>
      if @is_narrow {
        <Board/>
        <Sidebar/>
      } else {
        <Panes panes={layout}>
          view pane(index) {
            if index == 0 { <Board/> } else { <Sidebar/> }
          }
        </Panes>
      }
    </main>
    if @shows_help { <Help on.close={@shows_help = false}/> }
    <dialog.ConfirmDialog/>
    <toasts.ToastList/>
    <tooltips.Tooltips/>
  </div>
}

// A field keeps its entry when it loses the focus, but not if it's just taken away.
fn leave_field() { Window.focus("map") }

fn window_is_narrow() -> Bool { Window.size().0 < 920 }

view Board() {
  <div class="board">
    <Totals/>
    <MapFrame/>
  </div>
}
