// The page's title, and the buttons that act on the whole plan.
import icons { Icon }
import ./files { FileButtons }
import ./state/document

pub view TopBar(on.help) {
  <header class="dark">
    <h1><Icon name={icons.tree_pine}/>"Timber Haul Road Planner"</h1>
    <FileButtons/>
    <button
      class="ghost icon"
      aria-label="Undo"
      data-tip="Undo"
      disabled={not document.can_undo}
      on.click={document.step_back()}
    >
      <Icon name={icons.undo_2}/>
    </button>
    <button
      class="ghost icon"
      aria-label="Redo"
      data-tip="Redo"
      disabled={not document.can_redo}
      on.click={document.step_forward()}
    >
      <Icon name={icons.redo_2}/>
    </button>
    <button class="ghost icon" aria-label="Help" data-tip="Help" on.click={on.help()}>
      <Icon name={icons.circle_question_mark}/>
    </button>
  </header>
}
