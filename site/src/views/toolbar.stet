import icons { Icon }
import widgets/menus
import widgets/toasts
import ../rules/examples { Example }
import ../state

pub view Toolbar() {
  <div class="row toolbar">
    <button class="ghost" disabled={not state.can_undo} on.click={state.undo_change()}>
      <Icon name={icons.undo_2}/>"Undo"
    </button>
    <button class="ghost" disabled={not state.can_redo} on.click={state.redo_change()}>
      <Icon name={icons.redo_2}/>"Redo"
    </button>
    <menus.Menu class="ghost">
      view label() { "Start from" <Icon name={icons.chevron_down}/> }
      for example in Example.all {
        <menus.MenuItem on.click={start_from(example)}>{example.title}</menus.MenuItem>
      }
    </menus.Menu>
  </div>
}

fn start_from(example: Example) {
  if state.adopt(example.board()) { toasts.show("Undo brings back the board that you had.") }
}
