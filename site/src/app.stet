import widgets/shortcuts
import widgets/toasts
import ./state
import ./views/trace { Trace }
import ./views/verdict { Verdict }
import ./views/toolbar { Toolbar }
import ./views/columns { OrderBoard }

type Command = undo | redo

const commands = [
  shortcuts.Command { id: Command.undo, label: "Undo", keys: "mod+z" },
  shortcuts.Command { id: Command.redo, label: "Redo", keys: "mod+shift+z" },
]

fn run(command: Command) {
  match command {
    :undo => state.undo_change()
    :redo => state.redo_change()
  }
}

view Page() {
  var listener = shortcuts.Listener()

  <main class="page" on.keydown={if @listener.press(event, commands) is some(id) { run(id) }}>
    <header class="masthead">
      <hgroup>
        <h1>"Shared Cost Order Board"</h1>
        <p>"Each support department passes its costs to the right. The order decides who pays."</p>
      </hgroup>
      <Toolbar/>
    </header>
    if state.is_unreadable {
      <p class="alert warning" role="alert">
        "The saved board couldn't be read, so this is the example."
      </p>
    }
    <OrderBoard/>
    <Verdict/>
    <section class="panel"><Trace/></section>
    <toasts.ToastList/>
  </main>
}
