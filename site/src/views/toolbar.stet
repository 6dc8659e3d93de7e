import browser
import icons { Icon }
import uploads
import widgets/menus
import widgets/toasts
import ../consent
import ../notices { show_error }
import ../rules/direction { set_apart }
import ../rules/examples { Example }
import ../rules/entries { Refusal }
import ../rules/ledger { write_charges }
import ../rules/spreadsheet { OpenedFile, read_board, write_board }
import ../showing
import ../state

// The largest board takes under 100 kilobytes.
const max_file_bytes = 200_000

pub view Toolbar() {
  claim never uses state.adopt except [state.replace_board]

  <div class="row toolbar">
    <button class="ghost" disabled={not state.can_undo} on.click={state.undo_change()}>
      <Icon name={icons.undo_2}/>"Undo"
    </button>
    <button class="ghost" disabled={not state.can_redo} on.click={state.redo_change()}>
      <Icon name={icons.redo_2}/>"Redo"
    </button>
    <menus.Menu class="ghost">
      view label() { "Start from" <Icon name={icons.chevron_down}/> }
      for example in Example.all {
        <menus.MenuItem on.click={start_from(example)}>{example.title}</menus.MenuItem>
      }
    </menus.Menu>
    <uploads.FileButton
      class="ghost"
      accept=".csv"
      multiple={false}
      on.files={for file in value { open_file(file) }}
    >
      <Icon name={icons.folder_open}/>"Open CSV"
    </uploads.FileButton>
    <button class="ghost" on.click={save_file()}><Icon name={icons.download}/>"Save CSV"</button>
    <button class="ghost" on.click={save_charges()}>
      <Icon name={icons.receipt_text}/>"Save charges"
    </button>
  </div>
}

action start_from(example: Example) {
  skip if running

  if example.year() == state.current { return }
  agreed = await consent.for_example(example) else return
  if state.replace_board(agreed) { toasts.show("Undo brings back the board that you had.") }
}

fn save_file() {
  Files.download(File([write_board(state.current)], "shared-costs.csv"))
}

fn save_charges() {
  Files.download(File([write_charges(showing.year)], "charges.csv"))
}

action open_file(file: File) {
  queue if running

  name = set_apart(Files.name(file))
  opened = await read_file(file) catch refusal {
    show_error("{name} wasn't opened. {refusal.reason}")
    return
  }

  agreed = await consent.for_file(opened) else return
  if state.replace_board(agreed) {
    showing.choose(none)
    toasts.show("Opened {name}.", kind: :success)
  }
}

fn read_file(file: File) -> OpenedFile {
  if Files.size(file) > max_file_bytes { fail Refusal { reason: "It's too large to be a board." } }
  text = await Files.read_text(file) else fail Refusal { reason: "It isn't UTF-8 text." }
  read_board(text)
}
