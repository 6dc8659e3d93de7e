import browser
import site
import widgets/dialog
import widgets/shortcuts
import widgets/toasts
import ./rules/examples { Example }
import ./rules/spreadsheet { read_board }
import ./state
import ./views/details { Details }
import ./views/forms { OpenForm }
import ./views/largest_first { LargestFirst }
import ./views/parts { AskBeforeLeaving }
import ./views/periods { PeriodBar }
import ./views/verdict { Verdict }
import ./views/toolbar { Toolbar }
import ./views/columns { OrderBoard }

const config = site.Config { wasm: ["site/src/rules/full_search"] }

// An example or a file never takes the place of someone's own board unless they've agreed. Only the
// toolbar gets such a board, and it can only put one in by `replace_board`, which needs their
// consent.
claim never uses Example.board except [Toolbar, state.first_board]
claim never uses read_board except [Toolbar]

type Command = undo | redo

const commands = [
  shortcuts.Command { id: Command.undo, label: "Undo", keys: "mod+z" },
  shortcuts.Command { id: Command.redo, label: "Redo", keys: "mod+shift+z" },
]

fn run(command: Command) {
  match command {
    :undo => state.undo_change()
    :redo => state.redo_change()
  }
}

// After a reload, Stet keeps scrolling toward the old place until it gets there or hears a wheel, a
// key or a press. This page is whole once it's drawn, and if it's now shorter it never would.
//
// No setting turns that off, so as a workaround the page sends itself a wheel event, which scrolls
// nothing. If that stops working, this test in app.tests fails: "a reload that makes the page
// shorter doesn't hold it at its foot".
task stop_restoring_scroll {
  await next_draw()
  _ = await Window.next_frame()
  _ = await window.dispatch_event(Event("wheel"))
}

view Page() {
  var listener = shortcuts.Listener()
  live has_costs = state.books.total_cost() > 0

  // So many teams stand taller than the columns, which leaves room there for the verdict.
  live has_many_teams = state.roster.teams.size > 6

  <main class="page" on.keydown={if @listener.press(event, commands) is some(id) { run(id) }}>
    <header class="masthead">
      <hgroup>
        <h1>"Shared Cost Order Board"</h1>
        <p>"Each support department passes its costs to the right. The order decides who pays."</p>
      </hgroup>
      <Toolbar/>
    </header>
    if state.is_unreadable {
      <p class="alert warning" role="alert">
        "The saved board couldn't be read, so this is an earlier one, or the example."
      </p>
    }
    if state.is_unsaved {
      <p class="alert danger unsaved" role="alert">
        "This browser couldn't save your latest changes, and a reload will lose them. "
        "Use Save CSV to keep them."
      </p>
      <AskBeforeLeaving/>
    }
    <PeriodBar>
      if not state.roster.departments.is_empty() { <LargestFirst/> }
    </PeriodBar>
    if not state.roster.departments.is_empty() {
      <OrderBoard>
        if @has_costs and @has_many_teams { <Verdict/> }
      </OrderBoard>
    }
    if @has_costs {
      if not @has_many_teams { <Verdict/> }
    } else {
      <div class="empty">
        <h2>"There are no costs to pass on yet"</h2>
        <p>
          "Add the teams that sell policies first, and then each department with its cost and its users."
        </p>
      </div>
    }
    <Details has_costs={@has_costs}/>
    <OpenForm/>
    <dialog.ConfirmDialog/>
    <toasts.ToastList/>
  </main>
}
