// The tabs below the board.
import widgets/tabs
import ./comparison { Comparison }
import ./figures { Figures }
import ./printout { Printout }
import ./trace { Trace }

table Detail | title: Str {
  figures    | "Costs and usage"
  trace      | "Trace"
  comparison | "Comparison"
  statements | "Statements"
}

var selected = Detail.trace

// Until there are costs to pass on, there's nothing to see but the figures.
pub view Details(has_costs: Bool) {
  live offered = Detail.all.filter(detail => has_costs or detail == :figures)

  task stay_on_figures {
    run while not has_costs
    @selected = :figures
  }

  <section class="details">
    <tabs.Tabs
      id="details"
      aria-label="Details"
      items={@offered}
      selected={@selected}
      on.select={@selected = value}
    >
      view label(detail) { {detail.title} }
    </tabs.Tabs>
    <tabs.Panel id="details" class="panel">
      match @selected {
        :figures => <Figures/>
        :trace => <Trace/>
        :comparison => <Comparison/>
        :statements => <Printout/>
      }
    </tabs.Panel>
  </section>
}
