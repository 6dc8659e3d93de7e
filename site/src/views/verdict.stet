// How close the order comes to full mutual service, and an order that comes closer.
import icons { Icon }
import ../rules/amounts { dollars, percent }
import ../rules/search { gap, max_surveyed }
import ../rules/year { Year }
import ../searching
import ../showing
import ../state
import ./parts { OrderChips }

const bar_count = 40

pub view Verdict() {
  live misplaced = gap(showing.year.finals, showing.mutual.finals)
  live misplaced_in_all = gap(state.current.finals, state.mutual.finals)

  <section class="verdict" aria-label="How close this order comes">
    <div>
      <h2>
        "On the wrong teams"
        if state.books.has_several() and showing.period is some(at) {
          " in {state.books.periods[at].shown_name()}"
        }
      </h2>
      <p class="misplaced">{dollars(@misplaced)}</p>
      <p class="muted">
        "That's {percent(@misplaced, showing.year.books.total_cost())} of all costs, measured against a "
        "calculation that counts mutual service fully."
      </p>
    </div>
    <div class="survey" tabindex="-1">
      if searching.current_survey is some(surveyed) {
        <Ranking gaps={surveyed.tally.gaps} misplaced={@misplaced_in_all}/>
      } else if searching.surveys_only_if_asked {
        <SearchControls/>
      } else if searching.advice is :working {
        <p class="muted">"Ranking every order…"</p>
      }
    </div>
    <Suggestion/>
    if state.books.has_several() {
      <p class="muted together">
        "The rank, the suggestion and any search judge all periods together, by each "
        "team's total. On those totals, yours misplaces {dollars(@misplaced_in_all)}."
      </p>
    }
  </section>
}

view SearchControls() {
  <p class="muted">
    "With more than {max_surveyed} departments, trying every order takes a while. Until that's done, "
    "the suggestion improves on yours one move at a time, and a much closer order may exist."
  </p>
  <div class="row">
    if searching.try_every_order.running {
      <progress aria-label="Trying every order" max="100" value={searching.percent_done}></progress>
      <span class="muted">"{searching.percent_done}%"</span>
      <button on.click={searching.try_every_order.stop()}>"Stop"</button>
    } else {
      <button on.click={searching.try_every_order()}>
        <Icon name={icons.search}/>"Try every order"
      </button>
    }
  </div>
}

// A histogram of the allowed orders, by how much each puts on the wrong teams.
view Ranking(gaps: [Int], misplaced: Int) {
  live worst = gaps.max() else 0
  live counts = count_by_bar(gaps, @worst)

  rank = gaps.count(cents => cents < misplaced) + 1
  tallest = max(@counts.max() else 0, 1)

  <div class="ranking">
    <h2>
      "Yours ranks {rank.with_commas()} of {gaps.size.with_noun("allowed order", "allowed orders")}"
    </h2>
    <div class="histogram" role="img" aria-label="How many orders misplace each amount">
      for bar, count in @counts key bar {
        <span
          class.yours={bar == bar_of(misplaced, @worst)}
          style.height="{(count * 100).ceil_div(tallest)}%"
        ></span>
      }
    </div>
    <p class="axis"><span>"$0 on the wrong teams"</span><span>{dollars(@worst)}</span></p>
  </div>
}

fn bar_of(misplaced: Int, worst: Int) -> Int { misplaced * bar_count / (worst + 1) }

fn count_by_bar(gaps: [Int], worst: Int) -> List<Int> {
  var counts = List.filled(bar_count, 0)
  for cents in gaps { counts[bar_of(cents, worst)] += 1 }

  counts
}

view Suggestion() {
  <div class="suggestion" tabindex="-1">
    match searching.advice {
      :ready(some(better)) => <BetterOrder better={better}/>
      :ready(none) => <p class="settled">
        <Icon name={icons.circle_check}/>
        if searching.current_survey is none {
          "No single move comes closer."
        } else {
          "No order comes closer than yours."
        }
      </p>
      :working => <p class="row working" role="status">
        <span class="spinner"></span>"Working out the suggestion…"
      </p>
      :failed => <p class="row">
        "The search couldn't be run. Check your connection."
        <button on.click={searching.try_again()}>"Try again"</button>
      </p>
    }
  </div>
}

view BetterOrder(better: Year) {
  <h2>
    if searching.current_survey is none { "A closer order" } else { "The closest order" }
  </h2>
  <OrderChips year={better}/>
  <div class="row">
    <button class="primary" on.click={state.adopt(better)}>
      <Icon name={icons.arrow_left_right}/>"Use this order"
    </button>
    <span class="muted">
      "It misplaces {dollars(gap(better.finals, state.mutual.finals))}"
      if state.books.has_several() { " over all periods." } else { "." }
    </span>
  </div>
}
