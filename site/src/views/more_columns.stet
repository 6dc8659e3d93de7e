// Says how many columns are scrolled out of sight on each side, if they don't all fit.
import browser
import icons { Icon }

pub view MoreColumns(count: Size) {
  var earlier = 0
  var later = 0

  // A column counts if any of it is hidden. Boxes may be out by part of a pixel.
  fn measure(lanes: Element) {
    frame = lanes.get_bounding_client_rect()
    boxes = lanes.query_selector_all(".rank").map(column => column.get_bounding_client_rect())
    @earlier = boxes.count(box => box.left < frame.left - 1.0)
    @later = boxes.count(box => box.right > frame.right + 1.0)
  }

  task watch {
    restart on count

    await next_draw()
    lanes = document.query_selector(".lanes") else return
    ResizeObserver(_ => measure(lanes)).observe(lanes)
    lanes.on_scroll(_ => measure(lanes))
  }

  <div class="more-columns" tabindex="-1">
    if @earlier > 0 {
      <button class="small" on.click={turn(-1.0)}>
        <Icon name={icons.arrow_left}/>{@earlier.with_noun("earlier column", "earlier columns")}
      </button>
    }
    if @later > 0 {
      <button class="small later" on.click={turn(1.0)}>
        {@later.with_noun("more column", "more columns")}<Icon name={icons.arrow_right}/>
      </button>
    }
  </div>
}

// Scrolls by half of what shows, so that no column is passed over.
fn turn(direction: F64) {
  lanes = document.query_selector(".lanes") else return
  lanes.scroll_by(left: direction * F64(lanes.client_width) / 2.0)
}
