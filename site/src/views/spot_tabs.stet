// The row of spots, which slides sideways in a window that's too narrow for it.
import browser
import widgets/tabs
import ../matches
import ../playback
import ../rules/spots { Spot }
import ../setup
import ./resizes
import ./scoreboard { MatchCount }
import ./stars { StarCount }

// This moves only the row. The browser's own `scroll_into_view` would move the page too.
action slide_to_chosen_tab() {
  restart if running

  _ = await Window.next_frame()
  row = document.get_element_by_id("spots") else return
  chosen = row.query_selector("[aria-selected=true]") else return
  (outer, inner) = (row.get_bounding_client_rect(), chosen.get_bounding_client_rect())
  if inner.left < outer.left {
    row.scroll_by(left: (inner.left - outer.left).floor())
  } else if inner.right > outer.right {
    row.scroll_by(left: (inner.right - outer.right).ceil())
  }
}

// The tabs don't report a tap or a key that chooses the same spot again, or let a tap bubble.
fn follow_presses(row: HTMLElement) {
  row.on_click(_ => slide_to_chosen_tab(), capture: true)
  row.on_keydown(_ => slide_to_chosen_tab(), capture: true)
}

// A tab that's chosen takes the focus, and the browser scrolls the page to whatever has that.
action hold_page_still() {
  restart if running

  top = window.scroll_y
  await next_draw()
  window.scroll_to(top: top)
}

pub view SpotTabs() {
  // A count of matches won and lost can make a tab wider.
  live finished_count = matches.all.count((_, played) => played.is_over())

  task follow_choice {
    restart on setup.shot.spot, playback.showing_count, resizes.count, @finished_count

    slide_to_chosen_tab()
  }

  <tabs.Tabs
    id="spots"
    aria-label="Free kicks"
    items={Spot.all}
    selected={setup.shot.spot}
    on.select={
      hold_page_still()
      playback.back_to_setup()
      setup.go_to(value)
    }
    on.mount={follow_presses(element)}
  >
    view label(spot) {
      <span>{spot.title}<MatchCount spot={spot}/></span>
      <StarCount spot={spot}/>
    }
  </tabs.Tabs>
}
