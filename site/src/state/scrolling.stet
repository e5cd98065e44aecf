// Whether the page is still gliding after a swipe. A finger that stops it isn't meant as a tap.
import browser

// Not every browser says when a scroll ends.
const longest_gap_ms = 200.0

var last_moved: F64? = none

pub fn is_gliding(now: F64) -> Bool { @last_moved is some(then) and now - then < longest_gap_ms }

task follow_scrolls {
  document.on_scroll(event => @last_moved = event.time_stamp, capture: true)
  document.on_scrollend(_ => @last_moved = none, capture: true)
  await sleep(forever)
}
