// Whether the page is still gliding after a swipe. A finger that stops it isn't meant as a tap.
import browser

// Not every browser says when a scroll ends.
const longest_gap = 200ms

// The browser took the last touch for itself. Other scrolls, as when the layout shifts, don't
// glide.
var was_swiped = false

pub fn is_gliding() -> Bool { glide.running }

action glide() {
  restart if running

  await sleep(longest_gap)
}

pub fn listen() {
  document.on_pointercancel(_ => @was_swiped = true, capture: true)
  document.on_pointerup(_ => @was_swiped = false, capture: true)
  document.on_scroll(_ => if @was_swiped { glide() }, capture: true)
  document.on_scrollend(_ => glide.stop(), capture: true)
}
