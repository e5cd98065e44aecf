// Whether the page is still gliding after a swipe. A finger that stops it isn't meant as a tap.
// presses.stet hands it the events.

// Not every browser says when a scroll ends.
const longest_gap = 200ms

// The browser took the last touch for itself. Other scrolls, as when the layout shifts, don't
// glide.
var was_swiped = false

pub fn is_gliding() -> Bool { glide.running }

action glide() {
  restart if running

  await sleep(longest_gap)
}

pub fn hear_pointer_cancel() { @was_swiped = true }
pub fn hear_pointer_up() { @was_swiped = false }

pub fn hear_scroll() {
  if @was_swiped { glide() }
}

pub fn hear_scroll_end() { glide.stop() }
