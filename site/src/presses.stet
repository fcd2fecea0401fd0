// What a press means, given the others round it. This hears each one before the rest of the page.
import browser

// Whether a second finger has landed, anywhere on the screen, since the first did. The browser
// cancels the fingers of most pinches, but only once they spread, and not if the first has slipped.
pub var has_second_finger = false

task listen {
  window.on_pointerdown(event => @has_second_finger = not event.is_primary, capture: true)
}
