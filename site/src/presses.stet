// Drops the second half of a double press, if the first put something else under it.
import browser
import ./picture/layout { Point }

// A double press has its second half within this time, and this many pixels, of the first's
// release.
const double_press_time = 500ms
const same_spot = 24.0

// Where a press was let go, and what was there before the page acted on it.
data Release { at: Point, over: Element, expired_at: F64? = none }

var last_release: Release? = none
var is_dropping = false

// For as long as the task that calls this runs, it hears each press before the rest of the page.
pub fn drop_strays() {
  window.on_pointerdown(event => begin(event), capture: true)
  window.on_pointerup(event => release(event), capture: true)
  window.on_mousedown(event => drop_if_stray(event), capture: true)
  window.on_click(event => drop_if_stray(event), capture: true)
}

fn spot_of(event: browser.PointerEvent) -> Point { Point { x: event.client_x, y: event.client_y } }

// A button counts as one thing, though its icon or its words may change.
fn thing_at(spot: Point) -> Element? {
  element = try document.element_from_point(spot.x, spot.y)
  button: Element? = element.closest("button")
  button else element
}

// Whether this is the second half of a double press whose first half put something else under it,
// as opening or closing a dialog does. Stet drops the click of such a press, but the canvases act
// on pointer events.
fn is_stray(event: browser.PointerEvent) -> Bool {
  first = @last_release else return false
  if first.expired_at is some(time) and event.time_stamp > time { return false }
  spot_of(event).distance_to(first.at) <= same_spot
    and not first.over.is_same_node(thing_at(first.at))
}

fn begin(event: browser.PointerEvent) {
  @is_dropping = is_stray(event)
  if @is_dropping { event.stop_propagation() }
}

fn release(event: browser.PointerEvent) {
  if @is_dropping { return event.stop_propagation() }
  at = spot_of(event)
  remember(Release { at, over: thing_at(at) else return })
}

// A busy page may hear of a press only after this timer, though it was made before. So the release
// is kept, with the time by the clock that stamps events. That one can't do the timing itself,
// since it doesn't follow a test's clock.
action remember(latest: Release) {
  restart if running

  @last_release = latest
  await sleep(double_press_time)
  @last_release = Release { ..latest, expired_at: Event("expiry").time_stamp }
}

// A key's click has no count, and is no part of a press.
fn drop_if_stray(event: MouseEvent) {
  if @is_dropping and event.detail > 0 {
    event.stop_propagation()
    event.prevent_default()
  }
}
