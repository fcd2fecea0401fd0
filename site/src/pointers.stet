// Which pointer counts, on either canvas. A canvas follows the latest one that pressed it, and a
// pinch is only for zooming.
import browser
import ./picture/layout { Point, Screen, origin }
import ./rules/hex { Cell }

// A press has to move this many pixels to become a drag, so that a shaky tap is still a tap.
const shake = 8.0

// Whether a second finger has landed, anywhere on the screen, since the first did. The browser
// cancels the fingers of most pinches, but only once they spread, and not if the first has slipped.
pub var has_second_finger = false

task count_fingers {
  window.on_pointerdown(event => @has_second_finger = not event.is_primary, capture: true)
}

// The latest press on a canvas, if there has been one.
pub type Grip {
  pointer: Int? = none,
  pressed_at: Point = origin,
  pub readonly at: Point = origin,
  pub readonly is_tap: Bool = false,
}

pub fn Grip.new() -> Grip { Grip {} }

// A press begins as a tap, and stays one until it's dragged.
pub fn Grip.of(press: PointerEvent) -> Grip {
  Grip { pointer: press.id, pressed_at: point_of(press), at: point_of(press), is_tap: true }
}

pub fn Grip.follow(edit self, event: PointerEvent) {
  @at = point_of(event)
  if @pressed_at.distance_to(@at) >= shake { @is_tap = false }
}

pub fn Grip.is_held_by(self, event: PointerEvent) -> Bool { @pointer == event.id }

// Of several fingers, only the latest to land counts. A mouse or a pen can aim without pressing.
pub fn Grip.ignores(self, event: PointerEvent) -> Bool { event.touch and not @is_held_by(event) }

// A drag with another finger on the screen is half of a pinch.
pub fn Grip.is_pinch(self) -> Bool { pointers.has_second_finger and not @is_tap }

fn point_of(event: PointerEvent) -> Point { Point { x: event.x, y: event.y } }

pub fn screen_for(event: PointerEvent) -> Screen {
  Screen { width: event.width, height: event.height }
}

pub fn cell_under(event: PointerEvent) -> Cell? { screen_for(event).cell_under(event.x, event.y) }
