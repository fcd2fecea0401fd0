// The draft's canvases, and painting on them.
import browser
import widgets/shortcuts { Command, Listener }
import ./arrows { Arrow, aiming_commands }
import ./drawing
import ./picture/layout { Point, Screen }
import ./picture/marks
import ./picture/pen { Pen, screen_of }
import ./picture/scenery
import ./presses
import ./rules/chart { column_of }
import ./rules/hex { Cell }
import ./rules/survey { Mark }

// What's drawing a stroke: a pointer, which was last at this point, or a key that's held down.
type Painter = pointer(id: Int, at: Point) | key

pub type Order = aim(Arrow) | choose(Mark) | undo

pub live commands: List<Command<Order>> = aiming_commands(arrow => Order.aim(arrow))
  + [Command { id: Order.undo, label: "Undo", keys: "u" }]
  + Mark.all.map(mark => Command { id: Order.choose(mark), label: mark.label, keys: key_for(mark) })

var painter: Painter? = none
var aim: Cell? = none
var listener = Listener()

// The scenery is too slow to follow a brush, so it's only repainted once a stroke has ended.
live settled = drawing.stroke_start else drawing.draft.survey
live chart = Frozen.of(@settled.chart())

pub view Easel() {
  task give_way_to_pinch {
    run while presses.has_second_finger

    cancel()
  }

  <div class="easel">
    <div class="sheet">
      <canvas
        aria-hidden="true"
        on.mount={await scenery.keep_painted(element, () => @chart)}
      ></canvas>
      <canvas
        id="draft"
        role="application"
        tabindex="0"
        autofocus
        aria-label="The draft"
        on.mount={await keep_drawn(element)}
        on.pointerdown={press(event)}
        on.pointermove={follow(event)}
        on.pointerup={if @painter is some(:pointer(id, _)) and id == event.id { lift() }}
        on.pointercancel={cancel()}
        on.pointerleave={@aim = none}
        on.keydown.enter.prevent={press_by_key(event)}
        on.keydown.space.prevent={press_by_key(event)}
        on.keyup={if event.key is "Enter" | " " { lift_key() }}
        on.blur={lift_key()}
      ></canvas>
    </div>
    <p id="aim" class="sr-only" aria-live="polite">
      if @aim is some(cell) { {describe(cell)} }
    </p>
  </div>
}

fn describe(cell: Cell) -> Text {
  is_blamed = drawing.finding is some(finding) and finding.cells.has(cell)
  "Column {column_of(cell)}, row {cell.r}: {drawing.draft.survey.at(cell).label}"
    + if is_blamed { ", at fault" } else { "" }
}

fn key_for(mark: Mark) -> shortcuts.Keys { "{Int(mark) + 1}" }

// These keys work anywhere in the room but its fields.
pub fn press_key(event: KeyEvent) {
  match @listener.press(event, @commands) else return {
    :aim(arrow) => move_aim(arrow)
    :choose(mark) => drawing.choose_brush(mark)
    :undo => drawing.undo()
  }
}

fn move_aim(arrow: Arrow) {
  cell = arrow.next_to(@aim else drawing.draft.survey.cells_with(:players_snail)[0])
  @aim = cell
  if @painter == :key { drawing.paint([cell]) }
  Window.focus("draft")
}

fn press_by_key(event: KeyEvent) {
  if event.repeat { return }
  cell = @aim else return
  @painter = Painter.key
  drawing.begin_stroke()
  drawing.paint([cell])
}

fn lift_key() {
  if @painter == :key { lift() }
}

fn screen_for(event: PointerEvent) -> Screen { Screen { width: event.width, height: event.height } }

fn press(event: PointerEvent) {
  if event.button != 0 or presses.has_second_finger { return }
  @painter = Painter.pointer(event.id, Point { x: event.x, y: event.y })
  drawing.begin_stroke()
  follow(event)
}

fn follow(event: PointerEvent) {
  @aim = screen_for(event).cell_under(event.x, event.y)
  if @painter is some(:pointer(id, last)) and id == event.id {
    at = Point { x: event.x, y: event.y }
    drawing.paint(screen_for(event).cells_along(last, at))
    @painter = Painter.pointer(id, at)
  }
}

fn lift() {
  @painter = none
  drawing.end_stroke()
}

// The touch has become a pinch, or was interrupted, so it wasn't meant to paint.
fn cancel() {
  @painter = none
  drawing.cancel_stroke()
}

fn keep_drawn(canvas: HTMLCanvasElement) {
  // The room may have been closed in the middle of a stroke.
  lift()
  loop {
    (draft, under, cell, screen) = (drawing.draft, @settled, @aim, screen_of(canvas))
    if Pen.on_blank(canvas) is some(pen) {
      marks.draw_wet_paint(pen, under, draft.survey)
      marks.draw_shore_cells(pen, draft.survey)
      marks.draw_survey(pen, draft.survey)
      if drawing.finding is some(finding) { marks.draw_blame(pen, finding.cells) }
      if cell is some(aimed) { marks.draw_aim(pen, aimed) }
    }

    while (draft, under, cell, screen) == (drawing.draft, @settled, @aim, screen_of(canvas)) {
      _ = await Window.next_frame()
    }
  }
}
