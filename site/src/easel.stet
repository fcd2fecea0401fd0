// The draft's canvases, and painting on them.
import browser
import ./drawing
import ./picture/layout { Point, Screen }
import ./picture/marks
import ./picture/pen { Pen, screen_of }
import ./picture/scenery
import ./rules/hex { Cell }

// The pointer that's drawing a stroke, and where it last was.
data Painter { id: Int, at: Point }

var painter: Painter? = none
var aim: Cell? = none

live chart = Frozen.of(drawing.draft.survey.chart())

pub view Easel() {
  <div class="easel">
    <div class="sheet">
      <canvas aria-hidden="true" on.mount={await scenery.keep_painted(element, () => @chart)}></canvas>
      <canvas
        id="draft"
        role="application"
        tabindex="0"
        autofocus
        aria-label="The draft"
        on.mount={await keep_drawn(element)}
        on.pointerdown={press(event)}
        on.pointermove={follow(event)}
        on.pointerup={if @painter?.id == event.id { lift() }}
        on.pointercancel={cancel()}
        on.pointerleave={@aim = none}
      ></canvas>
    </div>
  </div>
}

fn screen_for(event: PointerEvent) -> Screen { Screen { width: event.width, height: event.height } }

// Of several fingers only the latest to land paints, as in a race.
fn press(event: PointerEvent) {
  if event.button != 0 { return }
  @painter = Painter { id: event.id, at: Point { x: event.x, y: event.y } }
  drawing.begin_stroke()
  follow(event)
}

fn follow(event: PointerEvent) {
  @aim = screen_for(event).cell_under(event.x, event.y)
  if @painter is some(last) and last.id == event.id {
    at = Point { x: event.x, y: event.y }
    drawing.paint(screen_for(event).cells_along(last.at, at))
    @painter = Painter { id: event.id, at }
  }
}

fn lift() {
  @painter = none
  drawing.end_stroke()
}

// The browser has taken the fingers over, as it does for a pinch, so they weren't meant to paint.
fn cancel() {
  @painter = none
  drawing.cancel_stroke()
}

fn keep_drawn(canvas: HTMLCanvasElement) {
  loop {
    (draft, cell, screen) = (drawing.draft, @aim, screen_of(canvas))
    if Pen.on_blank(canvas) is some(pen) {
      marks.draw_shore_cells(pen, draft.survey)
      marks.draw_survey(pen, draft.survey)
      if drawing.finding is some(finding) { marks.draw_blame(pen, finding.cells) }
      if cell is some(aimed) { marks.draw_aim(pen, aimed) }
    }

    while (draft, cell, screen) == (drawing.draft, @aim, screen_of(canvas)) {
      _ = await Window.next_frame()
    }
  }
}
