// The draft's canvases, and the loop that redraws them.
import browser
import ./drawing
import ./easel_input as input
import ./picture/marks
import ./picture/pen { Pen, screen_of }
import ./picture/scenery
import ./pointers
import ./rules/chart { column_of }
import ./rules/hex { Cell }

// The scenery is too slow to follow a brush, so it's only repainted once a stroke has ended.
live settled = drawing.stroke_start else drawing.draft.survey
live chart = Frozen.of(@settled.chart())

pub view Easel() {
  task give_way_to_pinch {
    run while pointers.has_second_finger

    input.cancel()
  }

  // The room may have been closed in the middle of a stroke.
  task end_old_stroke { input.end_stroke() }

  <div class="easel">
    <div class="lagoon">
      <canvas
        aria-hidden="true"
        on.mount={await scenery.keep_painted(element, () => @chart)}
      ></canvas>
      <canvas
        id="draft"
        role="application"
        tabindex="0"
        autofocus
        aria-label="The draft"
        on.mount={await keep_drawn(element)}
        on.pointerdown={input.press(event)}
        on.pointermove={input.follow(event)}
        on.pointerup={input.lift(event)}
        on.pointercancel={input.cancel()}
        on.pointerleave={input.leave()}
        on.keydown.enter.prevent={input.press_by_key(event)}
        on.keydown.space.prevent={input.press_by_key(event)}
        on.keyup={if event.key is "Enter" | " " { input.lift_key() }}
        on.blur={input.lift_key()}
      ></canvas>
    </div>
    <p id="aim" class="sr-only" aria-live="polite">
      if input.aim is some(cell) { {describe(cell)} }
    </p>
  </div>
}

fn describe(cell: Cell) -> Text {
  is_blamed = drawing.finding is some(finding) and finding.cells.has(cell)
  "Column {column_of(cell)}, row {cell.r}: {drawing.draft.survey.at(cell).label}"
    + if is_blamed { ", at fault" } else { "" }
}

fn keep_drawn(canvas: HTMLCanvasElement) {
  loop {
    (draft, under, cell, screen) = (drawing.draft, @settled, input.aim, screen_of(canvas))
    if Pen.on_blank(canvas) is some(pen) {
      marks.draw_wet_paint(pen, under, draft.survey)
      marks.draw_shore_cells(pen, draft.survey)
      marks.draw_survey(pen, draft.survey)
      if drawing.finding is some(finding) { marks.draw_blame(pen, finding.cells) }
      if cell is some(aimed) { marks.draw_aim(pen, aimed) }
    }

    while (draft, under, cell, screen) == (drawing.draft, @settled, input.aim, screen_of(canvas)) {
      _ = await Window.next_frame()
    }
  }
}
