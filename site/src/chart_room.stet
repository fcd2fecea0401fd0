// The dialog in which the player draws a lagoon.
import browser
import icons { Icon }
import widgets/dialog
import ./drawing
import ./easel { Easel }
import ./game
import ./particulars { Particulars }
import ./picture/marks
import ./picture/pen { Pen }
import ./rules/survey { Mark }

pub view ChartRoom(on.close) {
  <dialog.Dialog
    class="room"
    aria-label="Chart room"
    on.keydown={easel.press_key(event)}
    on.close={on.close()}
  >
    <header>
      <h2>"Chart room"</h2>
      <button
        class="ghost"
        disabled={not drawing.can_undo}
        data-allow-double-press=""
        on.click={drawing.undo()}
      >
        <Icon name={icons.undo_2}/><span class="roomy">"Undo"</span>
      </button>
      <button class="ghost" on.click={drawing.replace(game.start_as_draft())}>
        "Copy this race"
      </button>
      <button class="ghost" on.click={on.close()}>"Close"</button>
    </header>
    <Easel/>
    <div class="brushes" role="group" aria-label="Brushes">
      for mark in Mark.all {
        <button
          class="plain"
          aria-pressed={if mark == drawing.brush { "true" } else { "false" }}
          on.click={drawing.choose_brush(mark)}
        >
          <canvas aria-hidden="true" on.mount={await paint_sample(element, mark)}></canvas>
          {mark.label}
        </button>
      }
    </div>
    <Particulars/>
    <div class="verdict">
      <p id="verdict" role="status" class.fault={drawing.finding is not none}>
        if drawing.finding is some(finding) { {finding.fault.words} } else { "It's ready to sail." }
      </p>
    </div>
    <div class="orders">
      <button
        class="primary"
        disabled={drawing.lagoon is none}
        on.click={
          game.begin(:own(drawing.lagoon else return))
          on.close()
        }
      >
        <Icon name={icons.sailboat}/>"Sail it"
      </button>
    </div>
  </dialog.Dialog>
}

fn paint_sample(canvas: HTMLCanvasElement, mark: Mark) {
  // The canvas has no size until its dialog has opened.
  _ = await Window.next_frame()
  if Pen.on_blank(canvas) is some(pen) { marks.draw_sample(pen, mark) }
}
