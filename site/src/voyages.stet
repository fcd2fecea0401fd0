// The dialog for choosing a race.
import browser
import icons { Icon }
import widgets/dialog
import ./game
import ./logbook
import ./picture/pen { Pen }
import ./picture/scenery
import ./rules/voyage { Voyage }

pub view Voyages(on.chart, on.close) {
  <dialog.Dialog class="voyages" aria-label="Voyages" on.close={on.close()}>
    <header class="row">
      <h2>"Voyages"</h2>
      <button class="primary end" on.click={on.chart()}>
        <Icon name={icons.pencil_ruler}/>"Chart room"
      </button>
      <button class="ghost" on.click={on.close()}>"Close"</button>
    </header>
    <div class="charts">
      for voyage in Voyage.all {
        <button
          class="plain chart"
          aria-current={if game.venue == :voyage(voyage) { "true" } else { "false" }}
          on.click={
            game.begin(:voyage(voyage))
            on.close()
          }
        >
          <canvas aria-hidden="true" on.mount={await paint_chart(element, voyage)}></canvas>
          <strong>{voyage.title}</strong>
          <span class="rival">"Against {voyage.rival.name} {voyage.rival.snail}"</span>
          <small>{voyage.blurb}</small>
          if logbook.fewest_turns(voyage) is some(turns) {
            <span class="record">"Won in {turns} turns"</span>
          }
        </button>
      }
    </div>
  </dialog.Dialog>
}

fn paint_chart(canvas: HTMLCanvasElement, voyage: Voyage) {
  // The canvas has no size until its dialog has opened.
  _ = await Window.next_frame()
  if Pen.on_blank(canvas) is some(pen) { scenery.paint(pen, voyage.race(0).sea.chart) }
}
