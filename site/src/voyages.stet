// The dialog for choosing a race.
import browser
import icons { Icon }
import storage
import widgets/dialog
import ./drawing
import ./game
import ./logbook
import ./picture/marks
import ./picture/pen { Pen, paint_once }
import ./picture/scenery
import ./rules/draft { Draft }
import ./rules/packed { pack }
import ./rules/survey { Survey }
import ./rules/voyage { Voyage }
import ./shelf

pub view Voyages(on.chart, on.close) {
  <dialog.Dialog class="voyages" aria-label="Voyages" on.close={on.close()}>
    <header class="row">
      <h2>"Voyages"</h2>
      <button class="primary end" on.click={on.chart()}>
        <Icon name={icons.pencil_ruler}/>"Chart room"
      </button>
      <button class="ghost" on.click={on.close()}>"Close"</button>
    </header>
    <div class="charts">
      for voyage in Voyage.all {
        <button
          class="plain chart"
          aria-current={if game.venue == :voyage(voyage) { "true" } else { "false" }}
          on.click={
            game.begin(:voyage(voyage))
            on.close()
          }
        >
          <canvas
            aria-hidden="true"
            on.mount={
              await paint_once(element, pen => scenery.paint(pen, voyage.survey(0).chart()))
            }
          ></canvas>
          <strong>{voyage.title}</strong>
          <span class="rival">"Against {voyage.rival.name} {voyage.rival.snail}"</span>
          <small>{voyage.blurb}</small>
          <Record turns={logbook.fewest_turns(voyage)}/>
        </button>
      }
    </div>
    <Shelf on.chart={on.chart()} on.close={on.close()}/>
  </dialog.Dialog>
}

view Shelf(on.chart, on.close) {
  var lagoons = shelf.lagoons()
  live other_tabs = storage.watch(shelf.prefix, on.outside_change: @lagoons = shelf.lagoons())

  action delete(name: Text) {
    skip if running

    await shelf.delete(name)
    @lagoons = shelf.lagoons()
  }

  <h3>"Your shelf " <small>"{@lagoons.size} of {shelf.places}"</small></h3>
  if @lagoons.is_empty() {
    <p class="muted">"Lagoons that you save in the chart room are kept here."</p>
  }
  <div id="shelf" tabindex="-1">
    for lagoon in @lagoons key lagoon.name {
      <div class="shelved">
        <button
          class="plain chart"
          aria-current={if game.venue == :own(lagoon) { "true" } else { "false" }}
          on.click={
            game.begin(:own(lagoon))
            on.close()
          }
        >
          <canvas
            aria-hidden="true"
            key={pack(lagoon)}
            on.mount={await paint_once(element, pen => paint_survey(pen, lagoon.survey))}
          ></canvas>
          <strong>{lagoon.name}</strong>
          <span class="rival">
            "Against {lagoon.rival.name} {lagoon.rival.snail}"
            if lagoon.is_foggy { ", in fog" }
          </span>
          <Record turns={logbook.fewest_turns_in(lagoon)}/>
        </button>
        <button
          class="ghost"
          aria-label="Edit {lagoon.name}"
          on.click={
            drawing.replace(Draft.of(lagoon))
            on.chart()
          }
        >
          "Edit"
        </button>
        <button class="ghost" aria-label="Delete {lagoon.name}" on.click={delete(lagoon.name)}>
          "Delete"
        </button>
      </div>
    }
  </div>
}

view Record(turns: Int?) {
  if turns is some(fewest) {
    <span class="record">"Won in {fewest.with_noun("turn", "turns")}"</span>
  }
}

// Two of the player's lagoons may differ only in their bubbles, so this shows those too.
fn paint_survey(pen: Pen, survey: Survey) {
  scenery.paint(pen, survey.chart())
  marks.draw_survey(pen, survey)
}
