// The card that says who won. It leaves the finish itself in view, and Undo within reach.
import ./game
import ./rules/race { Outcome }
import ./words

pub view Finish(outcome: Outcome, on.chart) {
  rival = game.rival.snail

  <section aria-label="Result" class={outcome.name}>
    <h2>
      match outcome {
        :won => "Dinner is yours!"
        :lost => "{rival} dines tonight"
        :tied => "A table for two"
      }
    </h2>
    <p>{words.ending(game.race, rival)}</p>
    <div class="row">
      <button class.primary={outcome != :won} autofocus={outcome != :won} on.click={game.restart()}>
        "Race again"
      </button>
      <button
        class.primary={outcome == :won}
        autofocus={outcome == :won}
        on.click={
          if game.venue is :voyage(voyage) {
            game.begin(:voyage(voyage.next()))
          } else {
            on.chart()
          }
        }
      >
        if game.venue is :voyage(_) { "Next voyage" } else { "Chart room" }
      </button>
    </div>
  </section>
}
