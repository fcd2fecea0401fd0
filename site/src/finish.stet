// The card that says who won. It leaves the finish itself in view, and Undo within reach.
import ./game
import ./rules/race { Outcome }
import ./words

pub view Finish(outcome: Outcome) {
  rival = game.rival.snail

  <section aria-label="Result" class={outcome.name}>
    <h2>
      match outcome {
        :won => "Dinner is yours!"
        :lost => "{rival} dines tonight"
        :tied => "A table for two"
      }
    </h2>
    <p>{words.ending(game.race, rival)}</p>
    <div class="row">
      <button class.primary={outcome != :won} autofocus={outcome != :won} on.click={game.restart()}>
        "Race again"
      </button>
      if game.venue is :voyage(voyage) {
        <button
          class.primary={outcome == :won}
          autofocus={outcome == :won}
          on.click={game.begin(:voyage(voyage.next()))}
        >
          "Next voyage"
        </button>
      }
    </div>
  </section>
}
