// Rafts of Bubbles, a race between two sea snails. The game itself is in rules/.
import ./dashboard { Dashboard }
import ./finish { Finish }
import ./game
import ./helm { Helm }
import ./lagoon { Lagoon }
import ./rules/voyage { turns_to_sunset }

live turn = game.race.turns_played + (if game.race.is_over() { 0 } else { 1 })

view Page() {
  <main class="dark">
    <header>
      <hgroup>
        <h1>"Rafts of Bubbles"</h1>
        <p id="turn">"{game.voyage.title} · turn {@turn} of {turns_to_sunset}"</p>
      </hgroup>
    </header>
    <Dashboard/>
    <div class="stage">
      <Lagoon/>
      if game.race.outcome() is some(outcome) { <Finish outcome={outcome}/> }
    </div>
    <Helm/>
  </main>
}
