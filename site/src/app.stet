// Rafts of Bubbles, a race between two sea snails. The game itself is in rules/.
import icons { Icon }
import router
import widgets/dialog
import widgets/toasts
import ./chart_room { ChartRoom }
import ./dashboard { Dashboard }
import ./finish { Finish }
import ./game
import ./helm { Helm }
import ./help { Help }
import ./lagoon { Lagoon }
import ./lagoon_input
import ./link
import ./presses
import ./rules/journal { Journal }
import ./rules/own_lagoon { OwnLagoon }
import ./rules/race { Race, turns_to_sunset }
import ./rules/search
import ./rules/voyage { Voyage }
import ./voyages { Voyages }
import ./shelf
import ./sound

// No part of the page can hand the search other winds than the race's forecast.
claim never uses search.plan except [Race.plan]

// No part of the page can start a race in a lagoon without looking for its faults.
claim never uses Race.new except [Voyage.race, OwnLagoon.race]

// A race changes only by a trim or an Undo, unless it isn't under way or the player agrees to
// leave.
claim before game.record(journal) {
  Journal.with_players_trim returned journal
    or Journal.undone returned some(journal)
    or Journal.is_under_way returned false
    or dialog.confirm returned true
}

// A saved lagoon is only replaced or deleted after a yes.
claim never uses shelf.put except [shelf.place]
claim before shelf.place(_, _, may_replace) { not may_replace or dialog.confirm returned true }
claim before shelf.remove(_) { dialog.confirm returned true }

type Panel = voyages | chart_room | help

var panel: Panel? = none

live turn = game.race.turns_played + (if game.race.is_over() { 0 } else { 1 })

task guard_presses { presses.drop_strays() }

// A link that's pasted into an open tab changes its address without loading the page again.
task follow_links {
  restart on router.fragment()

  if not router.fragment().is_empty() {
    @panel = none
    link.follow(router.fragment())
  }
}

view Page() {
  <main class="dark" on.keydown={lagoon_input.run_command(event)}>
    <header>
      <hgroup>
        <h1>"Rafts of Bubbles"</h1>
        <p id="turn"><bdi>{game.venue.title()}</bdi>" · turn {@turn} of {turns_to_sunset}"</p>
      </hgroup>
      <button class="ghost" aria-label="Voyages" on.click={@panel = :voyages}>
        <Icon name={icons.map}/><span class="wide-only">"Voyages"</span>
      </button>
      <button class="ghost" aria-label="How to play" on.click={@panel = :help}>
        <Icon name={icons.life_buoy}/><span class="wide-only">"How to play"</span>
      </button>
      <button
        class="ghost icon"
        aria-label={if sound.is_on { "Mute" } else { "Unmute" }}
        on.click={sound.toggle()}
      >
        <Icon name={if sound.is_on { icons.volume_2 } else { icons.volume_x }}/>
      </button>
    </header>
    <Dashboard/>
    <div class="stage">
      <Lagoon/>
      if game.race.outcome() is some(outcome) {
        <Finish outcome={outcome} on.chart={@panel = :chart_room}/>
      }
    </div>
    <Helm/>
    if @panel == :voyages {
      <Voyages on.chart={@panel = :chart_room} on.close={@panel = none}/>
    }
    if @panel == :chart_room { <ChartRoom on.close={@panel = none}/> }
    if @panel == :help { <Help on.close={@panel = none}/> }
    <dialog.ConfirmDialog/>
    <toasts.ToastList/>
  </main>
}
