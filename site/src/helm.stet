// The strip below the lagoon: what to do next, and the buttons that do it.
import browser
import icons { Icon }
import ./game
import ./rules/passage { Passage }
import ./rules/trim { Trim, full_raft }
import ./words

live rival = game.rival.snail
live passage = in_words(game.outlook)
live untrimmed_passage = in_words(game.untrimmed_outlook)

fn in_words(outlook: Passage?) -> Text {
  outlook.map(it => words.players_passage(game.race.sea, it, @rival)) else ""
}

fn verb(trim: Trim) -> Text {
  match trim {
    :add(_) => "Add"
    :move(_, _) => "Move"
    :pop(_) => "Pop"
  }
}

fn headline() -> Text {
  match game.phase {
    :rivals_trim => "{@rival} is reading the forecast…"
    :players_trim => prompt()
    :sailing => "You {@passage}."
    :finished => "The race is over."
  }
}

fn prompt() -> Text {
  if game.lined_up is some(trim) { return "{verb(trim)} it, and you {@passage}." }
  if game.hand.held is not none { return "Choose a ring to move this bubble to." }
  if game.is_hemmed_in { return "You have no room to trim, so you can only drift." }
  if game.race.sea.player.size() >= full_raft {
    return "Your raft is full. Pick up a bubble to move or pop it."
  }

  "Choose a ring to add a bubble, or pick one up to move or pop it."
}

fn detail() -> Text {
  if game.phase != :players_trim { return "" }
  if game.race.turns_played == 0 { return hint() }
  "{hint()} As you are, you'd {@untrimmed_passage}."
}

fn hint() -> Text {
  if game.hand.held is not none {
    return "Choose a ring to move it, the bubble again to pop it, or open water to put it back."
  }

  news = game.rivals_plan.map(plan => words.rivals_trim(plan, @rival)) else ""
  if game.race.turns_played > 0 { return news }
  "The wider you are across the wind, the further you sail. {news}"
}

pub view Helm() {
  var scale = 1.0

  // The words' room is fixed, so lines that are too long for it are set smaller until they fit.
  task fit_words {
    restart on headline(), detail()

    loop {
      for twentieths in reverse 10..=20 {
        @scale = F64(twentieths) / 20.0
        await next_draw()
        box = document.element("div.words")
        if box.scroll_height <= box.client_height { break }
      }

      await Window.wait_for(["resize"])
    }
  }

  <footer>
    <div class="words" role="status" style.--scale="{@scale}">
      <p id="headline">{headline()}</p>
      <p id="detail">{detail()}</p>
    </div>
    <div class="buttons">
      if game.lined_up is some(trim) {
        <button class="primary" on.click={game.sail(trim)}>"{verb(trim)} it"</button>
      } else if game.is_hemmed_in {
        <button class="primary" on.click={game.sail(none)}>"Drift"</button>
      }
      <button disabled={not game.can_undo} on.click={game.undo()}>
        <Icon name={icons.undo_2}/>"Undo"
      </button>
      <button disabled={not game.can_undo} on.click={game.restart()}>
        <Icon name={icons.rotate_ccw}/>"Restart"
      </button>
    </div>
  </footer>
}
