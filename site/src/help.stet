// The dialog that explains the game.
import browser
import widgets/dialog
import widgets/shortcuts
import ./easel_input
import ./hand { Hand }
import ./lagoon_input
import ./lessons { Lesson, lessons }
import ./picture/guides { Guides }
import ./picture/layout { origin }
import ./picture/pen { Pen, paint_once }
import ./picture/scene { Scene }
import ./picture/scenery
import ./rules/passage { Leg }
import ./rules/race { turns_to_sunset }
import ./shelf

pub view Help(on.close) {
  <dialog.Dialog class="help" aria-label="How to play" on.close={on.close()}>
    <header class="row">
      <h2>"How to play"</h2>
      <button class="ghost end" on.click={on.close()}>"Close"</button>
    </header>
    <p>
      "Get your snail onto the food first, or be nearer to it when the sun sets after turn {turns_to_sunset}. "
      "Each turn your rival adds, moves or pops one bubble on its raft's rim. Then you do the same, and the wind blows. "
      "Your rival sees the same forecast as you, and no further."
    </p>
    <div class="lessons">
      for lesson in lessons {
        <article>
          <canvas
            aria-hidden="true"
            on.mount={await paint_once(element, pen => illustrate(pen, lesson))}
          ></canvas>
          <h3>{lesson.title}</h3>
          <p>{lesson.words}</p>
        </article>
      }
    </div>
    <h3>"Chart your own lagoon"</h3>
    <p>
      "Open the chart room from Voyages. Choose a brush, and click or drag to paint. “Copy this race” starts you "
      "from the lagoon that you're sailing. Give it a name, a rival and a weather number, which always brings the "
      "same winds. If something's wrong, the room says what, and rings the cells to blame."
    </p>
    <p>
      "Tick “Fog” for a lagoon that's sailed a gust at a time. The winds are the same, but you and your rival "
      "see only this turn's."
    </p>
    <p>
      "“Sail it” races it. “Save” puts it on your shelf in Voyages, which holds {shelf.places}. “Copy link” gives "
      "you an address to send to a friend, who gets exactly the same race. Drawing never disturbs the race that "
      "you're in."
    </p>
    <details>
      <summary>"Keys"</summary>
      <p>"Enter or Space does what a click would, on the cell that you're aiming at."</p>
      <shortcuts.Sheet commands={lagoon_input.commands}/>
    </details>
    <details>
      <summary>"Keys in the chart room"</summary>
      <p>
        "Enter or Space paints the cell that you're aiming at. Hold it as you aim, to draw a stroke."
      </p>
      <shortcuts.Sheet commands={easel_input.commands}/>
    </details>
  </dialog.Dialog>
}

fn illustrate(pen: Pen, lesson: Lesson) {
  passage = lesson.passage()
  guides = Guides { sea: passage.start, hand: Hand(), outlook: passage, time: 0.0 }
  pen.at(origin, size: 2.5, draw: () => {
    guides.draw_under_rafts(pen)
    scenery.paint_reefs(pen, passage.start.chart)
    Scene { leg: Leg.still(passage.start), wind: none, time: 0.0 }.draw(pen)
    guides.draw_courses(pen)
  })
}
