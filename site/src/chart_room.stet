// The dialog in which the player draws a lagoon.
import browser
import icons { Icon }
import widgets/dialog
import ./drawing
import ./easel { Easel }
import ./easel_input
import ./game
import ./link
import ./particulars { Particulars }
import ./picture/marks
import ./picture/pen { paint_once }
import ./rules/draft { Draft }
import ./rules/survey { Mark }
import ./shelf

// What has just been done with a draft. It's shown only until the draft changes.
data News { draft: Draft, words: Text, is_bad: Bool = false, address: Text? = none }

pub view ChartRoom(on.close) {
  var latest: News? = none
  live news: News = if @latest is some(latest) and latest.draft == drawing.draft {
    latest
  } else if drawing.finding is some(finding) {
    News { draft: drawing.draft, words: finding.fault.words, is_bad: true }
  } else if drawing.is_unkept {
    News { draft: drawing.draft, words: "This browser couldn't keep your draft.", is_bad: true }
  } else {
    News { draft: drawing.draft, words: "It's ready to sail." }
  }

  action save() {
    skip if running

    draft = drawing.draft
    @latest = match await shelf.save(drawing.lagoon else return) {
      :saved => News { draft, words: "Saved. You'll find it in Voyages." }
      :taken => return
      :full => News { draft, words: "The shelf is full.", is_bad: true }
      :unstored => News { draft, words: "This browser couldn't store it.", is_bad: true }
    }
  }

  action copy_link() {
    restart if running

    (draft, address) = (drawing.draft, link.address_of(drawing.lagoon else return))
    words = if await Clipboard.write(address) { "Link copied." } else { "Copy it from here:" }
    @latest = News { draft, words, address }
  }

  <dialog.Dialog
    class="room"
    aria-label="Chart room"
    on.keydown={easel_input.run_command(event)}
    on.close={on.close()}
  >
    <header>
      <h2>"Chart room"</h2>
      <button class="ghost" disabled={not drawing.can_undo} on.click={drawing.undo()}>
        <Icon name={icons.undo_2}/><span class="roomy">"Undo"</span>
      </button>
      <button class="ghost" on.click={drawing.replace(Draft.of(game.starting_lagoon()))}>
        "Copy this race"
      </button>
      <button class="ghost" on.click={on.close()}>"Close"</button>
    </header>
    <Easel/>
    <div class="brushes" role="group" aria-label="Brushes">
      for mark in Mark.all {
        <button
          class="plain"
          aria-pressed={if mark == drawing.brush { "true" } else { "false" }}
          on.click={drawing.choose_brush(mark)}
        >
          <canvas
            aria-hidden="true"
            on.mount={await paint_once(element, pen => marks.draw_sample(pen, mark))}
          ></canvas>
          {mark.label}
        </button>
      }
    </div>
    <Particulars/>
    <div class="verdict">
      <p id="verdict" role="status" class.fault={@news.is_bad}>{@news.words}</p>
      if @news.address is some(address) {
        <input
          id="link"
          readonly
          aria-label="Link"
          value={address}
          on.focus={document.element("input#link").select()}
        />
      }
    </div>
    <div class="orders">
      <button
        class="primary"
        disabled={drawing.lagoon is none}
        on.click={
          game.begin(:own(drawing.lagoon else return))
          on.close()
        }
      >
        <Icon name={icons.sailboat}/>"Sail it"
      </button>
      <button disabled={drawing.lagoon is none} on.click={save()}>
        <Icon name={icons.bookmark}/>"Save"
      </button>
      <button disabled={drawing.lagoon is none} on.click={copy_link()}>
        <Icon name={icons.link}/>"Copy link"
      </button>
    </div>
  </dialog.Dialog>
}
