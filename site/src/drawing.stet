// The player's draft, and the strokes and copies that change it. Nothing here touches the race.
import storage
import ./rules/draft { Draft }
import ./rules/hex { Cell }
import ./rules/search { Skill }
import ./rules/survey { Mark, Survey }
import ./rules/venue { Venue }

// What Undo would bring back. A stroke has only cells, so that a name typed since then stays.
type UndoEntry = stroke(Survey) | replacement(Draft)

var undo_entries = List<UndoEntry>()

// The cells as they were when the stroke that's being drawn began.
pub var stroke_start: Survey? = none

pub var brush = Mark.reef

live kept = storage.slot(
  "draft",
  Draft.of(Venue.voyage(:nursery).charted(0)),
  shows_notice: false,
  on.outside_change: forget_undo_entries(),
)

pub live draft = @kept.value
pub live finding = @draft.first_fault()
pub live lagoon = @draft.lagoon()
pub live is_unkept = @kept.has_failed
pub live can_undo = not @undo_entries.is_empty()

// Undo mustn't erase what another tab has drawn.
fn forget_undo_entries() {
  @undo_entries = []
  @stroke_start = none
}

fn store_cells(survey: Survey) {
  if survey != @draft.survey { @kept.set(Draft { ..@draft, survey }) }
}

pub fn set_name(name: Str) { @kept.set(Draft { ..@draft, name }) }

pub fn set_weather(weather: Str) { @kept.set(Draft { ..@draft, weather }) }

pub fn set_fog(is_foggy: Bool) { @kept.set(Draft { ..@draft, is_foggy }) }

pub fn set_rival(rival: Skill) { @kept.set(Draft { ..@draft, rival }) }

pub fn choose_brush(mark: Mark) {
  end_stroke()
  @brush = mark
}

pub fn begin_stroke() {
  end_stroke()
  @stroke_start = @draft.survey
}

// Does nothing unless a stroke has begun.
pub fn paint(cells: [Cell]) {
  start = @stroke_start else return
  var survey = @draft.survey
  for cell in cells {
    if survey.at(cell).is_snail() { continue }

    // A snail that's dragged is carried, so it doesn't leave a trail of water.
    survey = if @brush.is_snail() {
      start.painted(cell, @brush)
    } else {
      survey.painted(cell, @brush)
    }
  }

  store_cells(survey)
}

pub fn end_stroke() {
  start = @stroke_start.take() else return
  if start != @draft.survey { @undo_entries.push(:stroke(start)) }
}

pub fn cancel_stroke() { store_cells(@stroke_start.take() else return) }

pub fn replace(with_draft: Draft) {
  end_stroke()
  if with_draft == @draft { return }
  @undo_entries.push(:replacement(@draft))
  @kept.set(with_draft)
}

pub fn undo() {
  end_stroke()
  match @undo_entries.pop() else return {
    :stroke(survey) => store_cells(survey)
    :replacement(earlier) => @kept.set(earlier)
  }
}
