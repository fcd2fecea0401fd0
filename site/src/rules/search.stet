// Looks for a good trim, by minimax. It's given the sea and the forecast, and knows nothing else.
import ./gust { blow }
import ./sea { Sea, Side }
import ./trim { Trim, allowed_trims, is_playable }
import ./wind { Wind }

// Scores are the rival's, so the player wants a low one.
const victory = 10_000
const cell_of_lead = 10
const extra_bubble = 6

// The search follows only the most promising trims. `breadths` says how many, first of its own,
// then of the other snail's answers to each, and so on.
// With a `stride` of 4, it only notices every fourth trim.
pub table Skill | snail: Str | stride: Int | breadths: [Int] {
  dozy          | "Mauve"    | 4           | [1]
  keen          | "Lilac"    | 1           | [1]
  canny         | "Indigo"   | 1           | [6, 1]
  cunning       | "Tyrian"   | 1           | [6, 3, 2, 1]
}

// The trim is none only if the snail is so hemmed in that it has none to make.
pub data Plan { trim: Trim?, shapes_tried: Int }

data Option { trim: Trim?, sea: Sea, score: Int }

type Search { stride: Int, is_fogbound: Bool, shapes_tried: Int = 0 }

// A forecast of just one wind means that this is the last turn, unless `is_fogbound` says that fog
// hides the next.
pub fn plan(
  sea: Sea,
  side: Side,
  forecast: [Wind],
  skill: Skill,
  is_fogbound: Bool = false,
) -> Plan {
  require not forecast.is_empty()
  claim is_playable(result.trim, sea, side)

  var search = Search { stride: skill.stride, is_fogbound }
  best = search.best(sea, side, forecast, skill.breadths)
  Plan { trim: best.trim, shapes_tried: search.shapes_tried }
}

fn Search.best(edit self, sea: Sea, side: Side, forecast: [Wind], breadths: [Int]) -> Option {
  claim is_playable(result.trim, sea, side)

  var options = @ranked(sea, side, forecast)
  if breadths.size == 1 { return options[0] }

  options.truncate(breadths[0])
  for edit option in options {
    option.score = @follow(option.sea, side, forecast, breadths[1..])
  }

  options.sort_by(option => rank(option, side))
  options[0]
}

// The score that best play leads to, once `side` has trimmed.
fn Search.follow(edit self, take sea: Sea, side: Side, forecast: [Wind], breadths: [Int]) -> Int {
  if side == :rival { return @best(sea, :player, forecast, breadths).score }

  blow(edit sea, forecast[0], (_, _) => {})
  if @final_score(sea, forecast) is some(score) { return score }

  // The race goes on, but into fog.
  if forecast.size == 1 { return lead(sea) }
  @best(sea, :rival, forecast[1..], breadths).score
}

// Every trim that a snail has, with the most promising first.
fn Search.ranked(edit self, sea: Sea, side: Side, forecast: [Wind]) -> List<Option> {
  claim every option in result { is_playable(option.trim, sea, side) }

  var options = List<Option>()
  for i, trim in allowed_trims(sea, side) {
    invariant i == 0 or not options.is_empty()
    invariant every option in options { is_playable(option.trim, sea, side) }

    if i % @stride != 0 { continue }
    var trimmed = sea
    _ = trimmed.trim(side, trim)
    options.push(Option { trim, score: @coast(trimmed, forecast), sea: trimmed })
  }

  @shapes_tried += options.size
  if options.is_empty() {
    return [Option { trim: none, sea, score: @coast(sea, forecast) }]
  }

  options.sorted_by(option => rank(option, side))
}

fn rank(option: Option, side: Side) -> Int {
  if side == :rival { -option.score } else { option.score }
}

// A quick guess: how things stand after each wind of the forecast, if nobody trims again. That gets
// less likely as time goes on, so later winds count for less.
fn Search.coast(self, take sea: Sea, forecast: [Wind]) -> Int {
  var score = 0
  for i, wind in forecast {
    if not sea.has_feeder() {
      blow(edit sea, wind, (_, _) => {})
    }

    if i == 0 and @final_score(sea, forecast) is some(settled) { return settled }
    score += lead(sea) * (forecast.size - i)
  }

  score
}

// The score of a race that the forecast's first wind has just ended, or none if it goes on. A win
// counts for more the sooner it comes, and at sunset bubbles count for nothing.
fn Search.final_score(self, sea: Sea, forecast: [Wind]) -> Int? {
  match (sea.is_feeding(:rival), sea.is_feeding(:player)) {
    (true, false) => victory * forecast.size
    (false, true) => -victory * forecast.size
    (true, true) => 0
    (false, false) if forecast.size == 1 and not @is_fogbound => cells_ahead(sea) * cell_of_lead
    (false, false) => none
  }
}

fn lead(sea: Sea) -> Int {
  cells_ahead(sea) * cell_of_lead + (sea.rival.size() - sea.player.size()) * extra_bubble
}

// Holding the player back a cell is worth as much as gaining one, which is why the rival blocks.
fn cells_ahead(sea: Sea) -> Int { sea.distance_to_food(:player) - sea.distance_to_food(:rival) }
