// The order of play. In each turn the rival trims, the player trims, and then the wind blows.
import ./passage { Passage }
import ./sea { Sea, Side }
import ./search { Plan, Skill }
import ./survey { Survey }
import ./trim { Trim, allowed_trims, is_playable }
import ./weather
import ./wind { Wind }

pub const turns_to_sunset = 18

const forecast_places = 3

pub fn winds_in_view(is_foggy: Bool) -> Size {
  if is_foggy { 1 } else { forecast_places }
}

pub type Outcome = won | lost | tied

// The winds are private, so all that anyone can learn of those to come is the forecast.
pub type Race {
  pub readonly sea: Sea,
  pub readonly turns_played: Size = 0,
  pub readonly to_trim: Side = :rival,
  pub readonly is_foggy: Bool,
  winds: List<Wind>,
}
  claim @turns_played <= @winds.size

// The sun sets when the winds run out.
pub fn Race.new(take sea: Sea, take winds: List<Wind>, is_foggy: Bool = false) -> Race {
  Race { sea, winds, is_foggy }
}

// A voyage and a lagoon of the player's own both begin like this.
pub fn Race.at_start(survey: Survey, weather_number: Int, is_foggy: Bool = false) -> Race {
  claim result.sea.loose == survey.cells_with(:loose_bubble)

  Race(survey.sea(), weather.winds(weather_number, turns_to_sunset), is_foggy: is_foggy)
}

// This turn's wind, and those that can be seen to follow it.
pub fn Race.forecast(self) -> List<Wind> {
  claim result.size == min(if @is_foggy { 1 } else { 3 }, @winds.size - @turns_played)
  claim every i in 0..result.size { result[i] == @winds[@turns_played + i] }

  @winds[@turns_played..min(@turns_played + winds_in_view(@is_foggy), @winds.size)]
}

// How many more winds the forecast would have, but for fog.
pub fn Race.winds_in_fog(self) -> Size {
  claim @forecast().size + result == min(3, @winds.size - @turns_played)

  min(forecast_places, @winds.size - @turns_played) - @forecast().size
}

pub fn Race.is_over(self) -> Bool { @sea.has_feeder() or @turns_played == @winds.size }

// The snail that's nearer to the food wins, whether or not it has got there.
pub fn Race.outcome(self) -> Outcome? {
  spec yours = @sea.distance_to_food(:player)
  spec theirs = @sea.distance_to_food(:rival)
  claim (result is none)
    == (@turns_played < @winds.size and not (@sea.is_feeding(:player) or @sea.is_feeding(:rival)))
  claim if result is some(outcome) {
    (outcome == :won) == (yours < theirs) and (outcome == :lost) == (yours > theirs)
  }

  if not @is_over() { return none }
  lead = @sea.distance_to_food(:rival) - @sea.distance_to_food(:player)
  if lead > 0 { :won } else if lead < 0 { :lost } else { :tied }
}

// Whether this trim would be made now. None is a pass.
pub spec fn Race.accepts(self, side: Side, trim: Trim?) -> Bool {
  not @is_over() and @to_trim == side and is_playable(trim, @sea, side)
}

// The sea once a snail has made this trim, or has passed.
spec fn trimmed(sea: Sea, side: Side, trim: Trim?) -> Sea {
  var after = sea
  if trim is some(chosen) { _ = after.trim(side, chosen) }
  after
}

// A plan for the snail whose trim it is.
pub fn Race.plan(self, skill: Skill) -> Plan {
  require not @is_over()
  claim before search.plan(_, _, winds, _, _) { winds == @forecast() }
  claim @accepts(@to_trim, result.trim)

  search.plan(@sea, @to_trim, @forecast(), skill, is_fogbound: @winds_in_fog() > 0)
}

// Nothing that the player can't see, such as a later wind, makes any difference to a plan.
pub proof fn plans_by_the_forecast_alone(race: Race, other: Race, skill: Skill) {
  require not race.is_over() and not other.is_over()
  require identical(race.sea, other.sea) and race.to_trim == other.to_trim
  require identical(race.forecast(), other.forecast())
    and race.winds_in_fog() == other.winds_in_fog()
  claim if race.plan(skill) returns plan and other.plan(skill) returns others { plan == others }
}

// In fog, the rival can't gain from any wind after this turn's.
pub proof fn fog_blinds_the_rival_too(race: Race, other: Race, skill: Skill) {
  require race.is_foggy and not race.is_over()
  require identical(other, Race { ..race, winds: other.winds })
    and other.winds.size == race.winds.size
  require other.winds[race.turns_played] == race.winds[race.turns_played]
  claim if race.plan(skill) returns plan and other.plan(skill) returns others { plan == others }
}

// Returns false if it isn't the rival's trim, or this one isn't allowed.
pub fn Race.trim_rival(edit self, trim: Trim?) -> Bool {
  claim result == (old self).accepts(:rival, trim)
  claim if result { @to_trim == :player and @turns_played == old @turns_played }
  claim if result { @sea == trimmed(old @sea, :rival, trim) }
  claim @forecast() == old @forecast()
  claim @winds == old @winds and @is_foggy == old @is_foggy
  claim if not result { identical(self, old self) }

  @take_trim(:rival, trim)
}

// Makes the player's trim, and lets the wind blow. Returns none if the trim is refused.
pub fn Race.sail(edit self, trim: Trim?) -> Passage? {
  claim (result is not none) == (old self).accepts(:player, trim)
  claim if result is some(passage) {
    @sea == passage.end and @to_trim == :rival and @turns_played == old @turns_played + 1
  }

  claim if result is some(passage) { passage.start == trimmed(old @sea, :player, trim) }
  claim if result is some(passage) { (old @forecast()).first() == passage.wind }

  // The rest of the forecast holds too.
  claim if result is not none {
    every i in 1..(old @forecast()).size { @forecast().get(i - 1) == (old @forecast())[i] }
  }

  claim if result is none { identical(self, old self) }
  claim @winds == old @winds and @is_foggy == old @is_foggy

  if not @take_trim(:player, trim) { return none }
  passage = Passage(@sea, @winds[@turns_played])
  @sea = passage.end
  @turns_played += 1
  passage
}

// A snail may only go without a trim if it has none to make.
fn Race.take_trim(edit self, side: Side, trim: Trim?) -> Bool {
  if @is_over() or @to_trim != side { return false }
  is_taken = match trim {
    some(chosen) => @sea.trim(side, chosen)
    none => allowed_trims(@sea, side).is_empty()
  }

  if is_taken { @to_trim = side.other() }
  is_taken
}

// What `sail` would do.
pub fn Race.preview(self, trim: Trim?) -> Passage? {
  var trial = copy self
  trial.sail(trim)
}

pub spec fn Race.in_fog(self) -> Race { Race { ..self, is_foggy: true } }

// Fog only hides the winds. A trim leads to the same gust with it as without.
pub proof fn fog_moves_nothing(race: Race, trim: Trim?) {
  claim if race.preview(trim) returns clear and race.in_fog().preview(trim) returns foggy {
    foggy == clear
  }
}
