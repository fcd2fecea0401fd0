import random
import ./helpers { random_sea }
import ./hex { Heading }
import ./model { Model }
import ./passage { Passage }
import ./sketch { sea_from }

// A dozy rival overlooks most trims, so it may miss the one that these tests look for.
const awake: List<Skill> = [:keen, :canny, :cunning]

fn breeze(heading: Heading) -> Wind { Wind { heading, force: :breeze } }

fn after_plan(take sea: Sea, forecast: [Wind], skill: Skill, is_fogbound: Bool = false) -> Sea {
  trim = plan(sea, :rival, forecast, skill, is_fogbound: is_fogbound).trim
    else panic("the rival has a trim")
  expect sea.trim(:rival, trim)
  sea
}

fn player_can_feed(sea: Sea, wind: Wind) -> Bool {
  allowed_trims(sea, :player).any(trim => {
    var trimmed = sea
    trimmed.trim(:player, trim) and Passage(trimmed, wind).end.is_feeding(:player)
  })
}

test "the rival takes a win that's there" {
  sketch = """
    . . . . . P
     . R . * . .
    . r . . . .
    """
  sea = after_plan(sea_from(sketch), [breeze(:east), breeze(:west)], each(awake))
  expect Passage(sea, breeze(:east)).end.is_feeding(:rival)
}

test "the rival narrows its raft for a headwind" {
  sketch = """
    . . . . . . P
     . . . R . . *
    . . . r . . .
    """
  sea = after_plan(sea_from(sketch), [breeze(:west)], each(awake))
  expect breeze(:west).course(sea.rival).is_empty()
}

test "the rival blocks a channel that would take the player to the food" {
  // The rival is aground whatever it does, so all that a trim can gain it is the block.
  sketch = """
    p . . . .
     P . . * .
    # . R # #
    """
  (sea, gale) = (sea_from(sketch), Wind { heading: :east, force: :gale })
  blocked = after_plan(sea, [gale, gale], each(awake))
  expect player_can_feed(Passage(sea, gale).end, gale)
  expect not player_can_feed(Passage(blocked, gale).end, gale)
}

test "the rival takes a win that needs the rafts to sail hooked" {
  // It needs a second lane to move at all, and has room for one only between the player's bubbles.
  sketch = """
    . . R * .
     p . p . .
    . P p . .
    """
  sea = after_plan(sea_from(sketch), [breeze(:east)], each(awake))
  expect Passage(sea, breeze(:east)).end.is_feeding(:rival)
}

test "a rival that looks ahead stops a win that the player still has to trim for" {
  sketch = """
    . . . . .
     . . R . .
    . P * . .
    """
  (sea, wind) = (sea_from(sketch), breeze(:east))
  expect player_can_feed(after_plan(sea, [wind, wind], :keen), wind)
  skill = each(Skill.canny, :cunning)
  expect not player_can_feed(after_plan(sea, [wind, wind], skill), wind)
  expect not player_can_feed(after_plan(sea, [wind], skill, is_fogbound: true), wind)
}

test "a cunning rival takes a win that's sure now over one that's sure later" {
  sketch = """
    . o o ~ . . o . .
     . . * . o . o . #
    o * . . . . * . .
     . . . . o . . . .
    o o * p P . * . .
     * . . r R r . . .
    . o . . . . . . .
     . . o * . . ~ . *
    . . . . . . . o .
    """
  forecast = List.filled(3, breeze(:east))
  sea = after_plan(sea_from(sketch), forecast, :cunning)
  expect fortunes(sea, :player, forecast).min() == 1
}

// How the race stands for the rival after the forecast's first wind, by the model: 1 if it has won,
// -1 if it has lost, and otherwise 0. The sun sets when the forecast runs out, unless into fog.
fn fortune(sea: Sea, forecast: [Wind], is_fogbound: Bool = false) -> Int {
  var model = Model.of(sea)
  _ = model.blow(forecast[0])
  if forecast.size > 1 or is_fogbound {
    return Int(model.is_feeding(:rival)) - Int(model.is_feeding(:player))
  }

  rivals = model.distance_to_food(:rival) else Int.max_value()
  players = model.distance_to_food(:player) else Int.max_value()
  Int(rivals < players) - Int(rivals > players)
}

// The fortune that each of a snail's trims leads to, if the other doesn't then trim.
fn fortunes(sea: Sea, side: Side, forecast: [Wind], is_fogbound: Bool = false) -> List<Int> {
  allowed_trims(sea, side).map(trim => {
    var trimmed = copy sea
    expect trimmed.trim(side, trim)
    fortune(trimmed, forecast, is_fogbound)
  })
}

test "in any sea and turn, a keen rival takes a win, and else stops a loss if it can" (
  seed: Int,
  winds: [Wind; 3],
) {
  set_time_limit(2m)
  var rng = random.new(seed)
  (sea, forecast) = (random_sea(edit rng, :rich), winds[..each(1..=3)])
  best = fortunes(sea, :rival, forecast).max() else return
  expect fortune(after_plan(sea, forecast, :keen), forecast) == best
}

test "in fog too, a keen rival takes a win, and else stops a loss if it can" (
  seed: Int,
  wind: Wind,
) {
  set_time_limit(2m)
  var rng = random.new(seed)
  sea = random_sea(edit rng, :rich)
  best = fortunes(sea, :rival, [wind], is_fogbound: true).max() else return
  planned = after_plan(sea, [wind], :keen, is_fogbound: true)
  expect fortune(planned, [wind], is_fogbound: true) == best
}

test "a rival that's hemmed in has no trim" {
  expect plan(sea_from("R # P . *"), :rival, [breeze(:east)], each(Skill.all)).trim is none
}
