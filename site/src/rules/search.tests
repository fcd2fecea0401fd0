import random
import ./helpers { random_sea }
import ./hex { Heading }
import ./model { Model }
import ./passage { Passage }
import ./sketch { sea_from }

// A dozy rival overlooks most trims, so it may miss the one that these tests look for.
const awake: List<Skill> = [:keen, :canny, :cunning]

fn breeze(heading: Heading) -> Wind { Wind { heading, force: :breeze } }

fn after_plan(take sea: Sea, forecast: [Wind], skill: Skill) -> Sea {
  trim = plan(sea, :rival, forecast, skill).trim else panic("the rival has a trim")
  expect sea.trim(:rival, trim)
  sea
}

fn player_can_feed(sea: Sea, wind: Wind) -> Bool {
  allowed_trims(sea, :player).any(trim => {
    var trimmed = sea
    trimmed.trim(:player, trim) and Passage(trimmed, wind).end.is_feeding(:player)
  })
}

test "the rival takes a win that's there" {
  sketch = """
    . . . . . P
     . R . * . .
    . r . . . .
    """
  sea = after_plan(sea_from(sketch), [breeze(:east), breeze(:west)], each(awake))
  expect Passage(sea, breeze(:east)).end.is_feeding(:rival)
}

test "the rival narrows its raft for a headwind" {
  sketch = """
    . . . . . . P
     . . . R . . *
    . . . r . . .
    """
  sea = after_plan(sea_from(sketch), [breeze(:west)], each(awake))
  expect breeze(:west).course(sea.rival).is_empty()
}

test "the rival blocks a channel that would take the player to the food" {
  // The rival is aground whatever it does, so all that a trim can gain it is the block.
  sketch = """
    p . . . .
     P . . * .
    # . R # #
    """
  (sea, gale) = (sea_from(sketch), Wind { heading: :east, force: :gale })
  blocked = after_plan(sea, [gale, gale], each(awake))
  expect player_can_feed(Passage(sea, gale).end, gale)
  expect not player_can_feed(Passage(blocked, gale).end, gale)
}

test "the rival takes a win that needs the rafts to sail hooked" {
  // It needs a second lane to move at all, and has room for one only between the player's bubbles.
  sketch = """
    . . R * .
     p . p . .
    . P p . .
    """
  sea = after_plan(sea_from(sketch), [breeze(:east)], each(awake))
  expect Passage(sea, breeze(:east)).end.is_feeding(:rival)
}

test "a rival that looks ahead stops a win that the player still has to trim for" {
  sketch = """
    . . . . .
     . . R . .
    . P * . .
    """
  (sea, wind) = (sea_from(sketch), breeze(:east))
  expect player_can_feed(after_plan(sea, [wind, wind], :keen), wind)
  expect not player_can_feed(after_plan(sea, [wind, wind], each(Skill.canny, :cunning)), wind)
}

// How this wind ends for the rival, by the model: 1 if only it feeds, -1 if only the player does,
// and otherwise 0.
fn fortune(sea: Sea, wind: Wind) -> Int {
  var model = Model.of(sea)
  _ = model.blow(wind)
  Int(model.is_feeding(:rival)) - Int(model.is_feeding(:player))
}

test "in any sea, a keen rival takes a win if there's one, and else stops a loss if it can" (
  seed: Int,
  forecast: [Wind; 3],
) {
  set_time_limit(2m)
  var rng = random.new(seed)
  sea = random_sea(edit rng, :rich)
  fortunes = allowed_trims(sea, :rival).map(trim => {
    var trimmed = copy sea
    expect trimmed.trim(:rival, trim)
    fortune(trimmed, forecast[0])
  })

  best = fortunes.max() else return
  expect fortune(after_plan(sea, forecast, :keen), forecast[0]) == best
}

test "a rival that's hemmed in has no trim" {
  expect plan(sea_from("R # P . *"), :rival, [breeze(:east)], each(Skill.all)).trim is none
}
