import ./hex { Heading }
import ./passage { Passage }
import ./sketch { sea_from }

// A dozy rival overlooks most trims, so it may miss the one that these tests look for.
const awake: List<Skill> = [:keen, :canny, :cunning]

fn breeze(heading: Heading) -> Wind { Wind { heading, force: :breeze } }

fn after_plan(take sea: Sea, forecast: [Wind], skill: Skill) -> Sea {
  trim = plan(sea, :rival, forecast, skill).trim else panic("the rival has a trim")
  expect sea.trim(:rival, trim)
  sea
}

fn player_can_feed(sea: Sea, wind: Wind) -> Bool {
  allowed_trims(sea, :player).any(trim => {
    var trimmed = sea
    trimmed.trim(:player, trim) and Passage(trimmed, wind).end.is_feeding(:player)
  })
}

test "the rival takes a win that's there" {
  sketch = """
    . . . . . P
     . R . * . .
    . r . . . .
    """
  sea = after_plan(sea_from(sketch), [breeze(:east), breeze(:west)], each(awake))
  expect Passage(sea, breeze(:east)).end.is_feeding(:rival)
}

test "the rival narrows its raft for a headwind" {
  sketch = """
    . . . . . . P
     . . . R . . *
    . . . r . . .
    """
  sea = after_plan(sea_from(sketch), [breeze(:west)], each(awake))
  expect breeze(:west).course(sea.rival).is_empty()
}

test "the rival blocks a channel that would take the player to the food" {
  // The rival is aground whatever it does, so all that a trim can gain it is the block.
  sketch = """
    p . . . .
     P . . * .
    # . R # #
    """
  (sea, gale) = (sea_from(sketch), Wind { heading: :east, force: :gale })
  blocked = after_plan(sea, [gale, gale], each(awake))
  expect player_can_feed(Passage(sea, gale).end, gale)
  expect not player_can_feed(Passage(blocked, gale).end, gale)
}

test "the rival takes a win that needs the rafts to sail hooked" {
  // It needs a second lane to move at all, and has room for one only between the player's bubbles.
  sketch = """
    . . R * .
     p . p . .
    . P p . .
    """
  sea = after_plan(sea_from(sketch), [breeze(:east)], each(awake))
  expect Passage(sea, breeze(:east)).end.is_feeding(:rival)
}

test "a rival that's hemmed in has no trim" {
  expect plan(sea_from("R # P . *"), :rival, [breeze(:east)], each(Skill.all)).trim is none
}
