import random
import ./rules/helpers { Waters, random_sea }
import ./rules/sketch { sea_from }
import ./rules/trim { allowed_trims }
import ./rules/wind { Wind }

fn in_a_breeze(sketch: Str) -> Text {
  sea = sea_from(sketch)
  players_passage(sea, Passage(sea, Wind { heading: :east, force: :breeze }), "Mauve")
}

expect in_a_breeze("P . R") == "make no way"
expect in_a_breeze("P # R\n p . .") == "make no way and run aground"
expect in_a_breeze("P R r\n p . .") == "make no way and get blocked"
expect in_a_breeze("P R .\n p . .") == "sail 1 cell and shove Mauve"
expect in_a_breeze("R P .\n r . .") == "make no way and get shoved"
expect in_a_breeze("P * R\n p . .") == "sail 1 cell and reach the food"
expect in_a_breeze("R * P\n r . .") == "make no way and see Mauve reach the food"

expect in_a_breeze("P . o o . R\n p # . . . .")
  == "sail 1 cell, lose 1 bubble and collect 2 bubbles"

expect in_a_breeze("P . . R\n p . . .\np . . .\n . . . .") == "sail 2 cells and veer right"
expect in_a_breeze(". . . R\n p . . .\np . . .\n P . . .") == "sail 2 cells and veer left"

test "a step that hooked rafts share is sailed, and isn't a shove or a block" {
  expect in_a_breeze(". . R . . .\n p r p . . .\n. P p . . .") == "sail 1 cell"
  expect in_a_breeze(". . R . . .\n p r p . . .\n. P p . . .\n . p . . . .")
    == "sail 2 cells and shove Mauve"
  expect in_a_breeze(". . P . . .\n r p r . . .\n. R r . . .\n . r . . . .")
    == "sail 1 cell and get shoved"
}

test "a veer that a reef stops isn't reported as one" {
  expect in_a_breeze(". P . R\n p # . .\np . . .") == "sail 1 cell, run aground and lose 2 bubbles"
}

// The number that follows a verb in a sentence, or 0 if it doesn't have that verb.
fn figure(sentence: Str, verb: Str) -> Int {
  words = sentence.words().list()
  at = words.find(verb) else return 0
  words[at + 1].to_int() else panic("a number follows the verb")
}

test "for any trim, what's said to be lost and collected adds up to the raft's new size" (
  seed: Int,
  waters: Waters,
  wind: Wind,
) {
  var rng = random.new(seed)
  sea = random_sea(edit rng, waters)
  trim = rng.choice(allowed_trims(sea, :player)) else return
  var trimmed = copy sea
  expect trimmed.trim(:player, trim)
  passage = Passage(trimmed, wind)
  sentence = players_passage(sea, passage, "Mauve")
  kept = sea.player.size() + Int(trim is :add(_)) - Int(trim is :pop(_)) - figure(sentence, "lose")
  expect kept + figure(sentence, "collect") == passage.end.player.size()
}

test "a race that ends at sunset gives both distances" {
  expect ending(Race(sea_from("P * . R"), []), "Mauve")
    == "The sun set with you 1 cell from the food, and Mauve 2 cells."
}
