import ./words

test "each lesson's picture shows what its words say" {
  expect lessons.map(lesson => words.players_passage(lesson.passage(), "Mauve")) == [
    "sail 3 cells",
    "sail 2 cells and veer right",
    "sail 3 cells, lose 1 bubble and collect 1 bubble",
    "sail 2 cells and shove Mauve",
  ]
}
