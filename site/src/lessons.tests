import ./words

test "each lesson's picture shows what its words say" {
  passages = lessons.map(lesson => lesson.passage())
  expect passages.map(passage => words.players_passage(passage.start, passage, "Mauve")) == [
    "sail 3 cells",
    "sail 2 cells and veer right",
    "sail 3 cells, lose 1 bubble and collect 1 bubble",
    "sail 2 cells and shove Mauve",
  ]
}
