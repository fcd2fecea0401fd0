import random
import ./chart { cell_at }
import ./helpers { nursery_with, random_survey }
import ./survey { Mark }

// A column and a row.
type Place = (Int, Int)

fn found(survey: Survey) -> (Fault, List<Place>)? {
  finding = try fault_in(survey)
  (finding.fault, finding.cells.map(cell => (column_of(cell), cell.r)).sorted())
}

test "there has to be food, and column 17 is the first for it" {
  food: List<Place> = [(17, 5), (18, 5), (17, 6), (18, 6), (19, 6), (17, 7), (18, 7)]
  expect found(nursery_with(:water, food)) == (Fault.no_food, [])
  expect found(nursery_with(:water, food[1..])) is none
  expect found(nursery_with(:food, [(16, 5), (17, 0), (22, 12), (16, 6)]))
    == (Fault.early_food, [(16, 5), (16, 6)])
}

test "a bubble doesn't join its snail through a loose one, or through the other raft" {
  link = each(Mark.loose_bubble, :rivals_snail)
  survey = nursery_with(:players_bubble, [(5, 9)]).painted(cell_at(4, 9), link)
  expect found(survey) is some((:stray_bubble, cells)) and cells.has((5, 9))
}

test "a raft may have six bubbles with its snail's, and not seven" {
  expect found(nursery_with(:rivals_bubble, [(4, 3), (5, 3), (6, 3)])) is none
  expect found(nursery_with(:rivals_bubble, [(4, 3), (5, 3), (6, 3), (7, 3)]))
    == (Fault.large_raft, [(2, 3), (3, 3), (3, 4), (4, 3), (5, 3), (6, 3), (7, 3)])
}

test "bubbles don't bar the way to the food, and a snail that's walled in is blamed alone" {
  around: List<Place> = [(4, 3), (3, 2), (4, 2), (4, 4), (2, 4), (2, 5), (3, 5)]
  expect found(nursery_with(:reef, around)) == (Fault.no_way, [(3, 3)])
  wall = List.filled_by(11, row => (10, row + 1))
  expect found(nursery_with(:loose_bubble, wall)) is none
}

// The rest is a slow, plain model of the faults, written from README.md. It has its own geometry.
fn are_beside(a: Place, b: Place) -> Bool {
  half_cells = (2 * a.0 + a.1 % 2 - 2 * b.0 - b.1 % 2).abs()
  (half_cells, (a.1 - b.1).abs()) is (2, 0) | (1, 1)
}

fn places(survey: Survey, marks: [Mark]) -> List<Place> {
  List
    .filled_by(23 * 13, i => (i / 13, i % 13))
    .filter(it => marks.has(survey.marks[it.1 * 23 + it.0]))
}

fn reached(from: [Place], through: [Place]) -> List<Place> {
  var all: List<Place> = copy from, latest: List<Place> = copy from
  while not latest.is_empty() {
    latest = through.filter(it => latest.any(other => are_beside(it, other)) and not all.has(it))
    all.extend(latest)
  }

  all
}

fn modeled(survey: Survey) -> (Fault, List<Place>)? {
  (food, loose) = (places(survey, [:food]), places(survey, [:loose_bubble]))
  if food.is_empty() { return (Fault.no_food, []) }
  var strays = List<Place>(), large = List<Place>(), rafts = List<Place>()
  for (snail, bubble) in [
    (Mark.players_snail, Mark.players_bubble),
    (:rivals_snail, :rivals_bubble),
  ] {
    raft = places(survey, [snail, bubble])
    joined = reached(places(survey, [snail]), raft)
    strays.append(raft.filter(it => not joined.has(it)))
    if raft.size >= 7 { large.extend(raft) }
    rafts.extend(raft)
  }

  fed = reached(food, places(survey, Mark.all.filter(it => it != :reef and it != :shore)))
  blamed: List<(Fault, List<Place>)> = [
    (:early_food, food.filter(it => it.0 <= 16)),
    (:stray_bubble, strays.sorted()),
    (:large_raft, large.sorted()),
    (:much_foam, loose.filter(_ => loose.size >= 25)),
    (:touching_foam, loose.filter(it => rafts.any(bubble => are_beside(it, bubble)))),
    (:no_way, places(survey, [:players_snail, :rivals_snail]).filter(it => not fed.has(it))),
  ]
  blamed.first_where(it => not it.1.is_empty())
}

test "random lagoons have the model's first fault and cells, and every fault comes up" {
  set_time_limit(2m)
  var rng = random.new(1)
  var seen = Set<Fault?>()
  for _ in 0..600 {
    survey = random_survey(edit rng)
    expect found(survey) == modeled(survey)
    seen.add(fault_in(survey)?.fault)
  }

  // That's no fault, and each but the first.
  expect seen.size == 8
}
