test "every fifth wind, and no other, blows away from the food" (seed: Int) {
  for turn, wind in winds(seed, 18) {
    expect (wind.heading is :north_west | :west | :south_west) == (turn % 5 == 4)
  }
}

test "each five winds have two light airs, two breezes and a gale" (seed: Int) {
  for five in winds(seed, 15).chunks(5) {
    expect [Force.light, :breeze, :gale].map(force => five.count(wind => wind.force == force))
      == [2, 2, 1]
  }
}
