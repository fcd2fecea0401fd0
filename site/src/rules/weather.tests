test "every fifth wind, and no other, blows away from the food" (seed: Int) {
  for turn, wind in winds(seed, 18) {
    expect (wind.heading is :north_west | :west | :south_west) == (turn % 5 == 4)
  }
}
