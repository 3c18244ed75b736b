test "the demo compares its two sites at the smaller catch" {
  expect report() == [
    "Held back fen, week 19: carabus is 488, over its maximum of 99",
    "fen, spring: 4 species in 160 beetles, 2.266851 expected in 15",
    "wood, spring: 3 species in 15 beetles, 3.000000 expected in 15",
  ]
}
