test "the demo compares its sites at the smallest catch" {
  expect report() == [
    "Held back fen, week 19: carabus is 488, over its maximum of 99",
    "Held back heath, week 18: it repeats sheet 4",
    "Held back bog, week 18: nebria is blank",
    "Species expected in 15 beetles, in spring:",
    "wood: 4.000000, likely 3.500000 to 4.000000, from 4 species in 15 beetles",
    "  clearly richer than heath",
    "fen: 2.266851, likely 1.000000 to 3.991975, from 4 species in 160 beetles",
    "  missing fen, week 19",
    "heath: 1.000000, likely 1.000000 to 1.500000, from 1 species in 40 beetles",
    "  doubtful heath, week 18",
    "bog: left out, with 0 beetles",
    "  missing bog, week 18",
  ]
}
