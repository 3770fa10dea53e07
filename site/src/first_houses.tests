test "the houses are numbered in order" {
  expect houses.map(house => house.number()) == [1, 2, 3, 4, 5, 6, 7, 8, 9, 10, 11, 12]
}

test "stars are given for par, for half as many again, and for finishing" {
  expect [5, 6, 8, 9, 100].map(transfers => houses[2].stars(transfers)) == [3, 2, 2, 1, 1]
}
