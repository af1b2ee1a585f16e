fn row(least: Rounded, greatest: Rounded) -> Row {
  Row { family: :conic, offer: none, scales: Scales { least, greatest } }
}

const extreme = Row { family: :conic, offer: none, scales: none }

test "the least distortion is the smallest ratio, and not the scale that's nearest 1" {
  expect least_distorted([row(0.9, 1.1), row(2, 2.4), row(0.5, 0.61)]) == 1
}

test "numbers beat more than twentyfold, and a tie goes to the first" {
  expect least_distorted([extreme, extreme, row(0.2237, 4.4708)]) == 2
  expect least_distorted([extreme, extreme, extreme]) == 0
  expect least_distorted([extreme, row(0.1, 0.3), row(0.7, 2.1)]) == 1
  expect least_distorted([extreme, row(0.7, 2.1), row(0.1, 0.3)]) == 1
}
