const one_to_one = Reaction { analyte_moles: 1, titrant_moles: 1 }

expect one_to_one.concentration(titrant: 0.1, endpoint: 24.3427, aliquot: 25) == 0.0973708

test "sulfuric acid takes two moles of base" {
  reaction = Reaction { analyte_moles: 1, titrant_moles: 2 }
  expect reaction.concentration(titrant: 0.1, endpoint: 20, aliquot: 10) == 0.1
}

test "the result is rounded to the nearest, and a half goes up" {
  expect one_to_one.concentration(titrant: 1, endpoint: 1, aliquot: 3) == 0.333333333
  expect one_to_one.concentration(titrant: 1, endpoint: 2, aliquot: 3) == 0.666666667
  expect one_to_one.concentration(titrant: 0.000000001, endpoint: 1, aliquot: 2) == 0.000000001
}

test "an impossible concentration has no answer" {
  expect one_to_one.concentration(titrant: 1000, endpoint: 1, aliquot: 1) == 1000
  expect one_to_one.concentration(titrant: 1000, endpoint: 1.0001, aliquot: 1) is none
  expect one_to_one.concentration(titrant: 0.000000001, endpoint: 1, aliquot: 3) is none

  largest = Reaction { analyte_moles: 100, titrant_moles: 1 }
  expect largest.concentration(titrant: 1000, endpoint: 1000, aliquot: 0.0001) is none
}
