const three: List<Need> = [
  Need { first: 0, last: 6, damage: 1 },
  Need { first: 4, last: 10, damage: 20 },
  Need { first: 16, last: 22, damage: 300 },
]

test "needs share a pass if they overlap, or have at most the cue between them" {
  expect group(three, [true, true, true], 5)
    == [Pass { first: 0, last: 22, damage: 321, opener: 0 }]
  expect group(three, [true, true, true], each(0, 4)) == [
    Pass { first: 0, last: 10, damage: 21, opener: 0 },
    Pass { first: 16, last: 22, damage: 300, opener: 2 },
  ]
}

test "a need that isn't chosen adds no damage, and doesn't join its neighbors" {
  expect group(three, [true, false, true], 5).map(pass => pass.damage) == [1, 300]
  expect group(three, [false, false, false], 5) == []
}

test "a pass takes the cue, and its seconds with both ends" {
  expect time_for_all(three, 4) == (4 + 11) + (4 + 7)
  expect time_for_all(three, 600) == 600 + 23
  expect time_for_all([], 600) == 0
}

test "needs with a spot between them have a pass each, and each takes the cue" {
  // The spot is second 7.
  needs: List<Need> = [
    Need { first: 0, last: 6, damage: 1 },
    Need { first: 8, last: 14, damage: 20, clear_from: 8 },
    Need { first: 16, last: 22, damage: 300, clear_from: 8 },
  ]

  expect group(needs, [true, true, true], 600) == [
    Pass { first: 0, last: 6, damage: 1, opener: 0 },
    Pass { first: 8, last: 22, damage: 320, opener: 1 },
  ]

  expect time_for_all(needs, 600) == (600 + 7) + (600 + 15)
}
