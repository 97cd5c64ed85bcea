// Each need is five seconds long, and is given by its first second and its damage.
fn needs_at(starts: [(Int, Int)]) -> List<Need> {
  starts.map(((first, damage)) => Need { first, last: first + 4, damage })
}

test "two stretches that share a pass can beat the worst one" {
  expect best(needs_at([(0, 10), (100, 6), (103, 6)]), 20, 49) == [false, true, true]
}

test "two stretches that fit in one pass may not with a spot between them" {
  var needs = needs_at([(0, 10), (100, 6), (106, 6)])
  expect best(needs, 20, 49) == [false, true, true]

  needs[2].clear_from = 106
  expect best(needs, 20, 49) == [true, false, false]
}

test "a choice may take all the seconds, but no more" {
  needs = needs_at([(0, 1), (100, 2)])
  expect best(needs, 20, 50) == [true, true]
  expect best(needs, 20, each(25, 49)) == [false, true]
  expect best(needs, 20, 24) == [false, false]
  expect best([], 20, 60) == []
}

test "a tie goes to the least time, and then to the earliest stretch" {
  expect best(needs_at([(0, 1), (2, 1), (100, 2)]), 20, 30) == [false, false, true]
  expect best(needs_at([(0, 1), (100, 2), (200, 2)]), 20, 30) == [false, true, false]
}

// The numbers are small, so that there are many ties.
type Few = Int where 0 <= it <= 5
data DrawnNeed { gap: Few, length: Few, extra_damage: Few }
type DrawnNeeds = List<DrawnNeed> where it.size <= 9

// Needs may begin or end together, as they do at the tape's ends.
fn needs_of(draws: [DrawnNeed]) -> List<Need> {
  var first = 0, last = 0
  draws.map(draw => {
    first += draw.gap * draw.gap / 2
    last = max(last, first + draw.length)
    Need { first, last, damage: 1 + draw.extra_damage / 2 }
  })
}

// Works out a choice's time a second at a time. Needed seconds share a pass if they have at most
// the cue between them, and no spot. A pass takes the cue and all its seconds.
fn slow_time(chosen: [Need], cue: Int, avoided: [Int]) -> Int {
  var needed = Set<Int>()
  for need in chosen {
    for second in need.first..=need.last { needed.add(second) }
  }

  seconds = needed.keys().sorted()
  var total = 0
  for at, second in seconds {
    is_same_pass = at > 0
      and second - seconds[at - 1] - 1 <= cue
      and not avoided.any(spot => seconds[at - 1] < spot < second)
    total += if is_same_pass { second - seconds[at - 1] } else { cue + 1 }
  }

  total
}

data Candidate { choice: List<Bool>, damage: Int, time: Int }

// Returns every choice, with the best first.
fn ranked_choices(needs: [Need], cue: Int, avoided: [Int] = []) -> List<Candidate> {
  var all = List<Candidate>()
  for bits in reverse 0..(1 << needs.size) {
    choice = List.filled_by(needs.size, at => (bits >> (needs.size - 1 - at)) % 2 == 1)
    chosen = List.filled_by(needs.size, at => at).filter(at => choice[at]).map(at => needs[at])
    damage = chosen.sum(need => need.damage)
    all.push(Candidate { choice, damage, time: slow_time(chosen, cue, avoided) })
  }

  all.sorted_by(candidate => (-candidate.damage, candidate.time))
}

test "it's the best of all choices, in any number of seconds" (draws: DrawnNeeds, cue: Few) {
  needs = needs_of(draws)
  ranked = ranked_choices(needs, cue)
  for seconds in 0..=ranked[0].time + 1 {
    expect best(needs, cue, seconds) == ranked.first_where(other => other.time <= seconds)?.choice
  }
}

test "it's the best of all choices that play no spot" (
  draws: DrawnNeeds,
  cue: Few,
  gaps: [Few?; 9],
) {
  // A need may have a spot of one second soon after it.
  drawn = needs_of(draws)
  var avoided = List<Int>()
  for at, need in drawn {
    if gaps[at] is some(gap) { avoided.push(need.last + 1 + gap / 2) }
  }

  var needs = drawn.filter(need => not avoided.any(spot => need.first <= spot <= need.last))
  for edit need in needs {
    if avoided.filter(spot => spot < need.first).max() is some(nearest) {
      need.clear_from = nearest + 1
    }
  }

  // A spot only matters in a gap that's within the cue.
  long_cue = 3 * cue
  ranked = ranked_choices(needs, long_cue, avoided)
  for seconds in 0..=ranked[0].time + 1 {
    choice = best(needs, long_cue, seconds)
    expect choice == ranked.first_where(other => other.time <= seconds)?.choice
    for pass in passes.group(needs, choice, long_cue) {
      expect not avoided.any(spot => pass.first <= spot <= pass.last)
    }
  }
}

test "among many equal stretches, the earliest are chosen" {
  count = each(15, 16, 17, 100)
  needs = needs_at(List.filled_by(count, at => (100 * at, 1)))
  expect best(needs, 5, 10 * count - 11) == List.filled_by(count, at => at < count - 2)
}
