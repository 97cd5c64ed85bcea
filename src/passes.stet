// Groups the chosen stretches into passes of the deck. Seconds are counted along the whole tape.

// The seconds that a stretch needs, with its margins. It includes both `first` and `last`.
pub data Need { first: Size, last: Size, damage: Int } where first <= last, damage > 0

// It includes both `first` and `last`. `opener` is the index of its first need.
pub data Pass { first: Size, last: Size, damage: Int, opener: Size }

// The seconds that it takes to find a spot.
pub type Cue = Int where 0 <= it <= 600

pub fn are_in_order(needs: [Need]) -> Bool {
  every at in 1..needs.size {
    needs[at - 1].first <= needs[at].first and needs[at - 1].last <= needs[at].last
  }
}

// A *choice* says of each need whether it's chosen.
pub fn group(needs: [Need], choice: [Bool], cue: Cue) -> List<Pass> {
  require choice.size == needs.size, are_in_order(needs)

  var passes = List<Pass>()
  for at, need in needs {
    if not choice[at] { continue }
    if edit passes.last() is some(latest) and need.first - latest.last - 1 <= cue {
      latest.last = need.last
      latest.damage += need.damage
    } else {
      passes.push(Pass { first: need.first, last: need.last, damage: need.damage, opener: at })
    }
  }

  passes
}

pub fn time(passes: [Pass], cue: Cue) -> Int {
  passes.sum(pass => cue + pass.last - pass.first + 1)
}

pub fn time_for_all(needs: [Need], cue: Cue) -> Int {
  time(group(needs, List.filled(needs.size, true), cue), cue)
}
