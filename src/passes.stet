// Groups the chosen stretches into passes of the deck. Seconds are counted along the whole tape.

// The seconds that a stretch needs, with its margins. It includes both `first` and `last`.
// `clear_from` is the second after the nearest spot before it, so its pass can't begin any earlier.
pub data Need { first: Size, last: Size, damage: Int, clear_from: Size = 0 }
  where clear_from <= first <= last, damage > 0

// It includes both `first` and `last`. `opener` is the index of its first need.
pub data Pass { first: Size, last: Size, damage: Int, opener: Size }

// The seconds that it takes to find a pass's start.
pub type Cue = Int where 0 <= it <= 600

pub fn are_in_order(needs: [Need]) -> Bool {
  every at in 1..needs.size {
    needs[at - 1].first <= needs[at].first
      and needs[at - 1].last <= needs[at].last
      and needs[at - 1].clear_from <= needs[at].clear_from
  }
}

// What a choice comes to. `last` is the second at which its latest pass ends.
pub spec data Tally { damage: Int, time: Int, last: Int? }

// A *choice* says of each need whether it's chosen. Here it may stop short of the later needs.
pub spec fn tally(needs: [Need], choice: [Bool], cue: Int) -> Tally {
  is_chosen = choice.last() else return Tally { damage: 0, time: 0, last: none }
  before = tally(needs, choice[..choice.size - 1], cue)
  need = needs.get(choice.size - 1) else return before
  if not is_chosen { return before }
  Tally {
    damage: before.damage + need.damage,
    time: before.time + time_after(before.last, need, cue),
    last: need.last,
  }
}

// A need makes the latest pass longer if it's close enough, with no spot between them. Otherwise it
// has one of its own.
pub spec fn time_after(last: Int?, need: Need, cue: Int) -> Int {
  if last is some(end) and need.first <= end + 1 + cue and need.clear_from <= end {
    need.last - end
  } else {
    cue + need.last + 1 - need.first
  }
}

pub spec fn total_time(passes: [Pass], cue: Int) -> Int {
  passes.sum(pass => cue + pass.last + 1 - pass.first)
}

pub spec fn total_damage(passes: [Pass]) -> Int { passes.sum(pass => pass.damage) }

// They're in order, with a spot or more than the cue between them, so no second is in two.
pub spec fn are_apart(passes: [Pass], needs: [Need], cue: Int) -> Bool {
  every later, pass in passes {
    pass.first <= pass.last and every at in 0..later {
      passes[at].last + 1 + cue < pass.first
        or any need in needs { passes[at].last < need.clear_from <= pass.first }
    }
  }
}

pub spec fn hold_chosen(passes: [Pass], needs: [Need], choice: [Bool]) -> Bool {
  every at, need in needs {
    if choice.get(at) == true {
      any pass in passes { pass.first <= need.first and need.last <= pass.last }
    }
  }
}

// A need shows that no spot has this second.
pub spec fn is_clear(second: Int, needs: [Need]) -> Bool {
  any need in needs { need.clear_from <= second <= need.last }
}

pub spec fn are_clear(passes: [Pass], needs: [Need]) -> Bool {
  every pass in passes {
    every second in pass.first..=pass.last { is_clear(second, needs) }
  }
}

pub fn group(needs: [Need], choice: [Bool], cue: Cue) -> List<Pass> {
  require choice.size == needs.size, are_in_order(needs)
  claim are_apart(result, needs, cue)
  claim are_clear(result, needs)
  claim hold_chosen(result, needs, choice)
  claim total_time(result, cue) == tally(needs, choice, cue).time
  claim total_damage(result) == tally(needs, choice, cue).damage

  var passes = List<Pass>()
  for at, need in needs {
    invariant total_time(passes, cue) == tally(needs, choice[..at], cue).time
    invariant total_damage(passes) == tally(needs, choice[..at], cue).damage
    invariant if passes.last() is some(latest) {
      tally(needs, choice[..at], cue).last == latest.last
        and at > 0
        and latest.first <= needs[at - 1].first
        and latest.last <= needs[at - 1].last
    } else {
      tally(needs, choice[..at], cue).last is none
    }

    if not choice[at] { continue }
    if edit passes.last() is some(latest)
        and need.first - latest.last - 1 <= cue
        and need.clear_from <= latest.last {
      latest.last = need.last
      latest.damage += need.damage
    } else {
      passes.push(Pass { first: need.first, last: need.last, damage: need.damage, opener: at })
    }
  }

  passes
}

pub fn time(passes: [Pass], cue: Cue) -> Int {
  claim result == total_time(passes, cue)

  passes.sum(pass => cue + pass.last - pass.first + 1)
}

pub fn time_for_all(needs: [Need], cue: Cue) -> Int {
  time(group(needs, List.filled(needs.size, true), cue), cue)
}
