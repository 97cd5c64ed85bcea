// Why the choice is the best one.
part of choice

// What an outlook holds. `last` is the second at which the deck is, if it's rolling.
spec fn most(needs: [Need], cue: Int, start: Int, last: Int?, left: Int) -> Int {
  decreases needs.size - start

  need = needs.get(start) else return 0
  skipping = most(needs, cue, start + 1, none, left)
  cost = passes.time_after(last, need, cue)
  if cost > left { return skipping }
  max(skipping, need.damage + most(needs, cue, start + 1, need.last, left - cost))
}

spec fn deck_before(needs: [Need], start: Int, is_rolling: Bool) -> Int? {
  if is_rolling and needs.get(start - 1) is some(need) { need.last } else { none }
}

spec fn is_right(outlook: Outlook, needs: [Need], cue: Int) -> Bool {
  Outlook { start, window, stopped, rolling } = outlook
  (every at, damage in stopped { damage == most(needs, cue, start, none, window.low + at) })
    and every at, damage in rolling {
      damage == most(needs, cue, start, deck_before(needs, start, true), window.low + at)
    }
}

proof fn more_time_never_hurts(
  needs: [Need],
  cue: Int,
  start: Int,
  last: Int?,
  left: Int,
  more: Int,
) {
  require left <= more
  claim most(needs, cue, start, last, left) <= most(needs, cue, start, last, more)
  decreases needs.size - start

  if needs.get(start) is some(need) {
    cost = passes.time_after(last, need, cue)
    more_time_never_hurts(needs, cue, start + 1, none, left, more)
    more_time_never_hurts(needs, cue, start + 1, need.last, left - cost, more - cost)
  }
}

// Playing over a need takes as long as choosing it.
proof fn playing_over_gains_nothing(needs: [Need], cue: Int, at: Int, last: Int?, left: Int) {
  require passes.are_in_order(needs), 0 <= at < needs.size, cue >= 0
  require if last is some(end) { end <= needs[at].last }
  claim most(needs, cue, at + 1, last, left) <= most(needs, cue, at, last, left)

  if needs.get(at + 1) is some(next)
      and last is some(end)
      and next.first <= end + 1 + cue
      and next.clear_from <= end {
    both = passes.time_after(last, needs[at], cue) + passes.time_after(needs[at].last, next, cue)
    more_time_never_hurts(needs, cue, at + 2, next.last, left - (next.last - end), left - both)
  }
}

// However a choice begins, what it has and what it can still get are no more than the whole's most.
proof fn no_choice_beats_most(needs: [Need], cue: Int, choice: [Bool], seconds: Int) {
  require passes.are_in_order(needs), choice.size <= needs.size, cue >= 0

  spec so_far = tally(needs, choice, cue)
  claim so_far.time >= 0
  claim if so_far.last is some(end) { choice.size > 0 and end <= needs[choice.size - 1].last }
  claim if so_far.time <= seconds {
    so_far.damage + most(needs, cue, choice.size, so_far.last, seconds - so_far.time)
      <= most(needs, cue, 0, none, seconds)
  }

  if choice.size > 0 {
    shorter = choice[..choice.size - 1]
    no_choice_beats_most(needs, cue, shorter, seconds)

    // This is why it's enough to know whether the need just before was chosen.
    before = tally(needs, shorter, cue)
    playing_over_gains_nothing(needs, cue, shorter.size, before.last, seconds - before.time)
  }
}

proof fn leaving_any_out_loses(needs: [Need], cue: Int, all: [Bool], other: [Bool]) {
  require other.size == all.size <= needs.size, every is_chosen in all { is_chosen }
  claim tally(needs, other, cue) == tally(needs, all, cue)
    or tally(needs, other, cue).damage < tally(needs, all, cue).damage

  if all.size > 0 {
    leaving_any_out_loses(needs, cue, all[..all.size - 1], other[..all.size - 1])
  }
}

proof fn choosing_all_is_best(all: [Bool], needs: [Need], cue: Int, seconds: Int) {
  require all.size == needs.size, every is_chosen in all { is_chosen }
  require tally(needs, all, cue).time <= seconds
  claim is_best(all, needs, cue, seconds)

  prove every other: List<Bool> {
    (ours, theirs) = (tally(needs, all, cue), tally(needs, other, cue))
    if other.size == needs.size { theirs == ours or theirs.damage < ours.damage }
  } by {
    leaving_any_out_loses(needs, cue, all, other)
  }
}

proof fn reaching_most_soonest_is_best(choice: [Bool], needs: [Need], cue: Int, seconds: Int) {
  require passes.are_in_order(needs), choice.size == needs.size, cue >= 0

  spec ours = tally(needs, choice, cue)

  require ours.time <= seconds, ours.damage == most(needs, cue, 0, none, seconds)
  require every fewer in 0..ours.time { most(needs, cue, 0, none, fewer) != ours.damage }

  claim is_best(choice, needs, cue, seconds)

  prove every other: List<Bool> {
    theirs = tally(needs, other, cue)
    if other.size == needs.size and theirs.time <= seconds {
      theirs.time >= 0 and theirs.damage <= most(needs, cue, 0, none, theirs.time) <= ours.damage
    }
  } by {
    no_choice_beats_most(needs, cue, other, tally(needs, other, cue).time)
    more_time_never_hurts(needs, cue, 0, none, tally(needs, other, cue).time, seconds)
  }
}
