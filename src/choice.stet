// Chooses the stretches that reach most damage in the time there is.
//
// It works back from the tape's end, and finds the most that the rest can give in each number of
// seconds. A best choice never plays over a stretch without choosing it, so all that matters of the
// earlier stretches is whether the one just before was chosen.
part choice_lemmas

import ./passes { Cue, Need, Tally, tally }

// The numbers of seconds that may be left at some point. It includes both ends.
type Window { low: Size, high: Size } where low <= high

// The most damage that the needs from `start` on can give, for each number in the window. The deck
// is `rolling` if the need before them was chosen, and otherwise `stopped`.
type Outlook { start: Size, window: Window, stopped: List<Int>, rolling: List<Int> }

// It fits, and no other choice that fits reaches more damage, or as much in less time.
pub spec fn is_best(choice: [Bool], needs: [Need], cue: Int, seconds: Int) -> Bool {
  ours = tally(needs, choice, cue)
  choice.size == needs.size and ours.time <= seconds and every other: List<Bool> {
    theirs = tally(needs, other, cue)
    if other.size == needs.size and theirs.time <= seconds {
      theirs.damage < ours.damage or (theirs.damage == ours.damage and theirs.time >= ours.time)
    }
  }
}

// Says of each need whether it's chosen. A tie goes to the least time, and then to the choice that
// has the earliest need on which they differ.
pub fn best(needs: [Need], cue: Cue, seconds: Size) -> List<Bool> {
  require passes.are_in_order(needs)
  claim is_best(result, needs, cue, seconds)

  all = List.filled(needs.size, true)
  if passes.time(passes.group(needs, all, cue), cue) <= seconds {
    proof choosing_all_is_best(all, needs, cue, seconds)
    return all
  }

  (window, nothing) = (Window { low: 0, high: seconds }, List.filled(seconds + 1, 0))
  var saved = List<Outlook>()
  saved.push(Outlook { start: needs.size, window, stopped: nothing, rolling: nothing })
  whole = outlook_from(0, window, needs, cue, edit saved).stopped
  var wanted = whole[seconds]
  var left = whole.find(wanted) else panic("it came from that list")
  spec least = left
  spec top = wanted
  prove every fewer in 0..least { most(needs, cue, 0, none, fewer) == whole[fewer] }

  var choice = List<Bool>()
  for at, need in needs {
    invariant choice.size == at and 0 <= left
    invariant wanted == most(needs, cue, at, deck_before(needs, at, choice.last() == true), left)
    invariant tally(needs, choice, cue).damage + wanted == top
    invariant tally(needs, choice, cue).time + left <= least

    cost = added_time(needs, cue, at, is_rolling: choice.last() == true)
    after = Window { low: max(left - cost, 0), high: left }
    rest = outlook_from(at + 1, after, needs, cue, edit saved)
    is_chosen = cost <= left and need.damage + rest.rolling[left - cost - rest.window.low] == wanted
    choice.push(is_chosen)
    if is_chosen {
      left -= cost
      wanted -= need.damage
    }
  }

  proof reaching_most_soonest_is_best(choice, needs, cue, seconds)
  choice
}

// The outlooks are worked out backward but asked for forward, and all of them could take gigabytes.
// So it saves the next few, and only now and then a later one, from which to work the others out
// again. That's quicker the second time, when more is known of the seconds that are left.
fn outlook_from(
  start: Size,
  window: Window,
  needs: [Need],
  cue: Cue,
  edit saved: List<Outlook>,
) -> Outlook {
  proved require every each in saved { is_right(each, needs, cue) }
  claim every each in saved { is_right(each, needs, cue) }
  claim result.start == start and is_right(result, needs, cue)
  claim result.window.low <= window.low or result == (old saved).last()

  stride = needs.size.isqrt() + 1
  var outlook = saved.pop() else panic("the tape's end is saved until it's asked for")
  var most_spent: Size = needs[start..outlook.start].sum(need => time_alone(need, cue))
  while outlook.start != start {
    most_spent -= time_alone(needs[outlook.start - 1], cue)
    earlier = outlook.earlier(Window { ..window, low: max(window.low - most_spent, 0) }, needs, cue)
    if outlook.start - start < stride or (needs.size - outlook.start) % stride == 0 {
      saved.push(outlook)
    }

    outlook = earlier
  }

  outlook
}

// Returns the outlook from one need earlier.
fn Outlook.earlier(self, window: Window, needs: [Need], cue: Cue) -> Outlook {
  proved require is_right(self, needs, cue)
  claim is_right(result, needs, cue) and result.window == window

  at = @start - 1
  Outlook {
    start: at,
    window,
    stopped: @with_option(window, needs[at].damage, added_time(needs, cue, at, is_rolling: false)),
    rolling: @with_option(window, needs[at].damage, added_time(needs, cue, at, is_rolling: true)),
  }
}

// For each number in the window, it's the better of skipping the need before and paying for it.
fn Outlook.with_option(self, window: Window, damage: Int, cost: Size) -> List<Int> {
  claim every at, reached in result {
    skipping = window.low + at - @window.low
    0 <= skipping < @stopped.size
      and if cost > window.low + at {
        reached == @stopped[skipping]
      } else {
        0 <= skipping - cost < @rolling.size
          and reached == max(@stopped[skipping], damage + @rolling[skipping - cost])
      }
  }

  var totals = copy @stopped[window.low - @window.low..=window.high - @window.low]
  enough = max(window.low, cost)
  if enough <= window.high {
    rest = @rolling[enough - cost - @window.low..=window.high - cost - @window.low]
    raise(edit totals[enough - window.low..], rest, damage)
  }

  totals
}

// Nearly all of the work is here.
simd fn raise(edit totals: [Int], rest: [Int], damage: Int) {
  require totals.size == rest.size
  claim totals.size == rest.size
    and every at, reached in totals { reached == max((old totals)[at], damage + rest[at]) }

  for at in 0..totals.size { totals[at] = max(totals[at], damage + rest[at]) }
}

fn time_alone(need: Need, cue: Cue) -> Size { cue + need.last - need.first + 1 }

fn added_time(needs: [Need], cue: Cue, at: Size, is_rolling: Bool) -> Size {
  alone = time_alone(needs[at], cue)
  can_play_on = is_rolling and at > 0 and needs[at].clear_from <= needs[at - 1].last
  if can_play_on { min(alone, needs[at].last - needs[at - 1].last) } else { alone }
}
