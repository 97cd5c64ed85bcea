// Chooses the stretches that reach most damage in the time there is.
//
// It works back from the tape's end, and finds the most that the rest can give in each number of
// seconds. A best choice never plays over a stretch without choosing it, so all that matters of the
// earlier stretches is whether the one just before was chosen.
import ./passes { Cue, Need }

// The numbers of seconds that may be left at some point. It includes both ends.
type Window { low: Size, high: Size } where low <= high

// The most damage that the needs from `start` on can give, for each number in the window. The deck
// is `rolling` if the need before them was chosen, and otherwise `stopped`.
type Outlook { start: Size, window: Window, stopped: List<Int>, rolling: List<Int> }

// Says of each need whether it's chosen. A tie goes to the least time, and then to the choice that
// has the earliest need on which they differ.
pub fn best(needs: [Need], cue: Cue, seconds: Size) -> List<Bool> {
  require passes.are_in_order(needs)

  if passes.time_for_all(needs, cue) <= seconds { return List.filled(needs.size, true) }

  (window, nothing) = (Window { low: 0, high: seconds }, List.filled(seconds + 1, 0))
  var saved = List<Outlook>()
  saved.push(Outlook { start: needs.size, window, stopped: nothing, rolling: nothing })
  whole = outlook_from(0, window, needs, cue, edit saved).stopped
  var wanted = whole[seconds]
  var left = whole.find(wanted) else panic("it came from that list")

  var choice = List<Bool>()
  for at, need in needs {
    cost = added_time(needs, cue, at, is_rolling: choice.last() == true)
    after = Window { low: max(left - cost, 0), high: left }
    rest = outlook_from(at + 1, after, needs, cue, edit saved)
    is_chosen = cost <= left and need.damage + rest.rolling[left - cost - rest.window.low] == wanted
    choice.push(is_chosen)
    if is_chosen {
      left -= cost
      wanted -= need.damage
    }
  }

  choice
}

// The outlooks are worked out backward but asked for forward, and all of them could take gigabytes.
// So it saves the next few, and only now and then a later one, from which to work the others out
// again. That's quicker the second time, when more is known of the seconds that are left.
fn outlook_from(
  start: Size,
  window: Window,
  needs: [Need],
  cue: Cue,
  edit saved: List<Outlook>,
) -> Outlook {
  stride = needs.size.isqrt() + 1
  var outlook = saved.pop() else panic("the tape's end is saved until it's asked for")
  var most_spent = needs[start..outlook.start].sum(need => time_alone(need, cue))
  while outlook.start != start {
    most_spent -= time_alone(needs[outlook.start - 1], cue)
    earlier = outlook.earlier(Window { ..window, low: max(window.low - most_spent, 0) }, needs, cue)
    if outlook.start - start < stride or (needs.size - outlook.start) % stride == 0 {
      saved.push(outlook)
    }

    outlook = earlier
  }

  outlook
}

// Returns the outlook from one need earlier.
fn Outlook.earlier(self, window: Window, needs: [Need], cue: Cue) -> Outlook {
  at = @start - 1
  Outlook {
    start: at,
    window,
    stopped: @with_option(window, needs[at].damage, added_time(needs, cue, at, is_rolling: false)),
    rolling: @with_option(window, needs[at].damage, added_time(needs, cue, at, is_rolling: true)),
  }
}

// For each number in the window, it's the better of skipping the need before and paying for it.
fn Outlook.with_option(self, window: Window, damage: Int, cost: Size) -> List<Int> {
  var most = copy @stopped[window.low - @window.low..=window.high - @window.low]
  enough = max(window.low, cost)
  if enough <= window.high {
    rest = @rolling[enough - cost - @window.low..=window.high - cost - @window.low]
    raise(edit most[enough - window.low..], rest, damage)
  }

  most
}

// Nearly all of the work is here.
simd fn raise(edit most: [Int], rest: [Int], damage: Int) {
  require most.size == rest.size

  for at in 0..most.size { most[at] = max(most[at], damage + rest[at]) }
}

fn time_alone(need: Need, cue: Cue) -> Size { cue + need.last - need.first + 1 }

fn added_time(needs: [Need], cue: Cue, at: Size, is_rolling: Bool) -> Size {
  alone = time_alone(needs[at], cue)
  if is_rolling and at > 0 { min(alone, needs[at].last - needs[at - 1].last) } else { alone }
}
