// Chooses the stretches that reach most damage in the time there is.
//
// It works back from the tape's end, and finds the most that the rest can give in each number of
// seconds. A best choice never plays over a stretch without choosing it, so all that matters of the
// earlier stretches is whether the one just before was chosen.
import ./passes { Cue, Need }

// The most damage that the needs from `start` on can give, by the seconds that are left. The deck
// is `rolling` if the need before them was chosen, and otherwise `stopped`.
type Outlook { start: Size, stopped: List<Int>, rolling: List<Int> }

// Says of each need whether it's chosen. A tie goes to the least time, and then to the choice that
// has the earliest need on which they differ.
pub fn best(needs: [Need], cue: Cue, seconds: Size) -> List<Bool> {
  require passes.are_in_order(needs)

  if passes.time_for_all(needs, cue) <= seconds { return List.filled(needs.size, true) }

  nothing = List.filled(seconds + 1, 0)
  var saved: List<Outlook> = [Outlook { start: needs.size, stopped: nothing, rolling: nothing }]
  whole = outlook_from(0, needs, cue, edit saved).stopped
  var wanted = whole[seconds]
  var left = whole.find(wanted) else panic("it came from that list")

  var choice = List<Bool>()
  for at, need in needs {
    rest = outlook_from(at + 1, needs, cue, edit saved).rolling
    cost = added_time(needs, cue, at, is_rolling: choice.last() == true)
    is_chosen = cost <= left and need.damage + rest[left - cost] == wanted
    choice.push(is_chosen)
    if is_chosen {
      left -= cost
      wanted -= need.damage
    }
  }

  choice
}

// The outlooks are worked out backward but asked for forward, and all of them could take gigabytes.
// So it saves the next few, and only now and then a later one, from which to work the others out
// again. That does each one twice at most.
fn outlook_from(start: Size, needs: [Need], cue: Cue, edit saved: List<Outlook>) -> Outlook {
  stride = needs.size.isqrt() + 1
  var outlook = saved.pop() else panic("the tape's end is saved until it's asked for")
  while outlook.start != start {
    earlier = outlook.earlier(needs, cue)
    if outlook.start - start < stride or (needs.size - outlook.start) % stride == 0 {
      saved.push(outlook)
    }

    outlook = earlier
  }

  outlook
}

// Returns the outlook from one need earlier.
fn Outlook.earlier(self, needs: [Need], cue: Cue) -> Outlook {
  at = @start - 1
  Outlook {
    start: at,
    stopped: @with_option(needs[at].damage, added_time(needs, cue, at, is_rolling: false)),
    rolling: @with_option(needs[at].damage, added_time(needs, cue, at, is_rolling: true)),
  }
}

// For each number of seconds, it's the better of skipping the need before and paying for it.
fn Outlook.with_option(self, damage: Int, cost: Size) -> List<Int> {
  var most = copy @stopped
  for left in cost..most.size { most[left] = max(most[left], damage + @rolling[left - cost]) }
  most
}

fn added_time(needs: [Need], cue: Cue, at: Size, is_rolling: Bool) -> Size {
  own_pass = cue + needs[at].last - needs[at].first + 1
  if not is_rolling or at == 0 { return own_pass }
  min(own_pass, needs[at].last - needs[at - 1].last)
}
