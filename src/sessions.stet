// Divides a reel by recording date. The camera only dates a frame now and then.
import time { Date }

// What's known of one position: its run of the counter, and the date that its copies agree on.
pub data Stamp { run: Int, date: Date? }

// It holds the positions from `start`, up to but not including `end`.
pub data Session { date: Date?, start: Size, end: Size }

// The sessions hold the first `size` positions in order, with none left out or repeated.
spec fn covers(sessions: [Session], size: Int) -> Bool {
  (if sessions.size == 0 {
    size == 0
  } else {
    sessions[0].start == 0 and sessions[sessions.size - 1].end == size
  })
    and (every session in sessions { session.start < session.end <= size })
    and (every at in 1..sessions.size { sessions[at - 1].end == sessions[at].start })
}

// No frame is filed under another date than its own.
spec fn respects_dates(sessions: [Session], stamps: [Stamp]) -> Bool {
  every session in sessions {
    every at, stamp in stamps {
      if session.start <= at < session.end { stamp.date is none or stamp.date == session.date }
    }
  }
}

// A date holds until the next date or the end of its run, and a run's first date holds from the
// run's start. A run that has none is undated, unless it has the same date on both sides.
pub fn divide(stamps: [Stamp]) -> List<Session> {
  claim covers(result, stamps.size)
  claim respects_dates(result, stamps)
  claim every at in 1..result.size { result[at - 1].date != result[at].date }

  upcoming = next_dated(stamps)
  var sessions = List<Session>(), date: Date? = none
  for at, stamp in stamps {
    if stamp.date is not none {
      date = stamp.date
    } else if at == 0 or stamp.run != stamps[at - 1].run {
      date = if upcoming[at] is some(next) and (next.run == stamp.run or next.date == date) {
        next.date
      } else {
        none
      }
    }

    if sessions.size > 0 and sessions[sessions.size - 1].date == date {
      sessions[sessions.size - 1].end = at + 1
    } else {
      sessions.push(Session { date, start: at, end: at + 1 })
    }
  }

  sessions
}

// Returns, for each position, the first stamp from there on that has a date.
fn next_dated(stamps: [Stamp]) -> List<Stamp?> {
  var found = List<Stamp?>(), next: Stamp? = none
  for stamp in reverse stamps {
    if stamp.date is not none { next = stamp }
    found.push(next)
  }

  found.reverse()
  found
}
