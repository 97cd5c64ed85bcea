// The spots that the deck mustn't play: how they're written, and what they put out of reach.
import ./passes { Need }
import ./runs { Extent, Reading, Runs }

// The seconds of one run, including both `from` and `to`. A number that's too large for a Size is
// kept as the largest, which is just as far past the end of any tape.
pub data Spot { typed: Text, run: Size, from: Size, to: Size } where run >= 1, from <= to

pub data NotOnTape { spot: Spot }

pub Spot is Shown {
  fn text(self) -> Text { @typed }
}

pub Spot is FromText {
  misfit = "must be RUN,FROM,TO, as in 3,0:00:08,0:00:09, with RUN at least 1 and FROM not after TO"

  fn read(text: Str) -> Spot? {
    [number, from, to] = text.split(',').list() else return none
    (run, first, last) = (try number.parse_size_clamped(), try read_time(from), try read_time(to))
    if run < 1 or is_later(from, to) { return none }
    Spot { typed: text, run, from: first, to: last }
  }
}

fn read_time(text: Str) -> Size? {
  [hours, minutes, seconds] = text.split(':').list() else return none
  past_the_hour = (try read_two_digits(minutes)) * 60 + (try read_two_digits(seconds))
  Size.of(i128(try hours.parse_size_clamped()) * 3600 + past_the_hour) else Size.largest()
}

fn read_two_digits(text: Str) -> Int? {
  number = try text.parse_digits(10)
  if text.size == 2 and number < 60 { number } else { none }
}

// Compares two times by their digits, so that it's right for those too large for a Size too.
fn is_later(time: Str, other: Str) -> Bool {
  (ours, theirs) = (time.trim_start_chars("0"), other.trim_start_chars("0"))
  (ours.size, ours) > (theirs.size, theirs)
}

pub spec fn Spot.start(self) -> Reading { Reading { run: @run, second: @from } }

// The extent has just the seconds of the tape at which the deck shows one of the spot's.
pub spec fn Spot.is_at(self, extent: Extent, runs: Runs) -> Bool {
  runs.shows(@start(), extent.first) and every reading: Reading {
    every second: Int {
      if runs.shows(reading, second) {
        (extent.first <= second <= extent.last)
          == (reading.run == @run and @from <= reading.second <= @to)
      }
    }
  }
}

pub fn Spot.locate(self, runs: Runs) -> Extent {
  claim if succeeds { @is_at(result, runs) }
  claim if fails {
    every second: Int { not runs.shows(@start(), second) }
  }

  whole = runs.extent_of(@run) else fail NotOnTape { spot: self }
  if whole.first + @from > whole.last { fail NotOnTape { spot: self } }
  Extent { first: whole.first + @from, last: min(whole.first + @to, whole.last) }
}

pub spec fn has_any(avoided: [Extent], first: Int, last: Int) -> Bool {
  any extent in avoided { extent.first <= last and first <= extent.last }
}

// Returns none if the need has an avoided second. Otherwise it notes the nearest one before it.
pub fn within_reach(need: Need, avoided: [Extent]) -> Need? {
  claim (result is none) == has_any(avoided, need.first, need.last)
  claim if result is some(kept) {
    (kept.first, kept.last, kept.damage) == (need.first, need.last, need.damage)
      and not has_any(avoided, kept.clear_from, kept.last)
      and (kept.clear_from == 0 or any extent in avoided { kept.clear_from == extent.last + 1 })
  }

  var clear_from = 0
  for extent in avoided {
    if extent.first <= need.last { clear_from = max(clear_from, extent.last + 1) }
  }

  if clear_from > need.first { return none }
  Need { ..need, clear_from }
}
