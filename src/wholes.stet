// Finds the *whole* captures, which play all of the tape straight through. A file of recaptures may
// go anywhere and look as if it played on, so these are believed over it.
import time { Date }
import ./draft { Draft }
import ./forks
import ./format { frames_per_second }
import ./spans { Span, longest_dropout }

// What one capture shows of the tape.
type Coverage {
  // The frames that have a landmark, without those that it shows again.
  pictures: Int = 0,
  // The frames that it dropped, or has wholly flagged.
  lost: Int = 0,
  // How often it comes into a run after the first second.
  late_starts: Int = 0,
  // How often its date goes back.
  earlier_dates: Int = 0,
  last_date: Date? = none,
  // It never goes back to a place that it has shown.
  is_straight: Bool = true,
}

// Whoever pressed the buttons may have missed a little at each end.
fn Coverage.is_whole(self, most_pictures: Int) -> Bool {
  @is_straight and @late_starts <= 1 and 8 * (@pictures + @lost) > 7 * most_pictures
}

// The lowest is the likeliest to have the tape's order.
fn Coverage.rank(self) -> (Int, Int, Int) { (@late_starts, -@pictures, @earlier_dates) }

// Recaptures can add up to the whole tape in another order. So of those that look whole, this
// returns the most that agree, the best first.
pub fn find(draft: Draft) -> List<Size> {
  entries = draft.catalog.entries
  climbs = spans.climbs(draft.catalog)
  links = spans.anchored_pairs(draft.anchors, climbs, climbs)
    .keys()
    .group_by(((ours, theirs)) => (entries[ours.start].capture, entries[theirs.start].capture))

  var coverages = measure(draft)
  for (ours, theirs), pairs in links {
    if ours == theirs and pairs.any(((a, b)) => forks.between(draft, a, b) is none) {
      coverages[ours].is_straight = false
    }
  }

  most_pictures = coverages.map((_, coverage) => coverage.pictures).max() else return []
  candidates = coverages.keys()
    .filter(capture => coverages[capture].is_whole(most_pictures))
    .sorted_by(capture => coverages[capture].rank())
  camps = candidates.map(ours => candidates.filter(theirs => {
    ours == theirs or (links.get((ours, theirs)) is some(pairs) and have_one_order(draft, pairs))
  }))

  camps.max_by(camp => camp.size) else []
}

fn measure(draft: Draft) -> Map<Size, Coverage> {
  entries = draft.catalog.entries
  var is_shown_again = List.filled(entries.size, false), coverages = Map<Size, Coverage>()
  for (a, b) in draft.anchors {
    if entries[a].capture == entries[b].capture { is_shown_again[b] = true }
  }

  for frame, entry in entries {
    edit coverage = coverages.get_or_insert(entry.capture, Coverage {})
    coverage.pictures += Int(draft.ranking.has_landmark(frame) and not is_shown_again[frame])
    coverage.lost += Int(draft.catalog.is_unreadable(frame))

    if entry.date is some(date) {
      coverage.earlier_dates += Int(coverage.last_date is some(last) and date < last)
      coverage.last_date = date
    }

    is_first = frame == 0 or entries[frame - 1].capture != entry.capture
    enters_run = is_first or entry.counter < entries[frame - 1].counter
    skipped = if enters_run {
      entry.counter
    } else {
      entry.counter - entries[frame - 1].counter - 1
    }

    if enters_run and skipped >= frames_per_second { coverage.late_starts += 1 }
    if 0 < skipped <= longest_dropout { coverage.lost += skipped }
  }

  coverages
}

// Whether the runs of two captures match one to one, and in order.
fn have_one_order(draft: Draft, pairs: [(Span, Span)]) -> Bool {
  is_rising(pairs) or is_rising(pairs.filter(((a, b)) => forks.between(draft, a, b) is none))
}

fn is_rising(pairs: [(Span, Span)]) -> Bool {
  starts = pairs.map(((ours, theirs)) => (ours.start, theirs.start)).sorted()
  every at in 1..starts.size {
    starts[at - 1].0 < starts[at].0 and starts[at - 1].1 < starts[at].1
  }
}

// Returns the captures that look whole, and then the others by how much of the tape they show.
pub fn best_first(draft: Draft, look_whole: [Size]) -> List<Size> {
  coverages = measure(draft)
  others = coverages.keys().filter(capture => not look_whole.has(capture))
  look_whole + others.sorted_by(capture => -coverages[capture].pictures)
}
