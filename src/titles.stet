// Recordings may open with the same moving *title*. Its frames are each at one counter, as
// landmarks are, but they don't say which run they're in. That goes for all of them, even one that
// dropouts have left in just one recording of each capture.
import ./catalog { FrameId }
import ./compare
import ./draft { Draft }
import ./forks { Fork }
import ./format { frames_per_second }
import ./spans { Span, longest_dropout }

// Returns the frames that may be in a title.
pub fn find(draft: Draft, crossings: [FrameId]) -> List<FrameId> {
  entries = draft.catalog.entries
  plays = spans.cut(draft.plays, crossings)
  by_capture = spans.anchored_pairs(draft.anchors, plays, plays)
    .keys()
    .group_by(((ours, theirs)) => (ours, entries[theirs.start].capture))

  var forks_of = Map<Span, List<Fork>>()
  for (ours, capture), pairs in by_capture {
    is_own = capture == entries[ours.start].capture
    if pairs.size == 1 and not is_own and end_alike(draft, ours, pairs[0].1) { continue }

    // A play that ends in noise forks too. So one capture has to show both recordings, and a
    // restart before the later one, unless the two open their runs and mostly differ.
    compared = pairs.map(((_, theirs)) => (theirs, forks.between(draft, ours, theirs)))
    like_ours: List<Span> = if is_own {
      [ours]
    } else {
      compared.filter(((_, fork)) => fork is none).map(((play, _)) => play)
    }

    for (theirs, found) in compared {
      fork = found else continue
      shows_both = like_ours.any(play => {
        later = spans.around(draft.plays, max(play.start, theirs.start))
        entries[play.end - 1].counter >= fork.first_different
          and entries[later.start].counter <= longest_dropout
      })

      stand_apart =
        fork.mostly_differs and [ours, theirs].all(play => spans.opens_a_run(draft.catalog, play))
      if (shows_both or stand_apart) and not may_have_crossed(draft, ours, theirs, fork) {
        for play in [ours, theirs] { forks_of.get_or_insert(play, []).push(fork) }
      }
    }
  }

  forks_of.keys().flat_map(play => {
    end = title_end(forks_of[play])
    play.frames().filter(frame => entries[frame].counter < end)
  })
}

// Most plays match all through, and the last second that they share says so soonest.
fn end_alike(draft: Draft, a: Span, b: Span) -> Bool {
  entries = draft.catalog.entries
  (shorter, longer) = if entries[a.end - 1].counter < entries[b.end - 1].counter {
    (a, b)
  } else {
    (b, a)
  }

  ending = Span { start: max(shorter.start, shorter.end - frames_per_second), end: shorter.end }
  compare.last_telling(draft.ranking, ending, longer) == :same
}

// Returns the first counter that's known to be beyond the longest title.
fn title_end(found: [Fork]) -> Int {
  last_same = found.map(fork => fork.last_same).max() else panic("a title has a fork")
  found.map(fork => fork.first_different).filter(counter => counter > last_same).min()
    else panic("a fork differs after its last match")
}

// Two plays of one recording fork too, if one has a crossing that no capture could witness.
fn may_have_crossed(draft: Draft, ours: Span, theirs: Span, fork: Fork) -> Bool {
  is_at_gap = fork.first_different > fork.last_same + 1
  are_long = [ours, theirs].all(play => spans.lasts_a_second(draft.catalog, play))
  (is_at_gap and not are_long) or forks.have_one_restart(draft, ours, theirs)
}
