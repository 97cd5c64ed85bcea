// A capture may have the same blocks twice at one counter. In a *replay* it was rewound, and shows
// the same place again. Otherwise the frames are *lookalikes*, and those blocks are no landmarks.
import ./catalog { FrameId }
import ./compare
import ./draft { Draft }
import ./format { Counter }
import ./spans { Span }

// Returns the draft's pairs within one capture that aren't known to be a stall or part of a replay.
pub fn lookalikes(draft: Draft, crossings: [FrameId]) -> List<(FrameId, FrameId)> {
  unbroken = spans.cut(spans.unbroken(draft.catalog), crossings)
  climbs = without_false_gaps(draft, climbs_between_rewinds(draft, unbroken, crossings), unbroken)
  var lengths = Map<(Span, Span), Int>(), found = List<(FrameId, FrameId)>()
  for (a, b) in draft.own_pairs {
    var earlier = spans.around(unbroken, a), later = spans.around(unbroken, b)

    // A fall to 0 is likely to be a restart, so what follows is compared beyond any gaps.
    if earlier != later and draft.catalog.entries[later.start].counter == 0 {
      earlier.end = spans.around(climbs, a).end
      later.end = spans.around(climbs, b).end
    }

    if earlier != later {
      length =
        lengths.get_or_insert_by((earlier, later), () => replay_length(draft, earlier, later))

      // A blue screen that lasts for one frame is at just one counter too.
      is_too_short =
        length == 0 or (length == 1 and (draft.catalog.is_plain(a) or draft.catalog.is_plain(b)))
      if is_too_short { found.push((a, b)) }
    }
  }

  found
}

// Divides the captures where the counter falls, and where a rewind over a restart has raised it.
fn climbs_between_rewinds(draft: Draft, unbroken: [Span], crossings: [FrameId]) -> List<Span> {
  var is_start = List.filled(draft.catalog.entries.size, false)
  for span in spans.climbs(draft.catalog) { is_start[span.start] = true }
  for frame in crossings { is_start[frame] = true }
  linked = draft.own_pairs.map(((a, b)) => (spans.around(unbroken, a), spans.around(unbroken, b)))
  for (earlier, later) in Set.of(linked) {
    if earlier != later and replay_length(draft, earlier, later) > 0 {
      is_start[later.start] = true
    }
  }

  spans.split(is_start)
}

// A rewind over a restart can look like a gap. So this divides a climb at any gap where another
// capture matches what follows, but came to it by way of other pictures.
fn without_false_gaps(draft: Draft, climbs: [Span], unbroken: [Span]) -> List<Span> {
  // It only matters for climbs that share a picture, and most captures have none.
  var replayed = Set<Span>()
  for (a, b) in draft.own_pairs {
    (earlier, later) = (spans.around(climbs, a), spans.around(climbs, b))
    if earlier != later { replayed.extend([earlier, later]) }
  }

  if replayed.is_empty() { return climbs }

  var compared = Set<(Span, Span)>()
  for (a, b) in draft.pairs {
    for (ours, theirs) in [(a, b), (b, a)] {
      climb = spans.around(climbs, ours)
      if not replayed.has(climb) { continue }
      gap_end = spans.around(unbroken, ours).start
      if gap_end > climb.start and compare.frames(draft.ranking, ours, theirs) == :same {
        compared.add((spans.around(unbroken, gap_end - 1), spans.around(climbs, theirs)))
      }
    }
  }

  false_gaps = compared.filter(
    ((before_gap, theirs)) => compare.last_telling(draft.ranking, before_gap, theirs) == :different
  )
  spans.cut(climbs, false_gaps.map(((before_gap, _)) => before_gap.end))
}

// Counts the places that a later climb plays again. It's 0 if the two are different recordings.
fn replay_length(draft: Draft, earlier: Span, later: Span) -> Int {
  var same = Set<Counter>(), different = Set<Counter>(), since_same = Set<Counter>()
  for (frame, likeness) in compare.telling_overlap(draft.ranking, later, earlier) {
    counter = draft.catalog.entries[frame].counter
    if likeness == :same {
      same.add(counter)
      since_same = Set()
    } else if likeness == :different {
      different.add(counter)
      since_same.add(counter)
    }
  }

  // Recordings may open with the same pictures, and then part ways. One frame may just be garbled.
  only_begin_alike = draft.catalog.entries[later.start].counter == 0 and since_same.size > 1
  if same.size <= different.size or only_begin_alike { 0 } else { same.size }
}
