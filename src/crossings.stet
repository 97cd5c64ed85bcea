// A file *crosses* where it goes into another run and its counter doesn't fall, as when one pass
// ends at 0:00:24 of run 2 and the next begins at 0:00:25 of run 1. That looks like playing on, so
// it takes a *witness*: another capture that has both sides, but came to the second by other
// pictures.
import ./catalog { Catalog, FrameId }
import ./compare { Likeness }
import ./draft { Draft }
import ./forks
import ./format { frames_per_second }
import ./spans { Span }
import ./wholes

// Returns the frames on which the crossings land.
pub fn find(draft: Draft, look_whole: [Size]) -> List<FrameId> {
  catalog = draft.catalog
  climbs = spans.climbs(catalog)
  links = spans.anchored_pairs(draft.anchors, climbs, sure_plays(draft)).keys()
  by_witness = links.group_by(((_, play)) => catalog.entries[play.start].capture)

  // A file that crosses makes a true capture seem to. So the best witnesses are heard first, and
  // each is cut where those before it have shown that it crosses.
  var seams = List<Span>()
  for witness in wholes.best_first(draft, look_whole) {
    own_links = by_witness.get(witness) else continue
    known = landings(catalog, seams)
    for climb, pairs in own_links.group_by(((climb, _)) => climb) {
      if catalog.entries[climb.start].capture == witness { continue }
      plays = pairs.flat_map(((_, play)) => parts(play, known))
      seams.append(seams_in(draft, look_whole, climb, plays, frames_to_differ: 2))
    }
  }

  // The two sides may be in a capture each. That takes more to show, since it's also how it looks
  // when one capture ends where another is garbled.
  known = landings(catalog, seams)
  for climb, pairs in links.group_by(((climb, _)) => climb) {
    if look_whole.has(catalog.entries[climb.start].capture) { continue }
    plays = pairs.flat_map(((_, play)) => parts(play, known))
    for part in parts(climb, known) {
      seams.append(seams_in(draft, look_whole, part, plays, frames_to_differ: frames_per_second))
    }
  }

  landings(catalog, seams)
}

// A gap in a short play may itself be a crossing, so such a play is no witness across it.
fn sure_plays(draft: Draft) -> List<Span> {
  starts = spans.unbroken(draft.catalog).map(unbroken => unbroken.start)
  spans.cut(draft.plays, starts.filter(start => {
    not spans.lasts_a_second(draft.catalog, spans.around(draft.plays, start))
  }))
}

// The landings have to be in order.
fn parts(span: Span, known: [FrameId]) -> List<Span> {
  ends = [span.start] + known.filter(frame => span.start < frame < span.end) + [span.end]
  List.filled_by(ends.size - 1, at => Span { start: ends[at], end: ends[at + 1] })
}

fn landings(catalog: Catalog, seams: [Span]) -> List<FrameId> {
  narrowed(seams).flat_map(seam => landings_in(catalog, seam))
}

// Follows a climb from one of the plays to another. For each crossing it returns the *seam*: the
// frames, if any, that could be on either side.
//
// A play's own frames may be garbled. So before the seam, the one that's entered has to differ in
// the last `frames_to_differ` that can be compared, or in all of them if there are fewer.
fn seams_in(
  draft: Draft,
  look_whole: [Size],
  climb: Span,
  plays: [Span],
  frames_to_differ: Size,
) -> List<Span> {
  if plays.size < 2 { return [] }
  overlaps = plays.map(play => compare.telling_overlap(draft.ranking, climb, play))
  var matches = Map<FrameId, List<Size>>()
  for play, overlap in overlaps {
    for (frame, likeness) in overlap {
      if likeness == :same { matches.get_or_insert(frame, []).push(play) }
    }
  }

  // A frame that matches no play may just be garbled.
  telling = overlaps.map(overlap => {
    overlap.filter(((frame, likeness)) => likeness is :same | :different and matches.has(frame))
  })

  frames = matches.keys().sorted()
  var since = frames.first() else return []
  var seams = List<Span>()
  for at in 1..frames.size {
    (before, after) = (frames[at - 1], frames[at])
    if matches[after].any(play => matches[before].has(play)) { continue }

    left = matches[before][0]
    entered = matches[after].first_where(play => {
      last = within(telling[play], Span { start: since, end: after }).last_items(frames_to_differ)

      // A blue screen that lasts for one frame matches any other.
      if last is [(frame, _)] and draft.catalog.is_plain(frame) { return false }
      if not last.is_empty() { return all_differ(last) }

      // That play may just have lost a title that the two share.
      next = within(telling[left], Span { start: after, end: climb.end })
      all_differ(next.first_items(frames_per_second))
        and opens_as(draft, look_whole, climb, plays[left])
    })

    if entered is some(play) {
      between = Span { start: before + 1, end: after }
      seams.push(undecided(draft, between, plays[left], plays[play]))
      since = after
    }
  }

  seams
}

// Whether a whole capture shows which recording another's climb opens, by the restart before it.
fn opens_as(draft: Draft, look_whole: [Size], climb: Span, play: Span) -> Bool {
  look_whole.has(draft.catalog.entries[play.start].capture)
    and not look_whole.has(draft.catalog.entries[climb.start].capture)
    and spans.lasts_a_second(draft.catalog, spans.around(draft.plays, climb.start))
    and forks.have_one_restart(draft, climb, play)
}

fn all_differ(overlap: [(FrameId, Likeness)]) -> Bool {
  not overlap.is_empty() and overlap.all(((_, likeness)) => likeness == :different)
}

fn within(overlap: [(FrameId, Likeness)], span: Span) -> [(FrameId, Likeness)] {
  start = overlap.partition_point(((frame, _)) => frame < span.start)
  overlap[start..overlap.partition_point(((frame, _)) => frame < span.end)]
}

// A frame that's in a dropout on one side is still placed, if it differs from the other side.
fn undecided(draft: Draft, between: Span, left: Span, entered: Span) -> Span {
  entries = draft.catalog.entries
  var seam = between
  for frame in between.frames() {
    match (differs(draft, frame, left), differs(draft, frame, entered)) {
      (false, true) if entries[frame].counter < entries[left.end - 1].counter =>
        seam.start = frame + 1
      (true, false) => return Span { start: seam.start, end: frame }
      else => {}
    }
  }

  seam
}

fn differs(draft: Draft, frame: FrameId, play: Span) -> Bool {
  compare.overlap(draft.ranking, Span { start: frame, end: frame + 1 }, play) is [(_, :different)]
}

// Witnesses have lost different frames, so this keeps what their seams have in common.
fn narrowed(seams: [Span]) -> List<Span> {
  var found = List<Span>()
  for seam in seams.sorted_by(seam => seam.end) {
    if found.last() is some(last) and seam.start <= last.end {
      found[found.size - 1].start = max(last.start, seam.start)
    } else {
      found.push(seam)
    }
  }

  found
}

// A crossing is at its seam's widest gap. Failing that, wholly flagged frames are parted where a
// second begins, as a plan's passes are. Any others go with neither side.
fn landings_in(catalog: Catalog, seam: Span) -> List<FrameId> {
  entries = catalog.entries
  choices = seam.frames() + [seam.end]
  gaps = choices.filter(frame => entries[frame].counter != entries[frame - 1].counter + 1)
  if gaps.max_by(frame => entries[frame].counter - entries[frame - 1].counter) is some(widest) {
    return [widest]
  }

  seconds = choices.filter(frame => entries[frame].counter % frames_per_second == 0)
  if seconds.size == 1 and seam.frames().all(frame => catalog.is_unreadable(frame)) {
    return seconds
  }

  if seam.start == seam.end { [seam.end] } else { [seam.start, seam.end] }
}
