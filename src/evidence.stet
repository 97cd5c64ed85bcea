// Gathers what the blocks show about where each frame is on the tape.
import ./catalog { Catalog, FrameId }
import ./compare
import ./crossings
import ./format { Counter }
import ./ranks { Ranking }
import ./spans { Span }
import ./titles
import ./wholes

// Where two stretches that begin alike part ways. Nothing can be compared between these counters.
pub data Fork { last_same: Counter, first_different: Counter, mostly_differs: Bool }

pub type Evidence {
  pub readonly catalog: read Catalog,
  pub readonly plays: List<Span>,
  // Pairs of frames that are the same.
  pub readonly anchors: List<(FrameId, FrameId)> = [],
  // The captures that play the whole tape straight through, the best first.
  pub readonly whole_captures: List<Size> = [],
  // The frames at which a file lands in another run, though its counter doesn't fall.
  pub readonly crossings: List<FrameId> = [],
  pub readonly ranking: Ranking,
}

pub fn Evidence.gather(catalog: Catalog) -> Evidence {
  (first_ranking, pairs) = ranks.by_counters(catalog)
  own = pairs.filter(((a, b)) => catalog.entries[a].capture == catalog.entries[b].capture)
  unlike = own.filter(((a, b)) => compare.frames(first_ranking, a, b) == :different)
  ranking = first_ranking.demoted(catalog.shared_blocks(unlike), :shared)
  var evidence = Evidence { catalog, plays: spans.plays(catalog), ranking }

  // Until titles and other lookalikes are found, some of these anchors link two recordings.
  evidence.anchors = pairs.filter(((a, b)) => compare.frames(evidence.ranking, a, b) == :same)
  evidence.whole_captures = wholes.find(evidence)
  evidence.crossings = crossings.find(evidence)
  crossers = Set.of(evidence.crossings.map(frame => catalog.entries[frame].capture))
  evidence.whole_captures.retain(capture => not crossers.has(capture))

  var shared = catalog.shared_blocks(evidence.lookalikes(own, pairs))
  for frame in titles.find(evidence) { shared.extend(catalog.hashes_of(frame)) }
  evidence.ranking = evidence.ranking.demoted(shared, :shared)
  evidence.anchors =
    evidence.anchors.filter(((a, b)) => compare.frames(evidence.ranking, a, b) == :same)
  evidence
}

// Pairs each span of one division with those of another that it shares an anchor with.
pub fn Evidence.anchored_pairs(self, first: [Span], second: [Span]) -> Set<(Span, Span)> {
  var pairs = Set<(Span, Span)>()
  for (a, b) in @anchors {
    for (own, other) in [(a, b), (b, a)] {
      ours = spans.around(first, own)
      if not (ours.start <= other < ours.end) { pairs.add((ours, spans.around(second, other))) }
    }
  }

  pairs
}

// Returns the pairs of one capture's `own` frames that aren't known to be a stall or part of a
// replay.
fn Evidence.lookalikes(
  self,
  own: [(FrameId, FrameId)],
  pairs: [(FrameId, FrameId)],
) -> List<(FrameId, FrameId)> {
  unbroken = spans.cut(spans.unbroken(@catalog), @crossings)
  climbs = @without_false_gaps(@climbs(unbroken, own), unbroken, own, pairs)
  var lengths = Map<(Span, Span), Int>(), found = List<(FrameId, FrameId)>()
  for (a, b) in own {
    var earlier = spans.around(unbroken, a), later = spans.around(unbroken, b)

    // A fall to 0 is likely to be a restart, so what follows is compared beyond any gaps.
    if earlier != later and @catalog.entries[later.start].counter == 0 {
      earlier.end = spans.around(climbs, a).end
      later.end = spans.around(climbs, b).end
    }

    if earlier != later {
      length = lengths.get_or_insert_by((earlier, later), () => @replay_length(earlier, later))

      // A blue screen that lasts for one frame is at just one counter too.
      is_too_short = length == 0 or (length == 1 and (@catalog.is_plain(a) or @catalog.is_plain(b)))
      if is_too_short { found.push((a, b)) }
    }
  }

  found
}

// Divides the captures where the counter falls, and where a rewind over a restart has raised it.
fn Evidence.climbs(self, unbroken: [Span], own: [(FrameId, FrameId)]) -> List<Span> {
  var is_start = List.filled(@catalog.entries.size, false)
  for span in spans.climbs(@catalog) { is_start[span.start] = true }
  for frame in @crossings { is_start[frame] = true }
  linked = own.map(((a, b)) => (spans.around(unbroken, a), spans.around(unbroken, b)))
  for (earlier, later) in Set.of(linked) {
    if earlier != later and @replay_length(earlier, later) > 0 { is_start[later.start] = true }
  }

  spans.split(is_start)
}

// A rewind over a restart can look like a gap. So this divides a climb at any gap where another
// capture matches what follows, but came to it by way of other pictures.
fn Evidence.without_false_gaps(
  self,
  climbs: [Span],
  unbroken: [Span],
  own: [(FrameId, FrameId)],
  pairs: [(FrameId, FrameId)],
) -> List<Span> {
  // It only matters for climbs that share a picture, and most captures have none.
  var replayed = Set<Span>()
  for (a, b) in own {
    (earlier, later) = (spans.around(climbs, a), spans.around(climbs, b))
    if earlier != later { replayed.extend([earlier, later]) }
  }

  if replayed.is_empty() { return climbs }

  var compared = Set<(Span, Span)>()
  for (a, b) in pairs {
    for (ours, theirs) in [(a, b), (b, a)] {
      climb = spans.around(climbs, ours)
      if not replayed.has(climb) { continue }
      gap_end = spans.around(unbroken, ours).start
      if gap_end > climb.start and compare.frames(@ranking, ours, theirs) == :same {
        compared.add((spans.around(unbroken, gap_end - 1), spans.around(climbs, theirs)))
      }
    }
  }

  false_gaps = compared.filter(
    ((before_gap, theirs)) => compare.last_telling(@ranking, before_gap, theirs) == :different
  )
  spans.cut(climbs, false_gaps.map(((before_gap, _)) => before_gap.end))
}

// Counts the places that a later climb plays again. It's 0 if the two are different recordings.
fn Evidence.replay_length(self, earlier: Span, later: Span) -> Int {
  var same = Set<Counter>(), different = Set<Counter>(), since_same = Set<Counter>()
  for (frame, likeness) in compare.telling_overlap(@ranking, later, earlier) {
    counter = @catalog.entries[frame].counter
    if likeness == :same {
      same.add(counter)
      since_same = Set()
    } else if likeness == :different {
      different.add(counter)
      since_same.add(counter)
    }
  }

  // Recordings may open with the same pictures, and then part ways. One frame may just be garbled.
  only_begin_alike = @catalog.entries[later.start].counter == 0 and since_same.size > 1
  if same.size <= different.size or only_begin_alike { 0 } else { same.size }
}

// Returns none unless the two begin alike, and then differ for two frames or more.
pub fn Evidence.fork(self, ours: Span, theirs: Span) -> Fork? {
  var same = Set<Counter>(), different = Set<Counter>()
  for (frame, likeness) in compare.telling_overlap(@ranking, ours, theirs) {
    if likeness == :same { same.add(@catalog.entries[frame].counter) }
    if likeness == :different { different.add(@catalog.entries[frame].counter) }
  }

  last_same = try same.keys().last()
  beyond = different.keys().filter(counter => counter > last_same)
  if beyond.size < 2 or same.size <= different.size - beyond.size { return none }
  Fork { last_same, first_different: beyond[0], mostly_differs: different.size >= same.size }
}

// Whether two stretches each begin with a fall, from the same place give or take a dropout. They
// then open one recording.
pub fn Evidence.have_one_restart(self, ours: Span, theirs: Span) -> Bool {
  a = @play_before_fall(ours.start) else return false
  b = @play_before_fall(theirs.start) else return false
  distance = @catalog.entries[a.end - 1].counter - @catalog.entries[b.end - 1].counter
  distance.abs() < spans.longest_dropout and compare.last_telling(@ranking, a, b) == :same
}

fn Evidence.play_before_fall(self, frame: FrameId) -> Span? {
  (before, after) = (try @catalog.entries.get(frame - 1), @catalog.entries[frame])
  if before.capture != after.capture or before.counter <= after.counter { return none }
  spans.around(@plays, frame - 1)
}

pub fn Evidence.is_in_whole_capture(self, span: Span) -> Bool {
  @whole_captures.has(@catalog.entries[span.start].capture)
}
