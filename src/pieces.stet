// A *piece* is an unbroken stretch of the tape, made of strips that were shown to overlap. Within a
// piece, frames that have the same counter are copies of each other.
import ./catalog { FrameId }
import ./clusters { ClusterId, Clusters }
import ./compare { Likeness }
import ./evidence { Evidence }
import ./format { frames_per_second }
import ./spans { Span }
import ./strips

pub type PieceId = ClusterId

// Each piece is a cluster that has every counter from its first to its last.
pub type Pieces { evidence: read Evidence, pub readonly clusters: Clusters }

pub fn Pieces.assemble(evidence: Evidence) -> Pieces {
  var all_strips = strips.find(evidence)
  loop {
    var pieces = Pieces { evidence, clusters: Clusters.of(evidence.catalog, all_strips) }

    // A lone blue screen may pass for a landmark, so a stall is the better evidence.
    pieces.join_anchored(trusts_lone_plain_frame: false)
    pieces.join_stalled()
    pieces.join_anchored(trusts_lone_plain_frame: true)

    // Two strips may have been joined through a third, though their own ends differ. That's rare,
    // so it's simplest to cut those ends off and start again.
    cuts = all_strips
      .filter(strip => strip.end - strip.start > 1)
      .flat_map(strip => pieces.cuts(strip, all_strips))
    if cuts.is_empty() {
      pieces.join_enclosed()
      pieces.join_openings()
      return pieces
    }

    all_strips = spans.cut(all_strips, cuts)
  }
}

// Joins the pieces that share an anchor, unless the rest of their overlap speaks against it.
fn Pieces.join_anchored(edit self, trusts_lone_plain_frame: Bool) {
  var refused = Set<(PieceId, PieceId)>()
  for (a, b) in @evidence.anchors {
    (ours, theirs) = (@clusters.id_of[a], @clusters.id_of[b])
    if ours == theirs or refused.has((ours, theirs)) { continue }
    overlap = @overlap(ours, theirs)
    is_lone_and_plain = overlap.count(likeness => likeness == :same) == 1
      and (@evidence.catalog.is_plain(a) or @evidence.catalog.is_plain(b))
    if strips.is_match(overlap) and (trusts_lone_plain_frame or not is_lone_and_plain) {
      _ = @clusters.join(ours, theirs)
    } else {
      _ = refused.add((ours, theirs))
    }
  }
}

// A deck that stalls gives one frame several times, often with new damage. That may end a strip,
// but the pieces are one unless their blocks differ, there or anywhere else that they overlap.
fn Pieces.join_stalled(edit self) {
  for stall in spans.stalls(@evidence.catalog) {
    for frame in stall.start + 1..stall.end { @join_unless_different(frame - 1, frame) }
  }
}

// A strip between two gaps may have nothing to compare. It still belongs to a piece if its capture
// leaves that piece and comes back to it, and the counter never falls on the way, except by a short
// rewind to or from the strip.
fn Pieces.join_enclosed(edit self) {
  for (outer, inner) in @enclosed_frames() {
    counter = @evidence.catalog.entries[inner].counter
    if @clusters.by_id[@clusters.id_of[outer]].frames.has(counter) {
      @join_unless_different(outer, inner)
    }
  }
}

// A dropout may cut off a run's opening that has no landmarks, such as a title. If the capture goes
// on into a piece that has some of that opening too, and looks like it there, the two are one.
fn Pieces.join_openings(edit self) {
  catalog = @evidence.catalog
  for play in spans.cut(@evidence.plays, @evidence.crossings) {
    if not spans.opens_a_run(catalog, play) { continue }
    for frame in reverse play.start + 1..play.end {
      (opening, rest) = (@clusters.id_of[frame - 1], @clusters.id_of[frame])
      if opening != rest
          and catalog.entries[frame].counter > catalog.entries[frame - 1].counter + 1
          and @overlap(opening, rest).has(:alike) {
        @join_unless_different(frame - 1, frame)
      }
    }
  }
}

fn Pieces.join_unless_different(edit self, a: FrameId, b: FrameId) {
  (ours, theirs) = (@clusters.id_of[a], @clusters.id_of[b])
  if ours != theirs and not @overlap(ours, theirs).has(:different) {
    _ = @clusters.join(ours, theirs)
  }
}

// Returns pairs of frames: one in an enclosing piece, and the first of each visit to another piece.
fn Pieces.enclosed_frames(self) -> List<(FrameId, FrameId)> {
  entries = @evidence.catalog.entries
  var pairs = List<(FrameId, FrameId)>()
  var visits = List<FrameId>()
  var latest_visit = Map<PieceId, Size>()
  for frame, entry in entries {
    is_first = frame == 0 or entries[frame - 1].capture != entry.capture
    is_onward = not is_first and entries[frame - 1].counter <= entry.counter
    piece = @clusters.id_of[frame]
    if is_onward and piece == @clusters.id_of[frame - 1] { continue }
    if not is_onward {
      // A fall that lands nearer to 0 than to where it fell may be a restart.
      is_short = not is_first and entries[frame - 1].counter < 2 * entry.counter

      // A short rewind goes to the strip or from it. So the piece around the strip was visited last
      // or last but one, and any earlier visit encloses nothing beyond the fall.
      latest_visit.retain((_, visit) => is_short and visit + 2 >= visits.size)
    }

    if latest_visit.get(piece) is some(visit) {
      for inner in visits[visit + 1..] { pairs.push((frame, inner)) }
    }

    latest_visit[piece] = visits.size
    visits.push(frame)
  }

  pairs
}

// A blue screen has no landmarks. So given the pieces of one run, this joins those whose blocks
// agree and never differ. It returns the pieces that are left.
pub fn Pieces.join_alike(edit self, run: [PieceId]) -> List<PieceId> {
  var open = List<PieceId>()
  for id in run.sorted_by(piece => @clusters.by_id[piece].first) {
    first = @clusters.by_id[id].first
    open.retain(piece => @clusters.by_id[piece].last >= first)
    alike = open.find_where(piece => {
      overlap = @overlap(piece, id)
      overlap.has(:alike) and not overlap.has(:different)
    })

    // A garbled stall may give thousands of single frames, which is too many for all pairs.
    if alike is some(at) {
      open[at] = @clusters.join(open[at], id)
    } else if @clusters.by_id[id].last > first or open.size < frames_per_second {
      open.push(id)
    }
  }

  run.filter(piece => @clusters.by_id.has(piece))
}

// Compares two pieces at each counter that both have.
fn Pieces.overlap(self, a: PieceId, b: PieceId) -> List<Likeness> {
  (ours, theirs) = (@clusters.by_id[a], @clusters.by_id[b])
  var overlap = List<Likeness>()
  for counter in max(ours.first, theirs.first)..=min(ours.last, theirs.last) {
    overlap.push(compare.copies(@evidence.ranking, ours.frames[counter], theirs.frames[counter]))
  }

  overlap
}

// Compares a strip with the copies that other strips gave its piece, and says where to cut it.
fn Pieces.cuts(self, strip: Span, all_strips: [Span]) -> List<FrameId> {
  piece = @clusters.by_id[@clusters.id_of[strip.start]]
  var overlap = List<(FrameId, Likeness)>(), disputed = List<Size>(), rivals = Set<Span>()
  for frame in strip.frames() {
    // A long stall may have thousands of these.
    if @evidence.catalog.is_unreadable(frame) { continue }

    var matches = false, differs = false, unmatched = List<FrameId>()
    for other in piece.frames[@evidence.catalog.entries[frame].counter] {
      if strip.start <= other < strip.end { continue }
      likeness = compare.frames(@evidence.ranking, frame, other)
      if likeness == :same { matches = true } else { unmatched.push(other) }
      if likeness == :different { differs = true }
    }

    if differs {
      rivals.extend(unmatched.map(other => spans.around(all_strips, other)))
    }

    if matches and differs { disputed.push(overlap.size) }
    overlap.push((frame, if differs { :different } else if matches { :same } else { :unknown }))
  }

  // A copy that differs outweighs one that matches, unless that leaves no match at all.
  if overlap.all(((_, likeness)) => likeness != :same) {
    for at in disputed { overlap[at].1 = :same }
  }

  // Its two ends may match different strips, and a rival then shows where it changes over.
  strips.cuts([overlap])
    + strips.cuts(rivals.map(rival => compare.overlap(@evidence.ranking, strip, rival)))
}
