// Says what their blocks show about frames that have the same counter.
import ./catalog { FrameId, unreadable }
import ./ranks { Ranking }
import ./spans { Span }
import ./format { Counter }

// Only blocks that are unflagged in both frames are compared.
pub type Likeness =
  | same       // More landmarks agree than blocks differ.
  | alike      // No block differs, but those that agree are seen elsewhere too.
  | different  // More blocks differ than agree, in the whole frame or in the part that moves.
  | unknown

// Some frames of one capture, each with how it compares to another's.
pub type Overlap = List<(FrameId, Likeness)>

pub fn frames(ranking: Ranking, a: FrameId, b: FrameId) -> Likeness {
  (ours, theirs) = (ranking.catalog.hashes_of(a), ranking.catalog.hashes_of(b))
  (our_rarities, their_rarities) = (ranking.rarities_of(a), ranking.rarities_of(b))
  var agreeing = 0, differing = 0, landmarks = 0, moving_agree = 0, moving_differ = 0
  for index, hash in ours {
    if hash == unreadable or theirs[index] == unreadable { continue }
    rarity = our_rarities[index]
    if hash == theirs[index] {
      agreeing += 1
      landmarks += Int(rarity == :landmark)
      moving_agree += Int(rarity != :common)
    } else {
      differing += 1
      moving_differ += Int(rarity != :common and their_rarities[index] != :common)
    }
  }

  if landmarks > differing { return :same }
  if differing > agreeing { return :different }

  // A still background agrees everywhere, and mustn't hide that what's in front of it differs. A
  // single block may just be wrong.
  if moving_differ > max(moving_agree, 1) { return :different }
  if agreeing > 0 and differing == 0 { :alike } else { :unknown }
}

// Compares two sets of copies. A copy that matches outweighs one that's garbled.
pub fn copies(ranking: Ranking, ours: [FrameId], theirs: [FrameId]) -> Likeness {
  var found = Likeness.unknown
  for other in theirs {
    // These shortcuts keep a long stall from comparing each of its frames with all the others.
    if ranking.catalog.is_unreadable(other) { continue }
    for frame in ours {
      match frames(ranking, frame, other) {
        :same => return :same
        :different => found = :different
        :alike => if found == :unknown { found = :alike }
        :unknown => {}
      }
    }
  }

  found
}

// Compares each frame of `ours` with those of `theirs` that have its counter, if there are any.
pub fn overlap(ranking: Ranking, ours: Span, theirs: Span) -> List<(FrameId, Likeness)> {
  spans.side_by_side(ranking.catalog, ours, theirs)
    .map(((frame, others)) => (frame, copies(ranking, others.frames(), [frame])))
}

// The same, without the differences that a garbled repeat explains. Those don't speak against the
// rest of an overlap.
pub fn telling_overlap(ranking: Ranking, ours: Span, theirs: Span) -> List<(FrameId, Likeness)> {
  var is_explained = Map<Counter, Bool>()
  spans.side_by_side(ranking.catalog, ours, theirs).filter_map(((frame, others)) => {
    counter = ranking.catalog.entries[frame].counter
    likeness = copies(ranking, others.frames(), [frame])
    is_garbled = likeness == :different
      and counter > 0
      and is_explained.get_or_insert_by(
        counter,
        () => have_agreeing_repeats(ranking, frame, others.start),
      )
    if is_garbled { none } else { (frame, likeness) }
  })
}

fn have_agreeing_repeats(ranking: Ranking, a: FrameId, b: FrameId) -> Bool {
  (ours, theirs) =
    (spans.stall_at(ranking.catalog, a).frames(), spans.stall_at(ranking.catalog, b).frames())
  ours.any(frame => theirs.any(other => frames(ranking, frame, other) is :same | :alike))
}

// Says whether two spans are the same or different, where that can last be told.
pub fn last_telling(ranking: Ranking, ours: Span, theirs: Span) -> Likeness? {
  found = telling_overlap(ranking, ours, theirs).map(((_, likeness)) => likeness)
  found.last_where(likeness => likeness is :same | :different)
}
