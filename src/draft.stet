// The *draft* is what the blocks seem to show, when frames are compared just two at a time.
//
// Titles and lookalikes still pass for landmarks here, so some anchors link two recordings. They're
// found from the draft, which never changes, and evidence.stet then settles what's left.
import ./catalog { Catalog, FrameId }
import ./compare
import ./ranks { Ranking }
import ./spans { Span }

pub data Draft {
  catalog: read Catalog,
  ranking: Ranking,
  plays: List<Span>,
  // Pairs of frames that share a block and a counter.
  pairs: List<(FrameId, FrameId)>,
  // Those of them whose frames are in one capture.
  own_pairs: List<(FrameId, FrameId)>,
  // Those of them whose frames seem to be the same.
  anchors: List<(FrameId, FrameId)>,
}

pub fn Draft.of(catalog: Catalog) -> Draft {
  (by_counters, pairs) = ranks.by_counters(catalog)
  own_pairs = pairs.filter(((a, b)) => catalog.entries[a].capture == catalog.entries[b].capture)

  // A block is no landmark if one capture has it in two frames that differ.
  unlike = own_pairs.filter(((a, b)) => compare.frames(by_counters, a, b) == :different)
  ranking = by_counters.demoted(catalog.shared_blocks(unlike), :shared)
  anchors = pairs.filter(((a, b)) => compare.frames(ranking, a, b) == :same)
  Draft { catalog, ranking, plays: spans.plays(catalog), pairs, own_pairs, anchors }
}
