// Settles what the blocks show about where each frame is. The later stages of lining up only read
// it.
import ./catalog { Catalog, FrameId }
import ./compare
import ./crossings
import ./draft { Draft }
import ./ranks { Ranking }
import ./replays
import ./spans { Span }
import ./titles
import ./wholes

pub type Evidence {
  pub readonly catalog: read Catalog,
  // No block of a title or a lookalike is a landmark.
  pub readonly ranking: Ranking,
  pub readonly plays: List<Span>,
  // Pairs of frames that are the same.
  pub readonly anchors: List<(FrameId, FrameId)>,
  // The captures that play the whole tape straight through, the best first.
  pub readonly whole_captures: List<Size>,
  // The frames at which a file lands in another run, though its counter doesn't fall.
  pub readonly crossings: List<FrameId>,
}

pub fn Evidence.gather(catalog: Catalog) -> Evidence {
  draft = Draft.of(catalog)

  // The captures that look whole are the best witnesses of crossings, but one that crosses isn't
  // whole after all.
  look_whole = wholes.find(draft)
  landings = crossings.find(draft, look_whole)
  crossers = Set.of(landings.map(frame => catalog.entries[frame].capture))
  whole_captures = look_whole.filter(capture => not crossers.has(capture))

  // What two recordings share says nothing of which one a frame is in.
  var shared = catalog.shared_blocks(replays.lookalikes(draft, landings))
  for frame in titles.find(draft, landings) { shared.extend(catalog.hashes_of(frame)) }
  ranking = draft.ranking.demoted(shared, :shared)
  anchors = draft.anchors.filter(((a, b)) => compare.frames(ranking, a, b) == :same)
  Evidence { catalog, ranking, plays: draft.plays, anchors, whole_captures, crossings: landings }
}
