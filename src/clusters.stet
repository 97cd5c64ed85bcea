// Divides all the frames into *clusters*, which can be joined, and searched by counter. Pieces are
// kept this way, and so are the groups that repeats.stet makes of them.
import ./catalog { Catalog, FrameId }
import ./format { Counter }
import ./spans { Span }

pub type ClusterId = Size

// `first` and `last` are its lowest and highest counters.
pub data Cluster { first: Counter, last: Counter, frames: Map<Counter, List<FrameId>> }

pub type Clusters {
  pub readonly by_id: Map<ClusterId, Cluster> = Map(),
  pub readonly id_of: List<ClusterId> = [],  // For each frame.
}

// Makes a cluster of each span. The spans have to hold all the frames, in order.
pub fn Clusters.of(catalog: Catalog, all_spans: [Span]) -> Clusters {
  var clusters = Clusters {}
  entries = catalog.entries
  for id, span in all_spans {
    var frames = Map<Counter, List<FrameId>>()
    for frame in span.frames() { frames.get_or_insert(entries[frame].counter, []).push(frame) }
    (first, last) = (entries[span.start].counter, entries[span.end - 1].counter)
    clusters.by_id[id] = Cluster { first, last, frames }
    clusters.id_of.grow_to(span.end, id)
  }

  clusters
}

pub fn Clusters.longer_first(self, a: ClusterId, b: ClusterId) -> (ClusterId, ClusterId) {
  if @by_id[a].frames.size >= @by_id[b].frames.size { (a, b) } else { (b, a) }
}

// The shorter cluster moves into the longer one, so that no frame moves often. Returns the one
// that's left.
pub fn Clusters.join(edit self, a: ClusterId, b: ClusterId) -> ClusterId {
  (kept, moved) = @longer_first(a, b)
  shorter = @by_id.swap_remove(moved) else panic("the cluster was just looked at")
  edit longer = @by_id[kept]
  longer.first = min(longer.first, shorter.first)
  longer.last = max(longer.last, shorter.last)
  for counter, frames in shorter.frames {
    longer.frames.get_or_insert(counter, []).extend(frames)
    for frame in frames { @id_of[frame] = kept }
  }

  kept
}
