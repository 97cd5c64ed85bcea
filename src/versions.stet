// Frames of one run and counter that can't be matched are *versions*. The sessions get the best
// one, whole, and the others are set aside.
import ./catalog { Catalog, FrameId, unreadable }
import ./reels { Position, Reel, Standing }

// Takes a reel for each piece, in order of their chains. Returns one for each chain, and then one
// for each unbroken stretch that a piece lost.
pub fn keep_best(catalog: Catalog, overlapping: [Reel]) -> List<Reel> {
  var reels = List<Reel>(), is_kept = List.filled(catalog.entries.size, false)
  for chain, own in overlapping.chunks_by(reel => reel.standing.chain) {
    var all = own.flat_map(reel => reel.positions)
    all.sort_by(position => (position.place(), position.copies[0]))
    positions =
      all.chunks_by(position => position.place()).map(rivals => rivals[best(catalog, rivals)])
    for position in positions { is_kept[position.copies[0]] = true }
    reels.push(Reel { positions, standing: Standing { chain } })
  }

  var set_aside = List<Reel>()
  for reel in overlapping {
    for stretch in reel.positions.chunks_by(position => is_kept[position.copies[0]]) {
      if is_kept[stretch[0].copies[0]] { continue }
      standing = Standing { ..reel.standing, is_set_aside: true }
      set_aside.push(Reel { positions: copy stretch, standing })
    }
  }

  // Of those that begin at one place, the longer comes first, and then the one with more copies.
  set_aside.sort_by(reel => {
    (first, copies) = (reel.positions[0], reel.positions.sum(position => position.copies.size))
    (reel.standing.chain, first.place(), -reel.positions.size, -copies, first.copies[0])
  })

  reels.append(set_aside)
  reels
}

// Returns the first of the versions that have most points.
fn best(catalog: Catalog, rivals: [Position]) -> Size {
  require rivals.size > 0
  claim result < rivals.size and every at, rival in rivals {
    lead = points(catalog, rivals[result].copies) - points(catalog, rival.copies)
    lead > 0 or (lead == 0 and result <= at)
  }

  if rivals.size == 1 { return 0 }
  rivals.find_max_by(rival => points(catalog, rival.copies)) else panic("a place has a version")
}

// A point for each block that a capture has unflagged, however often it shows the frame.
fn points(catalog: Catalog, copies: [FrameId]) -> Int {
  var total = 0
  for own in catalog.by_capture(copies) {
    for index in 0..catalog.block_count {
      total += Int(own.any(frame => catalog.hashes_of(frame)[index] != unreadable))
    }
  }

  total
}
