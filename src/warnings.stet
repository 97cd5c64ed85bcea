// Finds the signs of missing footage that no reading of the counter can point to.
import ./capture { Unreadable }
import ./catalog { Catalog, FrameId }
import ./reels { Reel }

// `name` is that of a session's file, or a capture's.
pub data Warning { name: Text, cause: Cause }

pub table Cause    | message: Str {
  unplaced         | "couldn't be placed"
  unreadable_start | "begins with unreadable frames"
  unreadable_end   | "ends with unreadable frames"
}

// Says at which ends a capture's unreadable frames reach beyond the sessions that it's lined up
// with.
pub fn at_ends(
  catalog: Catalog,
  reels: [Reel],
  capture: Size,
  unreadable: Unreadable,
) -> List<Cause> {
  start = catalog.entries.partition_point(entry => entry.capture < capture)
  end = catalog.entries.partition_point(entry => entry.capture <= capture)
  if start == end { return [] }

  // Finding a frame takes a search, and most captures have nothing unreadable at their ends.
  var causes = List<Cause>()
  if unreadable.leading > 0 and unreadable.leading > footage_around(reels, start).before {
    causes.push(:unreadable_start)
  }

  if unreadable.trailing > 0 and unreadable.trailing > footage_around(reels, end - 1).after {
    causes.push(:unreadable_end)
  }

  causes
}

type Footage { before: Int, after: Int }

// Counts the frames that the sessions have on each side of a frame's place, even if it's set aside.
fn footage_around(reels: [Reel], frame: FrameId) -> Footage {
  for reel in reels {
    own = reel.positions.first_where(position => position.copies.has(frame)) else continue
    kept = reel.kept_among(reels).positions
    before = kept.partition_point(position => position.place() < own.place())
    return Footage { before, after: kept.size - before - 1 }
  }

  panic("every frame has a position")
}
