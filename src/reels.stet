// A *reel* is some positions, in the order of the tape. Lining up puts every frame in one.
import ./catalog { FrameId }
import ./format { Counter }

pub data Position {
  run: Int,  // The first is 1.
  counter: Counter,
  copies: List<FrameId>,  // In the catalog's order.
}

// Places sort in the order of the tape.
pub fn Position.place(self) -> (Int, Counter) { (@run, @counter) }

pub data Reel { positions: List<Position>, standing: Standing }

// Reels of one `chain` were lined up together. Each chain keeps one reel, which has the best
// version of each frame. Its other reels are set aside, and have the versions that lost.
pub data Standing { chain: Size, is_set_aside: Bool = false }

// Whether it was lined up with the longest capture. Nothing says where any other chain is, and its
// runs are counted from its own start.
pub fn Standing.is_linked(self) -> Bool { @chain == 0 }

// There's one *main reel*, and it's the tape as far as that's known.
pub fn Standing.is_main(self) -> Bool { @is_linked() and not @is_set_aside }

// Whether it has sessions of its own, which couldn't be placed among the main reel's.
pub fn Standing.is_unplaced(self) -> Bool { not @is_linked() and not @is_set_aside }

// Returns the reel that this one's chain kept, which may be this one.
pub fn Reel.kept_among(self, reels: [Reel]) -> read Reel {
  reels.first_where(reel => reel.standing == Standing { ..@standing, is_set_aside: false })
    else panic("each chain keeps a reel")
}
