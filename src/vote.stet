// Takes the best of several copies of one frame.
import time { Date }
import ./format { Block, Frame }

// These spec functions restate SPEC.md for the claims, and share nothing with the code.
spec fn unflagged_copies(copies: [Block]) -> Int { copies.count(block => block.mark != :flagged) }

spec fn agreeing_copies(copies: [Block], bytes: [u8]) -> Int {
  copies.count(block => block.mark != :flagged and block.bytes == bytes)
}

spec fn has_majority(copies: [Block], bytes: [u8]) -> Bool {
  2 * agreeing_copies(copies, bytes) > unflagged_copies(copies)
}

// The bytes are those of a copy, and of an unflagged one unless the result is flagged too.
spec fn comes_from_a_copy(best: Block, copies: [Block]) -> Bool {
  any block in copies {
    block.bytes == best.bytes and (block.mark == :flagged) == (best.mark == :flagged)
  }
}

spec fn is_best_block(best: Block, copies: [Block]) -> Bool {
  comes_from_a_copy(best, copies)
    and (best.mark == :flagged) == (every block in copies { block.mark == :flagged })
    and (every block in copies {
      if has_majority(copies, block.bytes) { best.bytes == block.bytes }
    })
    and (best.mark == :good)
      == (any block in copies { block.mark == :good and has_majority(copies, block.bytes) })
}

proof fn no_copy_votes_twice(copies: [Block], first: [u8], second: [u8]) {
  claim first == second
    or agreeing_copies(copies, first) + agreeing_copies(copies, second) <= unflagged_copies(copies)
}

// A flagged copy has no vote, and gets none.
fn votes_for(copies: [Block], candidate: Block) -> Int {
  if candidate.mark == :flagged { return 0 }
  copies.count(block => block.mark != :flagged and block.bytes == candidate.bytes)
}

// The copy with most votes wins, then one that's marked good, and then the first.
fn best_block(copies: [Block]) -> Block {
  require copies.size > 0
  claim is_best_block(result, copies)

  winner = copies.max_by(block => 2 * votes_for(copies, block) + Int(block.mark == :good))
    else panic("there's at least one copy")
  prove every block in copies {
    if has_majority(copies, block.bytes) { block.bytes == winner.bytes }
  } by {
    no_copy_votes_twice(copies, block.bytes, winner.bytes)
  }

  voters = copies.count(block => block.mark != :flagged)
  is_disputed = voters > 0 and 2 * votes_for(copies, winner) <= voters
  Block { mark: if is_disputed { :doubtful } else { winner.mark }, bytes: winner.bytes }
}

// Returns the date that more than half of the dated copies have.
pub fn agreed_date(dates: [Date?]) -> Date? {
  known = dates.filter_map(date => date)
  known.first_where(date => 2 * known.count(other => other == date) > known.size)
}

pub fn best_frame(copies: [Frame]) -> Frame {
  require copies.size > 0
  require every frame in copies { frame.blocks.size == copies[0].blocks.size }
  claim result.counter == copies[0].counter and result.blocks.size == copies[0].blocks.size
  claim every index, block in result.blocks {
    is_best_block(block, copies.map(frame => frame.blocks[index]))
  }

  Frame {
    counter: copies[0].counter,
    date: agreed_date(copies.map(frame => frame.date)),
    blocks: List.filled_by(
      copies[0].blocks.size,
      index => best_block(copies.map(frame => frame.blocks[index])),
    ),
  }
}
