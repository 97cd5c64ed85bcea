// Takes the best of several copies of one frame.
import time { Date }
import ./format { Block, Frame }

// These spec functions restate SPEC.md for the claims, and share nothing with the code.
spec fn unflagged_copies(copies: [Block]) -> Int { copies.count(block => block.mark != :flagged) }

spec fn agreeing_copies(copies: [Block], bytes: [u8]) -> Int {
  copies.count(block => block.mark != :flagged and block.bytes == bytes)
}

spec fn has_majority(copies: [Block], bytes: [u8]) -> Bool {
  2 * agreeing_copies(copies, bytes) > unflagged_copies(copies)
}

// The bytes are those of a copy, and of an unflagged one unless the result is flagged too.
spec fn comes_from_a_copy(best: Block, copies: [Block]) -> Bool {
  any block in copies {
    block.bytes == best.bytes and (block.mark == :flagged) == (best.mark == :flagged)
  }
}

spec fn is_best_block(best: Block, copies: [Block]) -> Bool {
  comes_from_a_copy(best, copies)
    and (best.mark == :flagged) == (every block in copies { block.mark == :flagged })
    and (every block in copies {
      if has_majority(copies, block.bytes) { best.bytes == block.bytes }
    })
    and (best.mark == :good)
      == (any block in copies { block.mark == :good and has_majority(copies, block.bytes) })
}

// `shown` has each capture's own copies of one block. These count captures, and never copies.
spec fn voting_captures(shown: [List<Block>]) -> Int {
  shown.count(own => unflagged_copies(own) > 0)
}

spec fn backing_captures(shown: [List<Block>], bytes: [u8]) -> Int {
  shown.count(own => has_majority(own, bytes))
}

spec fn is_best_of_captures(best: Block, shown: [List<Block>]) -> Bool {
  (any own in shown { comes_from_a_copy(best, own) })
    and (best.mark == :flagged) == (every own in shown { unflagged_copies(own) == 0 })
    and (every own in shown {
      every block in own {
        if has_majority(own, block.bytes)
            and 2 * backing_captures(shown, block.bytes) > voting_captures(shown) {
          best.bytes == block.bytes and (if block.mark == :good { best.mark == :good })
        }
      }
    })
}

proof fn each_capture_votes_once(votes: [Block], shown: [List<Block>], bytes: [u8]) {
  require votes.size == shown.size
  require every at in 0..shown.size { is_best_block(votes[at], shown[at]) }
  claim unflagged_copies(votes) == voting_captures(shown)
  claim agreeing_copies(votes, bytes) >= backing_captures(shown, bytes)
}

proof fn two_stages_choose_the_best(best: Block, votes: [Block], shown: [List<Block>]) {
  require votes.size == shown.size
  require every at in 0..shown.size { is_best_block(votes[at], shown[at]) }
  require is_best_block(best, votes)
  claim is_best_of_captures(best, shown)

  prove every own in shown {
    every block in own {
      unflagged_copies(votes) == voting_captures(shown)
        and agreeing_copies(votes, block.bytes) >= backing_captures(shown, block.bytes)
    }
  } by {
    each_capture_votes_once(votes, shown, block.bytes)
  }
}

proof fn no_copy_votes_twice(copies: [Block], first: [u8], second: [u8]) {
  claim first == second
    or agreeing_copies(copies, first) + agreeing_copies(copies, second) <= unflagged_copies(copies)
}

// A flagged copy has no vote, and gets none.
fn votes_for(copies: [Block], candidate: Block) -> Int {
  if candidate.mark == :flagged { return 0 }
  copies.count(block => block.mark != :flagged and block.bytes == candidate.bytes)
}

// The copy with most votes wins, then one that's marked good, and then the first.
fn best_block(copies: [Block]) -> Block {
  require copies.size > 0
  claim is_best_block(result, copies)

  winner = copies.max_by(block => 2 * votes_for(copies, block) + Int(block.mark == :good))
    else panic("there's at least one copy")
  prove every block in copies {
    if has_majority(copies, block.bytes) { block.bytes == winner.bytes }
  } by {
    no_copy_votes_twice(copies, block.bytes, winner.bytes)
  }

  voters = copies.count(block => block.mark != :flagged)
  is_disputed = voters > 0 and 2 * votes_for(copies, winner) <= voters
  Block { mark: if is_disputed { :doubtful } else { winner.mark }, bytes: winner.bytes }
}

// Returns the date that more than half of the dated copies have.
pub fn agreed_date(dates: [Date?]) -> Date? {
  known = dates.filter_map(date => date)
  known.first_where(date => 2 * known.count(other => other == date) > known.size)
}

fn best_frame(copies: [Frame]) -> Frame {
  require copies.size > 0
  require every frame in copies { frame.blocks.size == copies[0].blocks.size }
  claim result.counter == copies[0].counter and result.blocks.size == copies[0].blocks.size
  claim every index, block in result.blocks {
    is_best_block(block, copies.map(frame => frame.blocks[index]))
  }

  Frame {
    counter: copies[0].counter,
    date: agreed_date(copies.map(frame => frame.date)),
    blocks: List.filled_by(
      copies[0].blocks.size,
      index => best_block(copies.map(frame => frame.blocks[index])),
    ),
  }
}

// Takes each capture's copies of one frame. A capture may repeat a frame, with the same mistakes.
// So its own copies are combined first, and it gets one vote.
pub fn best_of_captures(captures: [List<Frame>]) -> Frame {
  require captures.size > 0 and every own in captures { own.size > 0 }
  require every own in captures {
    every frame in own { frame.blocks.size == captures[0][0].blocks.size }
  }

  claim result.counter == captures[0][0].counter
  claim result.blocks.size == captures[0][0].blocks.size
  claim every index, block in result.blocks {
    is_best_of_captures(block, captures.map(own => own.map(frame => frame.blocks[index])))
  }

  votes = captures.map(own => if own is [only] { only } else { best_frame(own) })
  best = best_frame(votes)
  prove every index, block in best.blocks {
    is_best_of_captures(block, captures.map(own => own.map(frame => frame.blocks[index])))
  } by {
    two_stages_choose_the_best(
      block,
      votes.map(frame => frame.blocks[index]),
      captures.map(own => own.map(frame => frame.blocks[index])),
    )
  }

  best
}
