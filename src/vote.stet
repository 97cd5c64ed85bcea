// Takes the best of several copies of one frame.
part vote_lemmas

import time { Date }
import ./format { Block, Frame }

// These spec functions restate SPEC.md for the claims, and share nothing with the code.
spec fn unflagged_copies(copies: [Block]) -> Int { copies.count(block => block.mark != :flagged) }

spec fn agreeing_copies(copies: [Block], bytes: [u8]) -> Int {
  copies.count(block => block.mark != :flagged and block.bytes == bytes)
}

spec fn has_majority(copies: [Block], bytes: [u8]) -> Bool {
  2 * agreeing_copies(copies, bytes) > unflagged_copies(copies)
}

// The bytes are those of a copy, and of an unflagged one unless the result is flagged too.
spec fn comes_from_a_copy(best: Block, copies: [Block]) -> Bool {
  any block in copies {
    block.bytes == best.bytes and (block.mark == :flagged) == (best.mark == :flagged)
  }
}

spec fn is_best_block(best: Block, copies: [Block]) -> Bool {
  comes_from_a_copy(best, copies)
    and (best.mark == :flagged) == (every block in copies { block.mark == :flagged })
    and (every block in copies {
      if has_majority(copies, block.bytes) { best.bytes == block.bytes }
    })
    and (best.mark == :good)
      == (any block in copies { block.mark == :good and has_majority(copies, block.bytes) })
}

// `shown` has each capture's own copies of one block. These count captures, and never copies.
spec fn voting_captures(shown: [List<Block>]) -> Int {
  shown.count(own => unflagged_copies(own) > 0)
}

spec fn backing_captures(shown: [List<Block>], bytes: [u8]) -> Int {
  shown.count(own => has_majority(own, bytes))
}

// A capture is split if its own copies have no majority. These are the others that have a vote.
spec fn decided_captures(shown: [List<Block>]) -> Int {
  shown.count(own => any block in own { block.mark != :flagged and has_majority(own, block.bytes) })
}

// What must never happen is that a disputed block passes for good, and isn't captured again.
spec fn is_undisputed(bytes: [u8], shown: [List<Block>]) -> Bool {
  2 * backing_captures(shown, bytes) > decided_captures(shown)
}

spec fn follows_most_captures(best: Block, shown: [List<Block>]) -> Bool {
  every own in shown {
    every block in own {
      if has_majority(own, block.bytes)
          and 2 * backing_captures(shown, block.bytes) > voting_captures(shown) {
        best.bytes == block.bytes and (if block.mark == :good { best.mark == :good })
      }
    }
  }
}

spec fn is_best_of_captures(best: Block, shown: [List<Block>]) -> Bool {
  (any own in shown { comes_from_a_copy(best, own) })
    and (best.mark == :flagged) == (every own in shown { unflagged_copies(own) == 0 })
    and follows_most_captures(best, shown)
    and (if best.mark == :good {
      is_undisputed(best.bytes, shown) and any own in shown { own.has(best) }
    })
}

pub spec fn has_best_blocks(best: Frame, captures: [List<Frame>]) -> Bool {
  (every own in captures {
    every frame in own { frame.blocks.size == best.blocks.size }
  })
    and (every index, block in best.blocks {
      is_best_of_captures(block, captures.map(own => own.map(frame => frame.blocks[index])))
    })
}

// A flagged copy has no vote, and gets none.
fn votes_for(copies: [Block], candidate: Block) -> Int {
  if candidate.mark == :flagged { return 0 }
  copies.count(block => block.mark != :flagged and block.bytes == candidate.bytes)
}

// Returns the votes for each copy.
fn tally(copies: [Block]) -> List<Int> {
  claim result == copies.map(block => votes_for(copies, block))

  // A few are quicker to compare than to hash, but a stall may give thousands.
  if copies.size <= 8 { return copies.map(block => votes_for(copies, block)) }

  var counts = Map<List<u8>, Int>()
  for done, block in copies {
    invariant every bytes: List<u8> {
      (counts.get(bytes) else 0) == agreeing_copies(copies[..done], bytes)
    }

    if block.mark != :flagged { counts.get_or_insert(block.bytes, 0) += 1 }
  }

  copies.map(block => if block.mark == :flagged { 0 } else { counts[block.bytes] })
}

// The copy with most votes wins, then one that's marked good, and then the first.
fn best_block(copies: [Block]) -> Block {
  require copies.size > 0
  claim is_best_block(result, copies)

  votes = tally(copies)
  scores = List.filled_by(copies.size, at => 2 * votes[at] + Int(copies[at].mark == :good))
  winner = copies[scores.find_max_by(score => score) else panic("there's at least one copy")]
  prove every block in copies {
    if has_majority(copies, block.bytes) { block.bytes == winner.bytes }
  } by {
    no_copy_votes_twice(copies, block.bytes, winner.bytes)
  }

  voters = copies.count(block => block.mark != :flagged)
  is_disputed = voters > 0 and 2 * votes_for(copies, winner) <= voters
  Block { mark: if is_disputed { :doubtful } else { winner.mark }, bytes: winner.bytes }
}

// A capture may repeat a frame, with the same mistakes. So its own copies are combined first, and
// it gets one vote.
fn best_block_at(captures: [List<Frame>], index: Size) -> Block {
  proved require every own in captures {
    every frame in own { index < frame.blocks.size }
  }

  claim is_best_of_captures(result, captures.map(own => own.map(frame => frame.blocks[index])))

  votes = captures.map(own => {
    if own is [only] { only.blocks[index] } else { best_block(blocks_at(own, index)) }
  })

  best = best_block(votes)
  proof two_stages_choose_the_best(
    best,
    votes,
    captures.map(own => own.map(frame => frame.blocks[index])),
  )

  // The vote of a capture that's split is always doubtful, so this is seldom worked out.
  if best.mark == :good
      and votes.any(block => block.mark == :doubtful)
      and is_tipped(best, captures.map(own => blocks_at(own, index))) {
    return Block { ..best, mark: :doubtful }
  }

  best
}

fn blocks_at(copies: [Frame], index: Size) -> List<Block> {
  copies.map(frame => frame.blocks[index])
}

// Whether the winner owes its majority to captures whose own copies have none. Such a capture may
// have voted for it just because it showed it first.
fn is_tipped(winner: Block, shown: [List<Block>]) -> Bool {
  require winner.mark != :flagged
  claim result != is_undisputed(winner.bytes, shown)

  backing = shown.count(own => wins_outright(own, winner))
  decided = shown.count(own => is_decided(own))
  2 * backing <= decided
}

fn is_decided(copies: [Block]) -> Bool {
  claim result
    == any block in copies { block.mark != :flagged and has_majority(copies, block.bytes) }

  voters = copies.count(block => block.mark != :flagged)
  tally(copies).any(votes => 2 * votes > voters)
}

fn wins_outright(copies: [Block], candidate: Block) -> Bool {
  claim result == (candidate.mark != :flagged and has_majority(copies, candidate.bytes))

  2 * votes_for(copies, candidate) > copies.count(block => block.mark != :flagged)
}

spec fn is_majority_date(date: Date?, dates: [Date?]) -> Bool {
  date is not none
    and 2 * dates.count(other => other == date) > dates.count(other => other is not none)
}

spec fn is_agreed_date(agreed: Date?, dates: [Date?]) -> Bool {
  (agreed is none or is_majority_date(agreed, dates))
    and (every date in dates {
      if is_majority_date(date, dates) { agreed == date }
    })
}

// Returns the date that more than half of the dated copies have.
fn agreed_date(dates: [Date?]) -> Date? {
  claim is_agreed_date(result, dates)

  dated = dates.count(date => date is not none)
  at = try dates.find_where(date => {
    date is not none and 2 * dates.count(other => other == date) > dated
  })

  prove every date in dates {
    if is_majority_date(date, dates) { dates[at] == date }
  } by {
    no_copy_has_two_dates(dates, date, dates[at])
  }

  dates[at]
}

// Takes the dates of each capture's copies of one frame.
pub fn best_date(captures: [List<Date?>]) -> Date? {
  claim is_agreed_date(result, captures.map(own => agreed_date(own)))
  claim result is none or any own in captures { own.has(result) }

  agreed_date(captures.map(own => agreed_date(own)))
}

// Takes each capture's copies of one frame.
pub fn best_frame(captures: [List<Frame>]) -> Frame {
  require captures.size > 0 and every own in captures { own.size > 0 }
  require every own in captures {
    every frame in own { frame.blocks.size == captures[0][0].blocks.size }
  }

  claim result.counter == captures[0][0].counter
  claim result.date == best_date(captures.map(own => own.map(frame => frame.date)))
  claim has_best_blocks(result, captures)

  first = captures[0][0]
  Frame {
    counter: first.counter,
    date: best_date(captures.map(own => own.map(frame => frame.date))),
    blocks: List.filled_by(first.blocks.size, index => best_block_at(captures, index)),
  }
}
