// The counting arguments behind the claims on the vote.
part of vote

spec fn are_votes_of(votes: [Block], shown: [List<Block>]) -> Bool {
  votes.size == shown.size and every at in 0..shown.size { is_best_block(votes[at], shown[at]) }
}

proof fn each_capture_votes_once(votes: [Block], shown: [List<Block>], bytes: [u8]) {
  require are_votes_of(votes, shown)
  claim unflagged_copies(votes) == voting_captures(shown)
  claim agreeing_copies(votes, bytes) >= backing_captures(shown, bytes)
  claim decided_captures(shown) <= voting_captures(shown)
  claim if every block in votes { block.mark != :doubtful } {
    agreeing_copies(votes, bytes) == backing_captures(shown, bytes)
  }
}

proof fn most_captures_win(best: Block, votes: [Block], shown: [List<Block>]) {
  require are_votes_of(votes, shown), is_best_block(best, votes)
  claim follows_most_captures(best, shown)

  prove every at, own in shown {
    every block in own {
      if has_majority(own, block.bytes)
          and 2 * backing_captures(shown, block.bytes) > voting_captures(shown) {
        votes[at].bytes == block.bytes and has_majority(votes, votes[at].bytes)
      }
    }
  } by {
    each_capture_votes_once(votes, shown, block.bytes)
  }
}

// The vote in two stages is right, unless it calls a disputed block good.
proof fn two_stages_choose_the_best(best: Block, votes: [Block], shown: [List<Block>]) {
  require are_votes_of(votes, shown), is_best_block(best, votes)
  claim if best.mark == :good and not is_undisputed(best.bytes, shown) {
    is_best_of_captures(Block { ..best, mark: :doubtful }, shown)
      and any block in votes { block.mark == :doubtful }
  } else {
    is_best_of_captures(best, shown)
  }

  each_capture_votes_once(votes, shown, best.bytes)
  prove any own in shown { comes_from_a_copy(best, own) }
  prove (best.mark == :flagged) == (every own in shown { unflagged_copies(own) == 0 })

  most_captures_win(best, votes, shown)
}

proof fn no_copy_votes_twice(copies: [Block], first: [u8], second: [u8]) {
  claim first == second
    or agreeing_copies(copies, first) + agreeing_copies(copies, second) <= unflagged_copies(copies)
}

proof fn no_copy_has_two_dates(dates: [Date?], first: Date?, second: Date?) {
  require first is not none and second is not none
  claim first == second
    or dates.count(other => other == first) + dates.count(other => other == second)
      <= dates.count(other => other is not none)
}
