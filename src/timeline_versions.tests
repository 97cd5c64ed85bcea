// Tests which version of a frame lining up keeps.
import random
import ./catalog { Catalog, FrameId }
import ./drawing { Damage, Showing }
import ./timeline { line_up }
import ./timeline_helpers { draws_per_seed, lined_up }

// A point for each block that a capture has unflagged in any of the frames.
fn true_points(frames: [FrameId], catalog: Catalog, truth: [Showing]) -> Int {
  var seen = Set<(Int, Int)>()
  for frame in frames {
    for index, fault in truth[frame].damage.blocks.bytes {
      if fault != '-' { seen.add((catalog.entries[frame].capture, index)) }
    }
  }

  seen.size
}

test "frames that fit nowhere are kept, but set aside" {
  expect lined_up(["0:a 1:b 2:x", "0:a 1:b 2:c", "0:a 1:b 2:c"]) == "0ABC 1ABC 2BC | 2A?"
  expect lined_up(["0:a 1:b", "0:x 1:y"]) == "0A 1A | 0B 1B"
}

test "where pieces overlap without matching, only the worse version is set aside" {
  expect lined_up(["0:a 1:b 2:- 4:e", "0:a 2:c 3:d 4:e"]) == "0AB 1A 2B 3B 4AB | 2A?"
}

test "each counter has its own best version, and no reel that's set aside has a gap" {
  expect lined_up(["0:a 2:c 3:- 4:e 5:f 9:j", "0:a 2:- 3:d 4:- 5:- 9:j"])
    == "0AB 2A 3B 4A 5A 9AB | 2B? | 3A? | 4B? 5B?"
}

test "a tie between versions goes to the capture that's named first" {
  expect lined_up(["0:a 1:b 2:x", "0:a 1:b 2:c 3:d"]) == "0AB 1AB 2A 3B | 2B?"
}

test "a capture scores once for each block that any of its copies has unflagged" {
  start = "0:abc 1:def"
  expect lined_up(["{start} 2:gh- 2:gh-", "{start} 2:xyz"]) == "0AB 1AB 2B | 2AA?"
  expect lined_up(["{start} 2:xy-", "{start} 2:gh- 2:-hi"]) == "0AB 1AB 2BB | 2A?"
  expect lined_up(["{start} 2:xy-", "{start} 2:g?h?i?"]) == "0AB 1AB 2B | 2A?"

  // Only a repeat that's left out of lining up has the last block.
  stall = "2:gh- ".repeat(40) + "2:--i 2:gh-"
  expect lined_up(["{start} 2:xy-", "{start} {stall}"]) == "0AB 1AB 2{"B".repeat(42)} | 2A?"
}

test "captures that aren't linked to the rest have versions of their own" {
  expect lined_up(["0:a 1:b 2:c 3:d", "0:p 1:q 2:r", "0:p 1:q 2:X"])
    == "0A 1A 2A 3A | 0BC 1BC 2B | 2C?"
}

test "whatever decks do, the sessions get the best version of each frame, and no other" (
  seed: Int,
) {
  var rng = random.new(seed)
  for _ in 0..draws_per_seed {
    tape = drawing.draw_tape(edit rng, most_pictures: 6)
    captures = List.filled_by(rng.between(1, 3), _ => {
      played = drawing.draw_wandering(edit rng, tape, may_hide_jumps: true)
      drawing.draw_damage(edit rng, played, Damage.all)
    })

    (catalog, truth) = drawing.catalog_and_truth(captures)
    var by_place = Map<(Int, Int, Int), List<(List<FrameId>, Bool)>>()
    for reel in line_up(catalog) {
      for at in reel.positions {
        place = (reel.standing.chain, at.run, at.counter)
        by_place.get_or_insert(place, []).push((at.copies.sorted(), reel.standing.is_set_aside))
      }
    }

    for _, rivals in by_place {
      are_set_aside = rivals
        .sorted_by(((copies, _)) => (-true_points(copies, catalog, truth), copies[0]))
        .map(((_, is_set_aside)) => is_set_aside)
      expected = List.filled_by(rivals.size, rank => rank > 0)
      if are_set_aside != expected { Console.print(drawing.describe(captures)) }
      expect are_set_aside == expected
    }
  }
}
