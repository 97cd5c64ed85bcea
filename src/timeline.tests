// Tests lining up as a whole, and its checks of its own answer. Each other subject has a file whose
// name begins with timeline_.
import ./format { Block, Frame, Shape }
import ./sample { Tape }
import ./sketches { catalog_of }
import ./timeline_helpers { true_positions }

type Small = Int where 0 <= it <= 5

test "no frames make no reels" { expect line_up(Catalog.new(1)) == [] }

test "the check rejects a frame that's lost, repeated or under another counter" {
  catalog = catalog_of(["0:a", "0:a"])
  (counter, copies, is_right) = each(
    (0, [0, 1][..], true),
    (0, [0][..], false),
    (0, [0, 1, 1][..], false),
    (1, [0, 1][..], false),
  )
  position = Position { run: 1, counter, copies: copies.map(frame => FrameId(frame)) }
  expect uses_each_frame_once(catalog, [
    Reel { positions: [position], standing: Standing { chain: 0 } },
  ]) == is_right
}

test "the check rejects a place that's doubled or out of order" {
  (run, counter, is_right) =
    each((2, 6, true), (3, 0, true), (2, 5, false), (2, 4, false), (1, 6, false))
  first = Position { run: 2, counter: 5, copies: [] }
  expect has_each_place_once([first, Position { run, counter, copies: [] }]) == is_right
}

// These captures go backward, stall, and have the same blocks in many places.
test "any captures at all are lined up without losing a frame" (
  captures: [List<(Small, Small, Small)>; 3],
) {
  var catalog = Catalog.new(2)
  for capture, frames in captures {
    for record, (counter, left, right) in frames {
      blocks = [left, right].map(value => Block {
        mark: if value == 0 { :flagged } else { :good },
        bytes: [u8(value)],
      })

      catalog.add(capture, record, Frame { counter, date: none, blocks })
    }
  }

  used = line_up(catalog).flat_map(reel => reel.positions.flat_map(position => position.copies))
  expect used.sorted() == List.filled_by(catalog.entries.size, frame => FrameId(frame))
}

test "sample captures are lined up exactly as they were made" {
  tape = Tape {
    seed: each(0..12),
    frame_count: 900,
    shape: Shape { block_count: 24, block_size: 4 },
  }

  var catalog = Catalog.new(24), truth = List<Int>()
  for capture in 0..3 {
    tape.each_captured_frame(capture, (place, frame) => {
      catalog.add(capture, place, frame)
      truth.push(place)
    })
  }

  expect true_positions(catalog, truth) == [truth.sorted().group_by(place => place).values()]
}
