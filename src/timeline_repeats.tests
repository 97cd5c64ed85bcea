// Tests telling a garbled repeat from a restart on the same counter.
import random { Rng }
import ./drawing { Damage, Original, Showing }
import ./sketches { catalog_of }
import ./timeline { line_up }
import ./timeline_helpers { draw_captures, draws_per_seed, lined_up }

// Expects each frame in its true run, whether it's kept or set aside.
fn expect_true_runs(captures: [List<Showing>]) {
  (catalog, truth) = drawing.catalog_and_truth(captures)
  is_right = line_up(catalog).all(reel => {
    reel.standing.chain == 0
      and reel.positions.all(at => at.copies.all(id => truth[id].original.run == at.run))
  })

  if not is_right { Console.print(drawing.describe(captures)) }
  expect is_right
}

// Picks a frame, and if it's allowed, adds a repeat that mostly differs, before or after it. It's
// never at counter 0, where it would be a restart.
fn add_garbled_repeat(
  edit rng: Rng,
  edit captures: List<List<Showing>>,
  allows: fn(Original) -> Bool,
) {
  edit capture = captures[rng.below(captures.size)]
  at = rng.below(capture.size)
  original = capture[at].original
  if original.counter > 0 and capture[at].damage == :clean and allows(original) {
    damage: Damage = if rng.chance(0.5) { :mostly_wrong } else { :all_wrong }
    capture.insert(at + rng.below(2), Showing { original, damage })
  }
}

test "a repeat above 0 that nothing else speaks of gives versions, and the first wins a tie" {
  expect lined_up(["0:a 1:b 1:y 2:z", "0:a 1:b 1:y 2:z"]) == "0AB 1AB 2AB | 1AB?"
  kept = line_up(catalog_of(["4:ab 5:c- 5:XY 5:VW 6:de"]))[0].positions
  expect kept.map(position => position.copies) == [[0], [2], [4]]
}

test "a repeat is a restart if two other frames differ between its sides, even beyond a dropout" {
  skipping = "4:a 5:b 5:w 6:x 7:y 8:z"
  expect lined_up([skipping, "4:a 5:b 6:c 7:d"]) == "4AB 5AB 6B 7B / 5A 6A 7A 8A"
  expect lined_up([skipping, "4:a 7:d 8:e"]) == "4AB 5A 7B 8B / 5A 6A 7A 8A"
  expect lined_up(["3:p {skipping}", "3:u 4:v 5:w"]) == "3A 4A 5A / 3B 4B 5AB 6A 7A 8A"
  expect lined_up([skipping, "4:a 5:b 6:c"]) == "4AB 5AB 6A 7A 8A | 5A? | 6B?"
}

test "a repeat is a restart if another capture passes one between its sides" {
  whole = "86:a 87:b 0:p 87:y 88:z"
  expect lined_up([whole, "86:a 87:b 87:y 88:z"]) == "86AB 87AB / 0A 87AB 88AB"
  expect lined_up([whole, "86:a 87:b 87:X 87:y 88:z"]) == "86AB 87AB / 0A 87AB 88AB | 87B?"
}

test "a garbled repeat doesn't keep the frames beside it from matching" {
  expect lined_up(["4:a 5:b 5:X 6:c", "4:a 5:b 5:Y 6:c"]) == "4AB 5AB 6AB | 5A? | 5B?"
  expect lined_up(["7:a 8:b 0:p 8:X 8:b 0:p 1:q"]) == "7A 8AA / 0AA 1A | 8A?"
}

test "a skip or a rewind into another run is no evidence against a garbled repeat" {
  expect lined_up(["0:a 1:b 5:c 5:X 6:d 0:p 1:q 6:d 0:p 1:q"]) == "0A 1A 5A 6AA / 0AA 1AA | 5A?"
  expect lined_up(["4:a 5:b 30:c 50:d 51:e 0:p 50:q 51:r", "4:a 5:b 5:X 50:q 51:r"])
    == "4AB 5AB 30A 50A 51A / 0A 50AB 51AB | 5B?"
}

test "a garbled frame in a stall or after a rewind is set aside, and adds no run" {
  expect lined_up(["25:a 26:b 27:c 25:X 27:c 28:d"]) == "25A 26A 27AA 28A | 25A?"
  expect lined_up(["25:a 26:b 26:X 26:b 27:c"]) == "25A 26AA 27A | 26A?"
}

test "a garbled repeat is no restart if another capture plays straight through" {
  expect lined_up(["4:a 5:b 5:X 6:c", "4:a 5:b 6:c"]) == "4AB 5AAB 6AB"
  expect lined_up(["4:a 5:X 5:Y 5:b 6:c", "4:a 5:b 6:c"]) == "4AB 5AAAB 6AB"
}

test "however many repeats are garbled, each frame is in its true run" (seed: Int) {
  var rng = random.new(seed)
  for _ in 0..draws_per_seed {
    tape = drawing.draw_tape(edit rng, most_pictures: 6)
    var captures = List.filled(rng.between(1, 3), drawing.shown_clean(tape))
    for _ in 0..rng.between(1, 8) { add_garbled_repeat(edit rng, edit captures, _ => true) }
    expect_true_runs(captures)
  }
}

// The repeat is never at or beside a skip, a rewind or a restart.
test "a garbled repeat adds no run, though decks also stall, skip and are rewound" (seed: Int) {
  var rng = random.new(seed)
  for _ in 0..draws_per_seed {
    var captures = draw_captures(edit rng, drawing.draw_tape(edit rng, most_pictures: 16))

    // These tapes are so short that one or two frames at a seam may be all that places a part.
    seams = drawing.seams(captures)
    add_garbled_repeat(edit rng, edit captures, original => {
      not [-1, 0, 1].any(side => seams.has(original.place + side))
    })

    expect_true_runs(captures)
  }
}

// No garbled repeat is drawn within four frames of the restart.
test "a skip to the same counter of the next run is a restart, if others show it" (seed: Int) {
  var rng = random.new(seed)
  for _ in 0..draws_per_seed {
    tape = drawing.long_tape([20, 20])
    counter = rng.between(5, 14)
    skipping = tape[..=counter] + tape[20 + counter..]

    // The other capture has either run or both, and may drop a frame just beside the repeat.
    (start, end) = [(0, 20), (20, 40), (0, 40)][rng.below(3)]
    var captures = [skipping, copy tape[start..end]].map(originals => {
      lost = counter + [-2, -1, 1, 2, 20][rng.below(5)]
      drawing.shown_clean(originals.filter(original => original.counter != lost))
    })

    // Any nearer, and either repeat could be the restart.
    add_garbled_repeat(edit rng, edit captures, original => (original.counter - counter).abs() > 4)
    rng.shuffle(edit captures)
    expect_true_runs(captures)
  }
}

test "garbled repeats add no run to a file of recaptures, even at their ends" (seed: Int) {
  var rng = random.new(seed)
  tape = drawing.long_tape(List.filled_by(rng.between(2, 3), _ => rng.between(600, 900)))
  played = [drawing.draw_dropouts(edit rng, tape), drawing.draw_recaptures(edit rng, tape)]
  var captures = drawing.undamaged(played.filter(originals => not originals.is_empty()))
  seams = drawing.seams(captures)
  for attempt in 0..500 {
    add_garbled_repeat(
      edit rng,
      edit captures,
      original => attempt < 20 or seams.has(original.place),
    )
  }

  expect_true_runs(captures)
}
