// Tests lining up files of recaptures, which go back, skip and cross into other runs.
import random
import ./drawing { Original }
import ./notations
import ./timeline_helpers { expect_true_tape, lined_up, long_draws_per_seed }

// Each capture is written as `notations.places_of` reads it. The tape's runs have these lengths.
fn expect_true_stretches(lengths: [Int], captures: [Str]) {
  runs = drawing.long_tape(lengths).group_by(original => original.run)
  expect_true_tape(drawing.undamaged(captures.map(capture => {
    notations.places_of(capture).map(((run, counter)) => runs[run][counter])
  })))
}

test "recaptures that go back twice over a gap don't turn the tape round" {
  whole = each("1:0-299 1:310-599 1:610-999", "1:0-249 1:350-599 1:700-999")
  expect_true_stretches([1000], [whole, "1:400-500 1:100-200 1:800-900 1:400-500 1:100-200"])
}

test "a recapture of the tape's start, after one of its end, is no restart" {
  (whole, recaptures) =
    each(("1:0-499 1:510-999", "1:900-999 1:0-100"), ("1:50-999", "1:900-999 1:0-20 1:25-150"))
  expect_true_stretches([1000], [whole, recaptures])
}

test "a recapture that skips ahead isn't taken for a rewind because others go back" {
  expect_true_stretches(
    [300, 700],
    ["1:0-299 2:0-399 2:402-699", "2:500-600 1:100-200 2:500-600 1:100-200 2:100-200"],
  )
}

test "a recapture that begins in a gap goes with the frames just after it" {
  expect_true_stretches([400, 600], ["1:0-399 2:0-299 2:320-599", "1:50-150 2:305-308 2:325-400"])
}

test "a recapture that ends in a gap goes with the frames just before it" {
  expect_true_stretches(
    [200, 400],
    ["1:0-99 1:120-199 2:0-399", "2:100-200 1:0-95 1:105-108 2:200-390 2:100-390"],
  )
}

test "a lone blue screen is no sign of a crossing" {
  ending = "5:ef 0:gh 5:ef 0:gh 1:ij 0:BB 1:kl 2:mn"
  expect lined_up(["0:BB 1:ab 0:BB 1:ab 4:cd {ending}", ending])
    == "0AA 1AA 4A 5AABB / 0AABB 1AB / 0AB 1AB 2AB"
}

// These draws have a capture of nearly the whole tape, clean frames, no blue screens and no dropout
// of over 20 frames. No recapture begins just before a restart, or in another run at a counter that
// a dropout could give.
test "whatever order a file has its recaptures in, the tape comes out as it is" (seed: Int) {
  var rng = random.new(seed)
  for _ in 0..5 {
    tape = drawing.long_tape(List.filled_by(rng.between(2, 3), _ => rng.between(600, 900)))

    // Someone pressed the buttons by hand.
    var captures = List.filled_by(rng.between(1, 2), _ => {
      drawing.draw_dropouts(edit rng, tape[rng.below(60)..tape.size - rng.below(60)])
    })

    captures.push(drawing.draw_recaptures(edit rng, tape))
    expect_true_tape(drawing.undamaged(captures))
  }
}

// These passes may begin at any second, even at the next counter of another run. But they're whole
// seconds of clean frames, and one capture has all of the tape.
test "beside whole captures, no files of recaptures change the tape" (seed: Int) {
  var rng = random.new(seed)
  for _ in 0..long_draws_per_seed {
    tape = drawing.draw_recordings(edit rng)
    var captures: List<List<Original>> = [tape, drawing.draw_passes(edit rng, tape)]

    // Recaptures may happen to look whole, so there are no more such files than whole captures.
    for _ in 0..rng.below(3) {
      captures.push(drawing.draw_dropouts(edit rng, tape))
      if rng.chance(0.5) { captures.push(drawing.draw_passes(edit rng, tape)) }
    }

    rng.shuffle(edit captures)
    expect_true_tape(drawing.undamaged(captures))
  }
}
