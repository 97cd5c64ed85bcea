// Tests lining up recordings that open with the same title.
import random
import ./drawing { Original }
import ./timeline { line_up }
import ./timeline_helpers { expect_true_tape, long_draws_per_seed }

test "recordings that only open alike never share or swap frames" (seed: Int) {
  var rng = random.new(seed)
  for _ in 0..long_draws_per_seed {
    tape = drawing.draw_titled(edit rng, longest_title: 60)
    expect_true_tape(List.filled_by(rng.between(1, 3), _ => {
      start = if rng.chance(0.5) { 0 } else { rng.below(40) }
      played = drawing.draw_worn_openings(edit rng, tape[start..])
      drawing.draw_damage(edit rng, played, [:left_flagged])
    }))
  }
}

test "recaptures and replays don't mix up recordings that open alike" (seed: Int) {
  var rng = random.new(seed)
  for _ in 0..long_draws_per_seed {
    // A pass that ended in a longer title wouldn't say which one it was.
    tape = drawing.draw_titled(edit rng, longest_title: 25)
    var captures: List<List<Original>> = [tape, drawing.draw_passes(edit rng, tape)]
    rng.shuffle(edit captures)
    expect_true_tape(drawing.undamaged(captures))

    replayed = tape[rng.between(1, 60)..] + drawing.draw_worn_openings(edit rng, tape)
    expect_true_tape(drawing.undamaged([replayed]))
  }
}

test "recordings that open alike stay apart, though no capture has both" (seed: Int) {
  var rng = random.new(seed)
  tape = drawing.draw_titled(edit rng, longest_title: 10)
  runs = tape.chunks_by(original => original.run)
  captures = drawing.undamaged(runs.map(run => drawing.draw_worn_openings(edit rng, run)))
  (catalog, truth) = drawing.catalog_and_truth(captures)
  for reel in line_up(catalog) {
    shown = reel.positions.flat_map(at => at.copies.map(frame => truth[frame].original.run))
    expect shown.min() == shown.max() and not reel.standing.is_set_aside
  }
}
