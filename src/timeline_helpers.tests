// What the tests of lining up share.
import random { Rng }
import ./catalog { Catalog }
import ./drawing { Damage, Original, Showing }
import ./sketches { catalog_of }
import ./timeline { line_up }

// The cases that matter are rare, so each of a test's seeds gives many draws.
pub const draws_per_seed = 100

// These tapes have hundreds of frames.
pub const long_draws_per_seed = 5

// No two showings of a place with these mostly differ.
pub const slight_damages: List<Damage> = [
  :clean,
  :left_flagged,
  :right_flagged,
  :all_flagged,
  :one_wrong,
]

// Writes each position as its counter, a letter for the capture of each copy, and ? if it's
// unmatched. There's a slash between runs and a bar between reels.
pub fn lined_up(sketches: [Str]) -> Text {
  catalog = catalog_of(sketches)
  line_up(catalog)
    .map(reel => {
      mark = if reel.standing.is_set_aside { "?" } else { "" }
      reel.positions
        .chunks_by(position => position.run)
        .map(run => {
          run
            .map(position => {
              letters =
                position.copies.map(frame => "{Char(u8(65 + catalog.entries[frame].capture))}")
              "{position.counter}{letters.join("")}{mark}"
            })
            .join(" ")
        })
        .join(" / ")
    })
    .join(" | ")
}

// Returns the true position of each copy, for each position of each reel.
pub fn true_positions(catalog: Catalog, truth: [Int]) -> List<List<List<Int>>> {
  line_up(catalog).map(reel => reel.positions.map(at => at.copies.map(frame => truth[frame])))
}

// Expects one reel, which has each place that was shown once, in order and in its true run.
pub fn expect_true_tape(captures: [List<Showing>]) {
  (catalog, showings) = drawing.catalog_and_truth(captures)
  truth = showings.map(showing => showing.original)
  found = line_up(catalog)
    .map(reel => reel.positions.map(at => (at.run, at.copies.map(frame => truth[frame].place))))
  in_order = truth.sorted_by(original => original.place)
  by_place = in_order.chunks_by(original => original.place)
  true_reel =
    by_place.map(originals => (originals[0].run, originals.map(original => original.place)))
  if found != [true_reel] { Console.print(drawing.describe(captures)) }
  expect found == [true_reel]
}

// The first deck plays the whole tape, and the others may start late. Frames with nothing to
// compare are rightly left unmatched at the edge of an overlap, so each visit to a seam has a clean
// one.
pub fn draw_captures(edit rng: Rng, tape: [Original]) -> List<List<Showing>> {
  // With either list, no two showings of a place mostly differ.
  damages: List<Damage> = if rng.chance(0.5) {
    slight_damages
  } else {
    [:left_flagged, :all_flagged, :one_wrong, :flagged_and_wrong]
  }

  loop {
    var captures = List.filled_by(rng.between(1, 3), index => {
      start = if index == 0 or rng.chance(0.5) { 0 } else { rng.below(tape.size) }
      drawing.draw_damage(edit rng, drawing.draw_playing(edit rng, tape, start), damages)
    })

    drawing.clean_once(edit rng, edit captures, drawing.seams(captures))
    if drawing.gives_rewinds_away(captures[0], other: [])
        and captures[1..].all(capture => drawing.gives_rewinds_away(capture, other: captures[0])) {
      return captures
    }
  }
}
