// Tests which frames are lined up as copies, and that two places are never mixed.
import random
import ./catalog { Catalog }
import ./drawing { Damage, Original, Showing }
import ./format { Block, Frame }
import ./timeline { line_up }
import ./timeline_helpers {
  draw_captures, draws_per_seed, expect_true_tape, lined_up, slight_damages, true_positions,
}

type Fate = kept | skipped | left_flagged | right_flagged | all_flagged
data Scene { restarts: Bool, fates: [Fate; 3] }

// Expects that the chosen frames at each position are all from one place.
fn expect_unmixed(captures: [List<Showing>], is_chosen: [Bool]) {
  (catalog, truth) = drawing.catalog_and_truth(captures)
  for reel in line_up(catalog) {
    for position in reel.positions {
      places = position.copies.filter(id => is_chosen[id]).map(id => truth[id].original.place)
      if places.min() != places.max() { Console.print(drawing.describe(captures)) }
      expect places.min() == places.max()
    }
  }
}

test "captures fill each other's gaps" {
  expect lined_up(["0:a 1:b 4:e 0:f", "1:b 2:c 0:f 1:g"]) == "0A 1AB 2B 4A / 0AB 1B"
}

test "frames with no good block in common are matched through their neighbors" {
  expect lined_up(["0:ab 1:c- 2:--", "0:ab 1:-d 2:ef"]) == "0AB 1AB 2AB"
}

test "a blue screen is matched within its own run" {
  expect lined_up(["1:x 2:y 0:b 1:b 2:b 0:b 1:b 2:z", "1:x 2:y 1:b 2:b 0:b 2:z"])
    == "1AB 2AB / 0A 1AB 2AB / 0AB 1A 2AB"
}

test "a still background doesn't hide that a capture has strayed into another recording" {
  expect lined_up(["2:SSab 3:SScd 2:SSwx 3:SSyz 2:SSab"]) == "2AA 3A | 2A? 3A?"
  expect lined_up(["0:SSab 1:SScd 2:SSef 0:SSuv 1:SSwx 2:SSyz", "0:SSab 1:SScd 1:SSwx 2:SSyz"])
    == "0AB 1AB 2A / 0A 1AB 2AB"
}

test "a stall on a lone blue screen isn't matched with another recording's" {
  expect lined_up(["0:-- 1:ab 0:BB 1:cd", "0:BB 0:B- 1:ab 0:-- 1:cd"]) == "0ABB 1AB / 0AB 1AB"
}

test "two lone blue screens aren't matched by the part that each capture lost from one" {
  expect lined_up(["0:BBB 1:abc 0:-BB 1:--- 2:def", "0:-BB 1:abc 0:BBB 1:--- 2:def"])
    == "0AB 1AB / 0AB 1AB 2AB"
}

test "ends that differ are kept apart even if a third capture joins the two" {
  expect lined_up(["2:c 3:d", "0:a 1:b 2:c", "0:a 1:b 2:c 3:x"]) == "0BC 1BC 2ABC 3A | 3C?"

  // The first capture's only match is garbled.
  expect lined_up(["0:xyz 1:dXY", "1:d-- 2:ghi", "0:abc 1:def 2:ghi"]) == "0A 1ABC 2BC | 0C?"
}

test "a strip whose ends match two recordings is cut where one of them goes another way" {
  expect lined_up(["0:abc 1:GH- 2:JKL", "0:abc 1:--f", "0:abc 1:def", "2:JKL"])
    == "0ABC 1BC 2AD | 1A?"
}

// This checks frames that have lost their picture too, but its tapes have no backgrounds.
test "frames from different places are never matched" (scenes: List<Scene>) {
  var catalog = Catalog.new(2), truth = List<Int>()
  for capture in 0..3 {
    var counter = -1, previous: (Int, Int, [Bool; 2])? = none
    for place, scene in scenes {
      counter = if scene.restarts { 0 } else { counter + 1 }
      fate = scene.fates[capture]

      // A skip that leaves no gap in the counter, among flagged frames, can't be told from no skip
      // by any program. Skips that the blocks give away have tests of their own.
      is_hidden = previous is some((at, seen, _)) and at + 1 < place and seen + 1 == counter

      // The same counter twice, with no good block to compare, is by definition a stall.
      flags = [fate is :left_flagged | :all_flagged, fate is :right_flagged | :all_flagged]
      is_stall = previous is some((_, seen, earlier))
        and seen == counter
        and (earlier[0] or flags[0])
        and (earlier[1] or flags[1])
      if fate == :skipped or is_hidden or is_stall { continue }

      blocks = flags.map(flag => Block {
        mark: if flag { :flagged } else { :good },
        bytes: copy "{place}".bytes,
      })

      catalog.add(capture, place, Frame { counter, date: none, blocks })
      truth.push(place)
      previous = (place, counter, flags)
    }
  }

  for reel in true_positions(catalog, truth) {
    for places in reel { expect places.all(place => place == places[0]) }
  }
}

// The draws leave out a background that's only seen at one counter, and jumps over a restart that
// neither the counter nor the blocks give away. Frames that have lost their picture aren't checked
// here. Nor are blue screens, which are only checked by the tests that expect the true tape.
test "whatever decks do, the pictures of two places are never mixed" (seed: Int) {
  var rng = random.new(seed)
  for _ in 0..draws_per_seed {
    tape = drawing.draw_tape(edit rng, most_pictures: 6)
    captures = List.filled_by(rng.between(1, 3), _ => {
      played = drawing.draw_wandering(edit rng, tape, may_hide_jumps: true)
      drawing.draw_damage(edit rng, played, Damage.all)
    })

    showings = captures.flat_map(capture => capture)
    if drawing.hides_a_backdrop(showings) or drawing.is_misleading(captures) { continue }
    expect_unmixed(captures, showings.map(showing => showing.has_picture()))
  }
}

test "given a clean capture, a damaged frame that leads to a picture is never mixed" (seed: Int) {
  var rng = random.new(seed)
  for _ in 0..draws_per_seed {
    tape = drawing.draw_tape(edit rng, most_pictures: 6)
    var captures = List.filled_by(rng.between(1, 2), _ => {
      played = drawing.draw_wandering(edit rng, tape, may_hide_jumps: false)
      drawing.draw_damage(edit rng, played, slight_damages)
    })

    captures.insert(rng.between(0, captures.size), drawing.shown_clean(tape))
    parts = captures.flat_map(capture => drawing.unbroken_parts(capture))
    expect_unmixed(captures, parts.flat_map(part => {
      has_picture = part.any(showing => showing.has_picture() and showing.damage == :clean)
      part.map(showing => has_picture and not showing.original.is_blue)
    }))
  }
}

test "where the first deck plays through, the others' frames may be mostly wrong" (seed: Int) {
  var rng = random.new(seed)
  for _ in 0..draws_per_seed {
    tape = drawing.draw_tape(edit rng, most_pictures: 16)
    var captures = draw_captures(edit rng, tape), matched = drawing.seams(captures)

    // They're only copies between two matched frames.
    for place in 1..tape.size - 1 {
      is_played = captures[0].any(showing => showing.original.place == place)
      if not is_played or matched.has(place) or tape[place - 1].is_blue or rng.chance(0.7) {
        continue
      }

      matched.extend([place - 1, place + 1])
      for edit capture in captures[1..] {
        for edit showing in capture {
          if showing.original.place == place {
            showing.damage = Damage.all[rng.below(Damage.all.size)]
          }
        }
      }
    }

    drawing.clean_once(edit rng, edit captures, matched)
    rng.shuffle(edit captures)
    expect_true_tape(captures)
  }
}

test "a frame between two matches goes to the vote, whatever stretches others have" (seed: Int) {
  var rng = random.new(seed)
  for _ in 0..draws_per_seed {
    still_blocks = 2 * rng.below(2)
    tape = drawing.long_tape([12]).map(original => Original { ..original, still_blocks })
    whole = drawing.shown_clean(tape)
    var captures: List<List<Showing>> = [whole, whole]
    for _ in 0..rng.between(1, 3) {
      captures[0][rng.between(1, 10)].damage = Damage.all[rng.below(Damage.all.size)]
    }

    for _ in 0..rng.between(1, 3) {
      start = rng.below(tape.size)
      captures.push(copy whole[start..rng.between(start + 1, tape.size)])
    }

    rng.shuffle(edit captures)
    expect_true_tape(captures)
  }
}
