import random { Rng }
import ./drawing { Damage, DrawnTape, Showing, Original }
import ./format { Block, Frame, Shape }
import ./notations
import ./sample { Tape }
import ./sketches { catalog_of }

// Writes each position as its counter, a letter for the capture of each copy, and ? if it's
// unmatched. There's a slash between runs and a bar between reels.
fn lined_up(sketches: [Str]) -> Text {
  catalog = catalog_of(sketches)
  line_up(catalog)
    .map(reel => {
      reel.positions
        .chunks_by(position => position.run)
        .map(run => {
          run
            .map(position => {
              letters =
                position.copies.map(frame => "{Char(u8(65 + catalog.entries[frame].capture))}")
              "{position.counter}{letters.join("")}{if reel.standing.is_set_aside { "?" } else { "" }}"
            })
            .join(" ")
        })
        .join(" / ")
    })
    .join(" | ")
}

test "captures fill each other's gaps" {
  expect lined_up(["0:a 1:b 4:e 0:f", "1:b 2:c 0:f 1:g"]) == "0A 1AB 2B 4A / 0AB 1B"
}

test "frames with no good block in common are matched through their neighbors" {
  expect lined_up(["0:ab 1:c- 2:--", "0:ab 1:-d 2:ef"]) == "0AB 1AB 2AB"
}

test "a blue screen is matched within its own run" {
  expect lined_up(["1:x 2:y 0:b 1:b 2:b 0:b 1:b 2:z", "1:x 2:y 1:b 2:b 0:b 2:z"])
    == "1AB 2AB / 0A 1AB 2AB / 0AB 1A 2AB"
}

test "frames that fit nowhere are kept, but set aside" {
  expect lined_up(["0:a 1:b 2:x", "0:a 1:b 2:c", "0:a 1:b 2:c"]) == "0ABC 1ABC 2BC | 2A?"
  expect lined_up(["0:a 1:b", "0:x 1:y"]) == "0A 1A | 0B 1B"
}

test "where pieces overlap without matching, only the worse version is set aside" {
  expect lined_up(["0:a 1:b 2:- 4:e", "0:a 2:c 3:d 4:e"]) == "0AB 1A 2B 3B 4AB | 2A?"
}

test "each counter has its own best version, and no reel that's set aside has a gap" {
  expect lined_up(["0:a 2:c 3:- 4:e 5:f 9:j", "0:a 2:- 3:d 4:- 5:- 9:j"])
    == "0AB 2A 3B 4A 5A 9AB | 2B? | 3A? | 4B? 5B?"
}

test "a tie between versions goes to the capture that's named first" {
  expect lined_up(["0:a 1:b 2:x", "0:a 1:b 2:c 3:d"]) == "0AB 1AB 2A 3B | 2B?"
}

test "a capture scores once for each block that any of its copies has unflagged" {
  start = "0:abc 1:def"
  expect lined_up(["{start} 2:gh- 2:gh-", "{start} 2:xyz"]) == "0AB 1AB 2B | 2AA?"
  expect lined_up(["{start} 2:xy-", "{start} 2:gh- 2:-hi"]) == "0AB 1AB 2BB | 2A?"
  expect lined_up(["{start} 2:xy-", "{start} 2:g?h?i?"]) == "0AB 1AB 2B | 2A?"

  // Only a repeat that's left out of lining up has the last block.
  stall = "2:gh- ".repeat(40) + "2:--i 2:gh-"
  expect lined_up(["{start} 2:xy-", "{start} {stall}"]) == "0AB 1AB 2{"B".repeat(42)} | 2A?"
}

test "captures that aren't linked to the rest have versions of their own" {
  expect lined_up(["0:a 1:b 2:c 3:d", "0:p 1:q 2:r", "0:p 1:q 2:X"])
    == "0A 1A 2A 3A | 0BC 1BC 2B | 2C?"
}

test "a deck that stalls on a frame hasn't restarted its counter" {
  expect lined_up(["0:a 1:b 1:b 1:b 2:c"]) == "0A 1AAA 2A"
  expect lined_up(["0:a 1:b 1:- 1:b 2:c", "0:a 1:b 2:c"]) == "0AB 1AAAB 2AB"
  expect lined_up(["0:a 1:b 0:- 0:c 1:d"]) == "0A 1A / 0AA 1A"
}

test "captures line up at a frame that one of them stalled on" {
  expect lined_up(["5:ab 5:a-", "5:ab"]) == "5AAB"
}

test "a stall beside a garbled frame changes nothing" {
  expect lined_up(["0:a 1:b 1:b 2:c", "0:a 1:X 2:c"]) == "0AB 1AAB 2AB"
  expect lined_up(["0:a 1:X 1:- 2:c", "0:a 1:b 2:c"]) == "0AB 1AAB 2AB"
  expect lined_up(["0:a 1:b 2:- 2:X 3:d", "0:a 1:b 2:c 3:d"]) == "0AB 1AB 2AAB 3AB"
  expect lined_up(["0:a 1:b 1:- 2:c 3:d", "0:a 1:b 2:X"]) == "0AB 1AAB 2A 3A | 2B?"
}

test "the same counter twice is a restart if the blocks say so" {
  expect lined_up(["0:a 0:b 0:-"]) == "0A / 0AA"
  expect lined_up(["0:a 0:- 0:b"]) == "0AA / 0A"

  // The second capture skips a restart. Its flagged frame is given away by the next one.
  expect lined_up(["0:a 1:b 2:c 0:x 1:y 2:z", "0:a 1:b 1:- 2:z"]) == "0AB 1AB 2A / 0A 1AB 2AB"
}

test "a repeat above 0 that nothing else speaks of gives versions, and the first wins a tie" {
  expect lined_up(["0:a 1:b 1:y 2:z", "0:a 1:b 1:y 2:z"]) == "0AB 1AB 2AB | 1AB?"
  kept = line_up(catalog_of(["4:ab 5:c- 5:XY 5:VW 6:de"]))[0].positions
  expect kept.map(position => position.copies) == [[0], [2], [4]]
}

test "a repeat is a restart if two other frames differ between its sides, even beyond a dropout" {
  skipping = "4:a 5:b 5:w 6:x 7:y 8:z"
  expect lined_up([skipping, "4:a 5:b 6:c 7:d"]) == "4AB 5AB 6B 7B / 5A 6A 7A 8A"
  expect lined_up([skipping, "4:a 7:d 8:e"]) == "4AB 5A 7B 8B / 5A 6A 7A 8A"
  expect lined_up(["3:p {skipping}", "3:u 4:v 5:w"]) == "3A 4A 5A / 3B 4B 5AB 6A 7A 8A"
  expect lined_up([skipping, "4:a 5:b 6:c"]) == "4AB 5AB 6A 7A 8A | 5A? | 6B?"
}

test "a repeat is a restart if another capture passes one between its sides" {
  whole = "86:a 87:b 0:p 87:y 88:z"
  expect lined_up([whole, "86:a 87:b 87:y 88:z"]) == "86AB 87AB / 0A 87AB 88AB"
  expect lined_up([whole, "86:a 87:b 87:X 87:y 88:z"]) == "86AB 87AB / 0A 87AB 88AB | 87B?"
}

test "a garbled repeat doesn't keep the frames beside it from matching" {
  expect lined_up(["4:a 5:b 5:X 6:c", "4:a 5:b 5:Y 6:c"]) == "4AB 5AB 6AB | 5A? | 5B?"
  expect lined_up(["7:a 8:b 0:p 8:X 8:b 0:p 1:q"]) == "7A 8AA / 0AA 1A | 8A?"
}

test "a skip or a rewind into another run is no evidence against a garbled repeat" {
  expect lined_up(["0:a 1:b 5:c 5:X 6:d 0:p 1:q 6:d 0:p 1:q"]) == "0A 1A 5A 6AA / 0AA 1AA | 5A?"
  expect lined_up(["4:a 5:b 30:c 50:d 51:e 0:p 50:q 51:r", "4:a 5:b 5:X 50:q 51:r"])
    == "4AB 5AB 30A 50A 51A / 0A 50AB 51AB | 5B?"
}

test "a rewind may land on or leave from a frame that has nothing to compare" {
  expect lined_up(["25:a 26:b 27:c 25:- 27:c 0:d"]) == "25AA 26A 27AA / 0A"
  expect lined_up(["25:a 27:- 25:a 26:b 27:c 0:d"]) == "25AA 26A 27AA / 0A"
}

test "a garbled frame in a stall or after a rewind is set aside, and adds no run" {
  expect lined_up(["25:a 26:b 27:c 25:X 27:c 28:d"]) == "25A 26A 27AA 28A | 25A?"
  expect lined_up(["25:a 26:b 26:X 26:b 27:c"]) == "25A 26AA 27A | 26A?"
}

test "a blue screen that a rewind leaves isn't mixed with the one before" {
  expect lined_up(["0:B 1:B 2:a 3:b 0:B 2:a 3:b 0:B 1:B 2:c"]) == "0A 1A 2AA 3AA / 0AA 1A 2A"
}

test "many short rewinds over a restart don't add up to a long play" {
  rewound = "6:e 7:f 0:B ".repeat(25)
  expect lined_up(["0:B 1:B 2:a 0:B 2:b 3:c 4:d 5:g {rewound} 2:h"])
    .starts_with("0A 1A 2A / 0A 2A ")
  expect lined_up(["0:B {"2:a 0:B ".repeat(70)} 1:b 2:c 3:d 0:B 1:B 2:e"]).starts_with("0A 2A")
}

test "a rewind over a restart isn't taken for a skip in a recording that begins alike" {
  expect lined_up(["2:ab 3:cd 0:ef 2:ab 3:cd 0:ef 1:gh 2:ij 3:kl", "0:ef 1:gh"])
    == "2AA 3AA / 0AAB 1AB 2A 3A"
}

test "a still background doesn't hide that a capture has strayed into another recording" {
  expect lined_up(["2:SSab 3:SScd 2:SSwx 3:SSyz 2:SSab"]) == "2AA 3A | 2A? 3A?"
  expect lined_up(["0:SSab 1:SScd 2:SSef 0:SSuv 1:SSwx 2:SSyz", "0:SSab 1:SScd 1:SSwx 2:SSyz"])
    == "0AB 1AB 2A / 0A 1AB 2AB"
}

test "a stall on a lone blue screen isn't matched with another recording's" {
  expect lined_up(["0:-- 1:ab 0:BB 1:cd", "0:BB 0:B- 1:ab 0:-- 1:cd"]) == "0ABB 1AB / 0AB 1AB"
}

test "two lone blue screens aren't matched by the part that each capture lost from one" {
  expect lined_up(["0:BBB 1:abc 0:-BB 1:--- 2:def", "0:-BB 1:abc 0:BBB 1:--- 2:def"])
    == "0AB 1AB / 0AB 1AB 2AB"
}

test "ends that differ are kept apart even if a third capture joins the two" {
  expect lined_up(["2:c 3:d", "0:a 1:b 2:c", "0:a 1:b 2:c 3:x"]) == "0BC 1BC 2ABC 3A | 3C?"

  // The first capture's only match is garbled.
  expect lined_up(["0:xyz 1:dXY", "1:d-- 2:ghi", "0:abc 1:def 2:ghi"]) == "0A 1ABC 2BC | 0C?"
}

test "another capture shows that a gap was a rewind over a restart" {
  expect lined_up(["0:a 1:b 2:c 3:d 0:e 1:f 2:g 3:h", "0:e 2:c 3:d 0:e 1:f 2:g 3:h"])
    == "0A 1A 2AB 3AB / 0ABB 1AB 2AB 3AB"
  expect lined_up(["0:a 1:b 2:c 0:e 1:f 2:g", "0:e 1:f 2:g 0:e 2:c 0:e 1:f 2:g"])
    == "0A 1A 2AB / 0ABBB 1ABB 2ABB"
}

test "a blue screen is no sign of a rewind, even if each part of it shows at just one counter" {
  expect lined_up(["0:--B 1:BB- 2:abc 0:-BB 1:BB- 2:xyz"]) == "0A 1A 2A / 0A 1A 2A"
  expect lined_up(["0:--BB 1:BB-- 2:abcd 0:--BB 1:BB-- 2:wxyz"]) == "0A 1A 2A / 0A 1A 2A"
}

test "a garbled repeat is no restart if another capture plays straight through" {
  expect lined_up(["4:a 5:b 5:X 6:c", "4:a 5:b 6:c"]) == "4AB 5AAB 6AB"
  expect lined_up(["4:a 5:X 5:Y 5:b 6:c", "4:a 5:b 6:c"]) == "4AB 5AAAB 6AB"
}

test "a strip whose ends match two recordings is cut where one of them goes another way" {
  expect lined_up(["0:abc 1:GH- 2:JKL", "0:abc 1:--f", "0:abc 1:def", "2:JKL"])
    == "0ABC 1BC 2AD | 1A?"
}

test "no frames make no reels" { expect line_up(Catalog.new(1)) == [] }

test "the check rejects a frame that's lost, repeated or under another counter" {
  catalog = catalog_of(["0:a", "0:a"])
  (counter, copies, is_right) = each(
    (0, [0, 1][..], true),
    (0, [0][..], false),
    (0, [0, 1, 1][..], false),
    (1, [0, 1][..], false),
  )
  position = Position { run: 1, counter, copies: copies.map(frame => FrameId(frame)) }
  expect uses_each_frame_once(catalog, [
    Reel { positions: [position], standing: Standing { chain: 0 } },
  ]) == is_right
}

test "the check rejects a place that's doubled or out of order" {
  (run, counter, is_right) =
    each((2, 6, true), (3, 0, true), (2, 5, false), (2, 4, false), (1, 6, false))
  first = Position { run: 2, counter: 5, copies: [] }
  expect has_each_place_once([first, Position { run, counter, copies: [] }]) == is_right
}

// Returns the true position of each copy, for each position of each reel.
fn true_positions(catalog: Catalog, truth: [Int]) -> List<List<List<Int>>> {
  line_up(catalog).map(reel => reel.positions.map(at => at.copies.map(frame => truth[frame])))
}

type Fate = kept | skipped | left_flagged | right_flagged | all_flagged
data Scene { restarts: Bool, fates: [Fate; 3] }

test "frames from different places are never matched" (scenes: List<Scene>) {
  var catalog = Catalog.new(2), truth = List<Int>()
  for capture in 0..3 {
    var counter = -1, previous: (Int, Int, [Bool; 2])? = none
    for place, scene in scenes {
      counter = if scene.restarts { 0 } else { counter + 1 }
      fate = scene.fates[capture]

      // A skip that leaves no gap in the counter, among flagged frames, can't be told from no skip
      // by any program. Skips that the blocks give away have tests of their own.
      is_hidden = previous is some((at, seen, _)) and at + 1 < place and seen + 1 == counter

      // The same counter twice, with no good block to compare, is by definition a stall.
      flags = [fate is :left_flagged | :all_flagged, fate is :right_flagged | :all_flagged]
      is_stall = previous is some((_, seen, earlier))
        and seen == counter
        and (earlier[0] or flags[0])
        and (earlier[1] or flags[1])
      if fate == :skipped or is_hidden or is_stall { continue }

      blocks = flags.map(flag => Block {
        mark: if flag { :flagged } else { :good },
        bytes: copy "{place}".bytes,
      })

      catalog.add(capture, place, Frame { counter, date: none, blocks })
      truth.push(place)
      previous = (place, counter, flags)
    }
  }

  for reel in true_positions(catalog, truth) {
    for places in reel { expect places.all(place => place == places[0]) }
  }
}

type Small = Int where 0 <= it <= 5

// These captures go backward, stall, and have the same blocks in many places.
test "any captures at all are lined up without losing a frame" (
  captures: [List<(Small, Small, Small)>; 3],
) {
  var catalog = Catalog.new(2)
  for capture, frames in captures {
    for record, (counter, left, right) in frames {
      blocks = [left, right].map(value => Block {
        mark: if value == 0 { :flagged } else { :good },
        bytes: [u8(value)],
      })

      catalog.add(capture, record, Frame { counter, date: none, blocks })
    }
  }

  used = line_up(catalog).flat_map(reel => reel.positions.flat_map(position => position.copies))
  expect used.sorted() == List.filled_by(catalog.entries.size, frame => FrameId(frame))
}

test "sample captures are lined up exactly as they were made" {
  tape = Tape {
    seed: each(0..12),
    frame_count: 900,
    shape: Shape { block_count: 24, block_size: 4 },
  }

  var catalog = Catalog.new(24), truth = List<Int>()
  for capture in 0..3 {
    tape.each_captured_frame(capture, (place, frame) => {
      catalog.add(capture, place, frame)
      truth.push(place)
    })
  }

  expect true_positions(catalog, truth) == [truth.sorted().group_by(place => place).values()]
}

// Expects one reel, which has each place that was shown once, in order and in its true run.
fn expect_true_tape(captures: [List<Showing>]) {
  (catalog, showings) = drawing.catalog_and_truth(captures)
  truth = showings.map(showing => showing.original)
  found = line_up(catalog)
    .map(reel => reel.positions.map(at => (at.run, at.copies.map(frame => truth[frame].place))))
  in_order = truth.sorted_by(original => original.place)
  by_place = in_order.chunks_by(original => original.place)
  true_reel =
    by_place.map(originals => (originals[0].run, originals.map(original => original.place)))
  if found != [true_reel] { Console.print(drawing.describe(captures)) }
  expect found == [true_reel]
}

// No two showings of a place with these mostly differ.
type SlightDamage = Damage where slight_damages.has(it)

const slight_damages: List<Damage> = [
  :clean,
  :left_flagged,
  :right_flagged,
  :all_flagged,
  :one_wrong,
]

// The frame at `place`, counted round the tape, is shown once for each damage.
data Stall { place: u8, first: SlightDamage, repeats: List<SlightDamage> }
type StallingDecks = List<List<Stall>> where 1 <= it.size <= 3

test "wherever decks stall, the tape comes out as it is" (tape: DrawnTape, decks: StallingDecks) {
  originals = tape.originals()
  expect_true_tape(decks.map(stalls => {
    originals.flat_map(original => {
      own = stalls.filter(stall => Int(stall.place) % originals.size == original.place)
      var damages = own.flat_map(stall => [stall.first] + stall.repeats)

      // Each recording ends with a frame that the captures can be lined up by.
      is_needed = originals.get(original.place + 1)?.run != original.run
      if damages.is_empty() or is_needed { damages.insert(damages.size / 2, :clean) }
      damages.map(damage => Showing { original, damage })
    })
  }))
}

test "a long stall is lined up as a short one is" (
  tape: DrawnTape,
  place: u8,
  damages: [SlightDamage; 3],
) {
  originals = tape.originals()
  whole = drawing.shown_clean(originals)
  at = Int(place) % originals.size

  // Its only clean showing comes late.
  stall = List.filled_by(80, repeat => {
    Showing {
      original: originals[at],
      damage: if repeat == 60 { :clean } else { damages[repeat % 3] },
    }
  })

  expect_true_tape([whole[..at] + stall + whole[at + 1..], whole])
}

test "a restart at the end of a long stall is still a restart" {
  (first, second) = ("0:ab 0:a- ".repeat(20), "0:xy 0:-y ".repeat(20))
  expect lined_up([first + second]) == "0{"A".repeat(40)} / 0{"A".repeat(40)}"
}

// On first reaching `place`, the deck goes back, perhaps over a restart, and plays on from there.
data Rewind { place: u8, distance: Distance }
data RewindingDeck { start: u8, rewinds: List<Rewind>, damages: [MildDamage; 3] }
type Distance = Int where 1 <= it <= 8
type RewindingDecks = List<RewindingDeck> where 1 <= it.size <= 3

// These leave something to compare between any two showings.
type MildDamage = Damage where it is :clean | :left_flagged | :one_wrong

fn RewindingDeck.played(self, originals: [Original], start: Size) -> List<Original> {
  var played = List<Original>()
  for at in start..originals.size {
    played.push(originals[at])
    for rewind in @rewinds.filter(rewind => Int(rewind.place) % originals.size == at) {
      from = max(at - rewind.distance, 0)
      if not @is_ambiguous(originals, start, from, at) { played.extend(originals[from..=at]) }
    }
  }

  played
}

// Whether going back from `at` to `from` could pass for playing on.
fn RewindingDeck.is_ambiguous(
  self,
  originals: [Original],
  start: Size,
  from: Size,
  at: Size,
) -> Bool {
  // The counter doesn't show it, or rises by no more than it does at a gap on the way back.
  step = originals[from].counter - originals[at].counter
  lost = originals[at].place - originals[from].place - (at - from)
  if 0 <= step <= 1 + lost { return true }

  // It leaves or lands on a blue screen, with no picture to say which one.
  if originals[start..=at].all(original => original.is_blue) or is_only_blue(originals[from..=at]) {
    return true
  }

  // It goes back to what the capture hasn't shown, and only a lone blue screen leads on from there.
  if from < start and any place in from..at { is_only_blue(originals[place..=at]) } { return true }

  // It goes over a restart to what the capture hasn't shown, at a counter that another recording
  // reaches too. That looks like a skip in one of two recordings that begin alike.
  landing = originals[from]
  step > 1
    and from < start
    and originals.any(
      original => original.run != landing.run
        and landing.counter <= original.counter < drawing.late_start
    )
}

// Whether there's no picture before the first gap.
fn is_only_blue(originals: [Original]) -> Bool {
  blue = originals.find_where(original => not original.is_blue) else return true
  originals[blue].place != originals[0].place + blue
}

test "wherever decks are rewound, the tape comes out as it is" (
  tape: DrawnTape,
  lost: [u8; 2],
  decks: RewindingDecks,
) {
  // No capture has these frames. They're inside a recording, so they leave a gap in the counter.
  all = tape.originals()
  originals = all.filter(original => {
    is_inside = [-1, 1].all(side => all.get(original.place + side)?.run == original.run)
    not (is_inside and lost.any(place => Int(place) % all.size == original.place))
  })

  // The first deck plays the whole tape, and the others may start late.
  expect_true_tape(List.filled_by(decks.size, index => {
    deck = decks[index]
    played = deck.played(originals, if index == 0 { 0 } else { Int(deck.start) % originals.size })
    List.filled_by(played.size, at => {
      damage: Damage = if played[at].is_blue { :clean } else { deck.damages[at % 3] }
      Showing { original: played[at], damage }
    })
  }))
}

// Expects that the chosen frames at each position are all from one place.
fn expect_unmixed(captures: [List<Showing>], is_chosen: [Bool]) {
  (catalog, truth) = drawing.catalog_and_truth(captures)
  for reel in line_up(catalog) {
    for position in reel.positions {
      places = position.copies.filter(id => is_chosen[id]).map(id => truth[id].original.place)
      if places.min() != places.max() { Console.print(drawing.describe(captures)) }
      expect places.min() == places.max()
    }
  }
}

// The cases that matter are rare, so each of a test's seeds gives many draws.
const draws_per_seed = 100

test "whatever decks do, the pictures of two places are never mixed" (seed: Int) {
  var rng = random.new(seed)
  for _ in 0..draws_per_seed {
    tape = drawing.draw_tape(edit rng, most_pictures: 6)
    captures = List.filled_by(rng.between(1, 3), _ => {
      played = drawing.draw_wandering(edit rng, tape, may_hide_jumps: true)
      drawing.draw_damage(edit rng, played, Damage.all)
    })

    showings = captures.flat_map(capture => capture)
    if drawing.hides_a_backdrop(showings) or drawing.is_misleading(captures) { continue }
    expect_unmixed(captures, showings.map(showing => showing.has_picture()))
  }
}

// A point for each block that a capture has unflagged in any of the frames.
fn true_points(frames: [FrameId], catalog: Catalog, truth: [Showing]) -> Int {
  var seen = Set<(Int, Int)>()
  for frame in frames {
    for index, fault in truth[frame].damage.blocks.bytes {
      if fault != '-' { seen.add((catalog.entries[frame].capture, index)) }
    }
  }

  seen.size
}

test "whatever decks do, the sessions get the best version of each frame, and no other" (
  seed: Int,
) {
  var rng = random.new(seed)
  for _ in 0..draws_per_seed {
    tape = drawing.draw_tape(edit rng, most_pictures: 6)
    captures = List.filled_by(rng.between(1, 3), _ => {
      played = drawing.draw_wandering(edit rng, tape, may_hide_jumps: true)
      drawing.draw_damage(edit rng, played, Damage.all)
    })

    (catalog, truth) = drawing.catalog_and_truth(captures)
    var by_place = Map<(Int, Int, Int), List<(List<FrameId>, Bool)>>()
    for reel in line_up(catalog) {
      for at in reel.positions {
        place = (reel.standing.chain, at.run, at.counter)
        by_place.get_or_insert(place, []).push((at.copies.sorted(), reel.standing.is_set_aside))
      }
    }

    for _, rivals in by_place {
      are_set_aside = rivals
        .sorted_by(((copies, _)) => (-true_points(copies, catalog, truth), copies[0]))
        .map(((_, is_set_aside)) => is_set_aside)
      expected = List.filled_by(rivals.size, rank => rank > 0)
      if are_set_aside != expected { Console.print(drawing.describe(captures)) }
      expect are_set_aside == expected
    }
  }
}

test "given a clean capture, a damaged frame that leads to a picture is never mixed" (seed: Int) {
  var rng = random.new(seed)
  for _ in 0..draws_per_seed {
    tape = drawing.draw_tape(edit rng, most_pictures: 6)
    var captures = List.filled_by(rng.between(1, 2), _ => {
      played = drawing.draw_wandering(edit rng, tape, may_hide_jumps: false)
      drawing.draw_damage(edit rng, played, slight_damages)
    })

    captures.insert(rng.between(0, captures.size), drawing.shown_clean(tape))
    parts = captures.flat_map(capture => drawing.unbroken_parts(capture))
    expect_unmixed(captures, parts.flat_map(part => {
      has_picture = part.any(showing => showing.has_picture() and showing.damage == :clean)
      part.map(showing => has_picture and not showing.original.is_blue)
    }))
  }
}

// The first deck plays the whole tape, and the others may start late. Frames with nothing to
// compare are rightly left unmatched at the edge of an overlap, so each visit to a seam has a clean
// one.
fn draw_captures(edit rng: Rng, tape: [Original]) -> List<List<Showing>> {
  // With either list, no two showings of a place mostly differ.
  damages: List<Damage> = if rng.chance(0.5) {
    slight_damages
  } else {
    [:left_flagged, :all_flagged, :one_wrong, :flagged_and_wrong]
  }

  loop {
    var captures = List.filled_by(rng.between(1, 3), index => {
      start = if index == 0 or rng.chance(0.5) { 0 } else { rng.below(tape.size) }
      drawing.draw_damage(edit rng, drawing.draw_playing(edit rng, tape, start), damages)
    })

    drawing.clean_once(edit rng, edit captures, drawing.seams(captures))
    if drawing.gives_rewinds_away(captures[0], other: [])
        and captures[1..].all(capture => drawing.gives_rewinds_away(capture, other: captures[0])) {
      return captures
    }
  }
}

test "when each deck stalls, skips and is rewound, the tape comes out as it is" (seed: Int) {
  var rng = random.new(seed)
  for _ in 0..draws_per_seed {
    expect_true_tape(draw_captures(edit rng, drawing.draw_tape(edit rng, most_pictures: 16)))
  }
}

test "where the first deck plays through, the others' frames may be mostly wrong" (seed: Int) {
  var rng = random.new(seed)
  for _ in 0..draws_per_seed {
    tape = drawing.draw_tape(edit rng, most_pictures: 16)
    var captures = draw_captures(edit rng, tape), matched = drawing.seams(captures)

    // They're only copies between two matched frames.
    for place in 1..tape.size - 1 {
      is_played = captures[0].any(showing => showing.original.place == place)
      if not is_played or matched.has(place) or tape[place - 1].is_blue or rng.chance(0.7) {
        continue
      }

      matched.extend([place - 1, place + 1])
      for edit capture in captures[1..] {
        for edit showing in capture {
          if showing.original.place == place {
            showing.damage = Damage.all[rng.below(Damage.all.size)]
          }
        }
      }
    }

    drawing.clean_once(edit rng, edit captures, matched)
    rng.shuffle(edit captures)
    expect_true_tape(captures)
  }
}

// Expects each frame in its true run, whether it's kept or set aside.
fn expect_true_runs(captures: [List<Showing>]) {
  (catalog, truth) = drawing.catalog_and_truth(captures)
  is_right = line_up(catalog).all(reel => {
    reel.standing.chain == 0
      and reel.positions.all(at => at.copies.all(id => truth[id].original.run == at.run))
  })

  if not is_right { Console.print(drawing.describe(captures)) }
  expect is_right
}

// Picks a frame, and if it's allowed, adds a repeat that mostly differs, before or after it.
fn add_garbled_repeat(
  edit rng: Rng,
  edit captures: List<List<Showing>>,
  allows: fn(Original) -> Bool,
) {
  edit capture = captures[rng.below(captures.size)]
  at = rng.below(capture.size)
  original = capture[at].original
  if original.counter > 0 and capture[at].damage == :clean and allows(original) {
    damage: Damage = if rng.chance(0.5) { :mostly_wrong } else { :all_wrong }
    capture.insert(at + rng.below(2), Showing { original, damage })
  }
}

test "however many repeats are garbled, each frame is in its true run" (seed: Int) {
  var rng = random.new(seed)
  for _ in 0..draws_per_seed {
    tape = drawing.draw_tape(edit rng, most_pictures: 6)
    var captures = List.filled(rng.between(1, 3), drawing.shown_clean(tape))
    for _ in 0..rng.between(1, 8) { add_garbled_repeat(edit rng, edit captures, _ => true) }
    expect_true_runs(captures)
  }
}

test "a garbled repeat adds no run, though decks also stall, skip and are rewound" (seed: Int) {
  var rng = random.new(seed)
  for _ in 0..draws_per_seed {
    var captures = draw_captures(edit rng, drawing.draw_tape(edit rng, most_pictures: 16))

    // These tapes are so short that one or two frames at a seam may be all that places a part.
    seams = drawing.seams(captures)
    add_garbled_repeat(edit rng, edit captures, original => {
      not [-1, 0, 1].any(side => seams.has(original.place + side))
    })

    expect_true_runs(captures)
  }
}

test "a skip to the same counter of the next run is a restart, if others show it" (seed: Int) {
  var rng = random.new(seed)
  for _ in 0..draws_per_seed {
    tape = drawing.long_tape([20, 20])
    counter = rng.between(5, 14)
    skipping = tape[..=counter] + tape[20 + counter..]

    // The other capture has either run or both, and may drop a frame just beside the repeat.
    (start, end) = [(0, 20), (20, 40), (0, 40)][rng.below(3)]
    var captures = [skipping, copy tape[start..end]].map(originals => {
      lost = counter + [-2, -1, 1, 2, 20][rng.below(5)]
      drawing.shown_clean(originals.filter(original => original.counter != lost))
    })

    // Any nearer, and either repeat could be the restart.
    add_garbled_repeat(edit rng, edit captures, original => (original.counter - counter).abs() > 4)
    rng.shuffle(edit captures)
    expect_true_runs(captures)
  }
}

// Each capture is written as `notations.places_of` reads it. The tape's runs have these lengths.
fn expect_true_stretches(lengths: [Int], captures: [Str]) {
  runs = drawing.long_tape(lengths).group_by(original => original.run)
  expect_true_tape(drawing.undamaged(captures.map(capture => {
    notations.places_of(capture).map(((run, counter)) => runs[run][counter])
  })))
}

test "recaptures that go back twice over a gap don't turn the tape round" {
  whole = each("1:0-299 1:310-599 1:610-999", "1:0-249 1:350-599 1:700-999")
  expect_true_stretches([1000], [whole, "1:400-500 1:100-200 1:800-900 1:400-500 1:100-200"])
}

test "a recapture of the tape's start, after one of its end, is no restart" {
  (whole, recaptures) =
    each(("1:0-499 1:510-999", "1:900-999 1:0-100"), ("1:50-999", "1:900-999 1:0-20 1:25-150"))
  expect_true_stretches([1000], [whole, recaptures])
}

test "a recapture that skips ahead isn't taken for a rewind because others go back" {
  expect_true_stretches(
    [300, 700],
    ["1:0-299 2:0-399 2:402-699", "2:500-600 1:100-200 2:500-600 1:100-200 2:100-200"],
  )
}

test "a recapture that begins in a gap goes with the frames just after it" {
  expect_true_stretches([400, 600], ["1:0-399 2:0-299 2:320-599", "1:50-150 2:305-308 2:325-400"])
}

test "a recapture that ends in a gap goes with the frames just before it" {
  expect_true_stretches(
    [200, 400],
    ["1:0-99 1:120-199 2:0-399", "2:100-200 1:0-95 1:105-108 2:200-390 2:100-390"],
  )
}

test "whatever order a file has its recaptures in, the tape comes out as it is" (seed: Int) {
  var rng = random.new(seed)
  for _ in 0..5 {
    tape = drawing.long_tape(List.filled_by(rng.between(2, 3), _ => rng.between(600, 900)))

    // Someone pressed the buttons by hand.
    var captures = List.filled_by(rng.between(1, 2), _ => {
      drawing.draw_dropouts(edit rng, tape[rng.below(60)..tape.size - rng.below(60)])
    })

    captures.push(drawing.draw_recaptures(edit rng, tape))
    expect_true_tape(drawing.undamaged(captures))
  }
}

test "garbled repeats add no run to a file of recaptures, even at their ends" (seed: Int) {
  var rng = random.new(seed)
  tape = drawing.long_tape(List.filled_by(rng.between(2, 3), _ => rng.between(600, 900)))
  played = [drawing.draw_dropouts(edit rng, tape), drawing.draw_recaptures(edit rng, tape)]
  var captures = drawing.undamaged(played.filter(originals => not originals.is_empty()))
  seams = drawing.seams(captures)
  for attempt in 0..500 {
    add_garbled_repeat(
      edit rng,
      edit captures,
      original => attempt < 20 or seams.has(original.place),
    )
  }

  expect_true_runs(captures)
}

test "a frame between two matches goes to the vote, whatever stretches others have" (seed: Int) {
  var rng = random.new(seed)
  for _ in 0..draws_per_seed {
    still_blocks = 2 * rng.below(2)
    tape = drawing.long_tape([12]).map(original => Original { ..original, still_blocks })
    whole = drawing.shown_clean(tape)
    var captures: List<List<Showing>> = [whole, whole]
    for _ in 0..rng.between(1, 3) {
      captures[0][rng.between(1, 10)].damage = Damage.all[rng.below(Damage.all.size)]
    }

    for _ in 0..rng.between(1, 3) {
      start = rng.below(tape.size)
      captures.push(copy whole[start..rng.between(start + 1, tape.size)])
    }

    rng.shuffle(edit captures)
    expect_true_tape(captures)
  }
}

// These tapes have hundreds of frames.
const long_draws_per_seed = 5

test "wherever a replay has a dropout, the tape's opening stays with its run" (seed: Int) {
  var rng = random.new(seed)
  for _ in 0..long_draws_per_seed {
    tape = drawing.draw_recordings(edit rng)
    start = rng.between(1, 60)
    (gap, length) = (rng.between(1, 55), rng.between(1, 30))
    var captures: List<List<Original>> = [tape[start..] + tape[..gap] + tape[gap + length..]]
    for _ in 0..rng.below(3) {
      captures.push(copy tape[rng.between(start, tape.size - 30)..])
    }

    rng.shuffle(edit captures)
    expect_true_tape(drawing.undamaged(captures))
  }
}

test "beside whole captures, no files of recaptures change the tape" (seed: Int) {
  var rng = random.new(seed)
  for _ in 0..long_draws_per_seed {
    tape = drawing.draw_recordings(edit rng)
    var captures: List<List<Original>> = [tape, drawing.draw_passes(edit rng, tape)]

    // Recaptures may happen to look whole, so there are no more such files than whole captures.
    for _ in 0..rng.below(3) {
      captures.push(drawing.draw_dropouts(edit rng, tape))
      if rng.chance(0.5) { captures.push(drawing.draw_passes(edit rng, tape)) }
    }

    rng.shuffle(edit captures)
    expect_true_tape(drawing.undamaged(captures))
  }
}

test "a lone blue screen is no sign of a crossing" {
  ending = "5:ef 0:gh 5:ef 0:gh 1:ij 0:BB 1:kl 2:mn"
  expect lined_up(["0:BB 1:ab 0:BB 1:ab 4:cd {ending}", ending])
    == "0AA 1AA 4A 5AABB / 0AABB 1AB / 0AB 1AB 2AB"
}

test "recordings that only open alike never share or swap frames" (seed: Int) {
  var rng = random.new(seed)
  for _ in 0..long_draws_per_seed {
    tape = drawing.draw_titled(edit rng, longest_title: 60)
    expect_true_tape(List.filled_by(rng.between(1, 3), _ => {
      start = if rng.chance(0.5) { 0 } else { rng.below(40) }
      played = drawing.draw_worn_openings(edit rng, tape[start..])
      drawing.draw_damage(edit rng, played, [:left_flagged])
    }))
  }
}

test "recaptures and replays don't mix up recordings that open alike" (seed: Int) {
  var rng = random.new(seed)
  for _ in 0..long_draws_per_seed {
    // A pass that ended in a longer title wouldn't say which one it was.
    tape = drawing.draw_titled(edit rng, longest_title: 25)
    var captures: List<List<Original>> = [tape, drawing.draw_passes(edit rng, tape)]
    rng.shuffle(edit captures)
    expect_true_tape(drawing.undamaged(captures))

    replayed = tape[rng.between(1, 60)..] + drawing.draw_worn_openings(edit rng, tape)
    expect_true_tape(drawing.undamaged([replayed]))
  }
}

test "recordings that open alike stay apart, though no capture has both" (seed: Int) {
  var rng = random.new(seed)
  tape = drawing.draw_titled(edit rng, longest_title: 10)
  runs = tape.chunks_by(original => original.run)
  captures = drawing.undamaged(runs.map(run => drawing.draw_worn_openings(edit rng, run)))
  (catalog, truth) = drawing.catalog_and_truth(captures)
  for reel in line_up(catalog) {
    shown = reel.positions.flat_map(at => at.copies.map(frame => truth[frame].original.run))
    expect shown.min() == shown.max() and not reel.standing.is_set_aside
  }
}
