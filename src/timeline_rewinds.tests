// Tests telling a rewind from a restart or a skip.
import random
import ./drawing { Damage, DrawnTape, Original, Showing }
import ./timeline_helpers {
  draw_captures, draws_per_seed, expect_true_tape, lined_up, long_draws_per_seed,
}

// On first reaching `place`, the deck goes back, perhaps over a restart, and plays on from there.
data Rewind { place: u8, distance: Distance }
data RewindingDeck { start: u8, rewinds: List<Rewind>, damages: [MildDamage; 3] }
type Distance = Int where 1 <= it <= 8
type RewindingDecks = List<RewindingDeck> where 1 <= it.size <= 3

// These leave something to compare between any two showings.
type MildDamage = Damage where it is :clean | :left_flagged | :one_wrong

fn RewindingDeck.played(self, originals: [Original], start: Size) -> List<Original> {
  var played = List<Original>()
  for at in start..originals.size {
    played.push(originals[at])
    for rewind in @rewinds.filter(rewind => Int(rewind.place) % originals.size == at) {
      from = max(at - rewind.distance, 0)
      if not @is_ambiguous(originals, start, from, at) { played.extend(originals[from..=at]) }
    }
  }

  played
}

// Whether going back from `at` to `from` could pass for playing on.
fn RewindingDeck.is_ambiguous(
  self,
  originals: [Original],
  start: Size,
  from: Size,
  at: Size,
) -> Bool {
  // The counter doesn't show it, or rises by no more than it does at a gap on the way back.
  step = originals[from].counter - originals[at].counter
  lost = originals[at].place - originals[from].place - (at - from)
  if 0 <= step <= 1 + lost { return true }

  // It leaves or lands on a blue screen, with no picture to say which one.
  if originals[start..=at].all(original => original.is_blue) or is_only_blue(originals[from..=at]) {
    return true
  }

  // It goes back to what the capture hasn't shown, and only a lone blue screen leads on from there.
  if from < start and any place in from..at { is_only_blue(originals[place..=at]) } { return true }

  // It goes over a restart to what the capture hasn't shown, at a counter that another recording
  // reaches too. That looks like a skip in one of two recordings that begin alike.
  landing = originals[from]
  step > 1
    and from < start
    and originals.any(
      original => original.run != landing.run
        and landing.counter <= original.counter < drawing.late_start
    )
}

// Whether there's no picture before the first gap.
fn is_only_blue(originals: [Original]) -> Bool {
  blue = originals.find_where(original => not original.is_blue) else return true
  originals[blue].place != originals[0].place + blue
}

test "a rewind may land on or leave from a frame that has nothing to compare" {
  expect lined_up(["25:a 26:b 27:c 25:- 27:c 0:d"]) == "25AA 26A 27AA / 0A"
  expect lined_up(["25:a 27:- 25:a 26:b 27:c 0:d"]) == "25AA 26A 27AA / 0A"
}

test "a blue screen that a rewind leaves isn't mixed with the one before" {
  expect lined_up(["0:B 1:B 2:a 3:b 0:B 2:a 3:b 0:B 1:B 2:c"]) == "0A 1A 2AA 3AA / 0AA 1A 2A"
}

test "many short rewinds over a restart don't add up to a long play" {
  rewound = "6:e 7:f 0:B ".repeat(25)
  expect lined_up(["0:B 1:B 2:a 0:B 2:b 3:c 4:d 5:g {rewound} 2:h"])
    .starts_with("0A 1A 2A / 0A 2A ")
  expect lined_up(["0:B {"2:a 0:B ".repeat(70)} 1:b 2:c 3:d 0:B 1:B 2:e"]).starts_with("0A 2A")
}

test "a rewind over a restart isn't taken for a skip in a recording that begins alike" {
  expect lined_up(["2:ab 3:cd 0:ef 2:ab 3:cd 0:ef 1:gh 2:ij 3:kl", "0:ef 1:gh"])
    == "2AA 3AA / 0AAB 1AB 2A 3A"
}

test "another capture shows that a gap was a rewind over a restart" {
  expect lined_up(["0:a 1:b 2:c 3:d 0:e 1:f 2:g 3:h", "0:e 2:c 3:d 0:e 1:f 2:g 3:h"])
    == "0A 1A 2AB 3AB / 0ABB 1AB 2AB 3AB"
  expect lined_up(["0:a 1:b 2:c 0:e 1:f 2:g", "0:e 1:f 2:g 0:e 2:c 0:e 1:f 2:g"])
    == "0A 1A 2AB / 0ABBB 1ABB 2ABB"
}

test "a blue screen is no sign of a rewind, even if each part of it shows at just one counter" {
  expect lined_up(["0:--B 1:BB- 2:abc 0:-BB 1:BB- 2:xyz"]) == "0A 1A 2A / 0A 1A 2A"
  expect lined_up(["0:--BB 1:BB-- 2:abcd 0:--BB 1:BB-- 2:wxyz"]) == "0A 1A 2A / 0A 1A 2A"
}

test "wherever decks are rewound, the tape comes out as it is" (
  tape: DrawnTape,
  lost: [u8; 2],
  decks: RewindingDecks,
) {
  // No capture has these frames. They're inside a recording, so they leave a gap in the counter.
  all = tape.originals()
  originals = all.filter(original => {
    is_inside = [-1, 1].all(side => all.get(original.place + side)?.run == original.run)
    not (is_inside and lost.any(place => Int(place) % all.size == original.place))
  })

  // The first deck plays the whole tape, and the others may start late.
  expect_true_tape(List.filled_by(decks.size, index => {
    deck = decks[index]
    played = deck.played(originals, if index == 0 { 0 } else { Int(deck.start) % originals.size })
    List.filled_by(played.size, at => {
      damage: Damage = if played[at].is_blue { :clean } else { deck.damages[at % 3] }
      Showing { original: played[at], damage }
    })
  }))
}

// In these draws the blocks give each rewind away, each skip and rewind has frames to compare at
// its ends, and no frame is mostly wrong. NOTES.md and README.md's limits say what happens
// otherwise.
test "when each deck stalls, skips and is rewound, the tape comes out as it is" (seed: Int) {
  var rng = random.new(seed)
  for _ in 0..draws_per_seed {
    expect_true_tape(draw_captures(edit rng, drawing.draw_tape(edit rng, most_pictures: 16)))
  }
}

test "wherever a replay has a dropout, the tape's opening stays with its run" (seed: Int) {
  var rng = random.new(seed)
  for _ in 0..long_draws_per_seed {
    tape = drawing.draw_recordings(edit rng)
    start = rng.between(1, 60)
    (gap, length) = (rng.between(1, 55), rng.between(1, 30))
    var captures: List<List<Original>> = [tape[start..] + tape[..gap] + tape[gap + length..]]
    for _ in 0..rng.below(3) {
      captures.push(copy tape[rng.between(start, tape.size - 30)..])
    }

    rng.shuffle(edit captures)
    expect_true_tape(drawing.undamaged(captures))
  }
}
