// Tests lining up captures whose deck stalled.
import ./drawing { Damage, DrawnTape, Showing }
import ./timeline_helpers { expect_true_tape, lined_up, slight_damages }

type SlightDamage = Damage where slight_damages.has(it)

// The frame at `place`, counted round the tape, is shown once for each damage.
data Stall { place: u8, first: SlightDamage, repeats: List<SlightDamage> }
type StallingDecks = List<List<Stall>> where 1 <= it.size <= 3

test "a deck that stalls on a frame hasn't restarted its counter" {
  expect lined_up(["0:a 1:b 1:b 1:b 2:c"]) == "0A 1AAA 2A"
  expect lined_up(["0:a 1:b 1:- 1:b 2:c", "0:a 1:b 2:c"]) == "0AB 1AAAB 2AB"
  expect lined_up(["0:a 1:b 0:- 0:c 1:d"]) == "0A 1A / 0AA 1A"
}

test "captures line up at a frame that one of them stalled on" {
  expect lined_up(["5:ab 5:a-", "5:ab"]) == "5AAB"
}

test "a stall beside a garbled frame changes nothing" {
  expect lined_up(["0:a 1:b 1:b 2:c", "0:a 1:X 2:c"]) == "0AB 1AAB 2AB"
  expect lined_up(["0:a 1:X 1:- 2:c", "0:a 1:b 2:c"]) == "0AB 1AAB 2AB"
  expect lined_up(["0:a 1:b 2:- 2:X 3:d", "0:a 1:b 2:c 3:d"]) == "0AB 1AB 2AAB 3AB"
  expect lined_up(["0:a 1:b 1:- 2:c 3:d", "0:a 1:b 2:X"]) == "0AB 1AAB 2A 3A | 2B?"
}

test "the same counter twice is a restart if the blocks say so" {
  expect lined_up(["0:a 0:b 0:-"]) == "0A / 0AA"
  expect lined_up(["0:a 0:- 0:b"]) == "0AA / 0A"

  // The second capture skips a restart. Its flagged frame is given away by the next one.
  expect lined_up(["0:a 1:b 2:c 0:x 1:y 2:z", "0:a 1:b 1:- 2:z"]) == "0AB 1AB 2A / 0A 1AB 2AB"
}

test "wherever decks stall, the tape comes out as it is" (tape: DrawnTape, decks: StallingDecks) {
  originals = tape.originals()
  expect_true_tape(decks.map(stalls => {
    originals.flat_map(original => {
      own = stalls.filter(stall => Int(stall.place) % originals.size == original.place)
      var damages = own.flat_map(stall => [stall.first] + stall.repeats)

      // Each recording ends with a frame that the captures can be lined up by.
      is_needed = originals.get(original.place + 1)?.run != original.run
      if damages.is_empty() or is_needed { damages.insert(damages.size / 2, :clean) }
      damages.map(damage => Showing { original, damage })
    })
  }))
}

test "a long stall is lined up as a short one is" (
  tape: DrawnTape,
  place: u8,
  damages: [SlightDamage; 3],
) {
  originals = tape.originals()
  whole = drawing.shown_clean(originals)
  at = Int(place) % originals.size

  // Its only clean showing comes late.
  stall = List.filled_by(80, repeat => {
    Showing {
      original: originals[at],
      damage: if repeat == 60 { :clean } else { damages[repeat % 3] },
    }
  })

  expect_true_tape([whole[..at] + stall + whole[at + 1..], whole])
}

test "a restart at the end of a long stall is still a restart" {
  (first, second) = ("0:ab 0:a- ".repeat(20), "0:xy 0:-y ".repeat(20))
  expect lined_up([first + second]) == "0{"A".repeat(40)} / 0{"A".repeat(40)}"
}
