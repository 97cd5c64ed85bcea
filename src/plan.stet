// Plans the time at the deck, from the stretches that combining would list.
import ./choice
import ./combine { Survey }
import ./format { Dimension }
import ./passes { Cue, Need }
import ./recapture { Stretch }
import ./runs { Reading, Runs }

pub data Settings {
  minutes: Minutes,    // the time that you have at the deck
  margin: Margin = 3,  // the seconds to capture on each side of a stretch
  cue: Cue = 20,       // the seconds that it takes to find a spot
}

pub type Minutes = Int where 1 <= it <= 600
pub type Margin = Int where 1 <= it <= 60

// A pass, as it's found on the deck.
pub data Row { session: Text, from: Reading, to: Reading, damage: Int }

// The times are in seconds.
pub data Plan {
  rows: List<Row>,
  total_damage: Int,
  time: Int,
  time_for_all: Int,
  given_up: Int = 0,
  not_lined_up: Int,
}

pub fn make(survey: Survey, settings: Settings) -> Plan {
  // The other reels are in `unmatched`, or have no known runs.
  lined_up = survey.summary.reels[0]
  runs = Runs.of(survey.reels[0].positions)
  stretches = lined_up.stretches
  needs =
    stretches.map(stretch => need_of(stretch, runs, settings.margin, survey.catalog.block_count))
  chosen = choice.best(needs, settings.cue, settings.minutes * 60)
  planned = passes.group(needs, chosen, settings.cue)
  Plan {
    rows: planned.map(pass => Row {
      session: lined_up.session_of(stretches[pass.opener]),
      from: runs.reading_at(pass.first),
      to: runs.reading_at(pass.last),
      damage: pass.damage,
    }),
    total_damage: needs.sum(need => need.damage),
    time: passes.time(planned, settings.cue),
    time_for_all: passes.time_for_all(needs, settings.cue),
    not_lined_up: survey.summary.reels[1..].sum(reel => reel.stretches.size),
  }
}

fn need_of(stretch: Stretch, runs: Runs, margin: Margin, block_count: Dimension) -> Need {
  faults = stretch.faults
  Need {
    first: max(runs.second_of(stretch.run, stretch.first) - margin, 0),
    last: min(runs.second_of(stretch.run, stretch.last) + margin, runs.last_second()),
    damage: faults.flagged_blocks + faults.doubtful_blocks + faults.missing_frames * block_count,
  }
}
