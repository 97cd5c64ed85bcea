// Plans the time at the deck, from the stretches that combining would list.
import cli
import ./choice
import ./combine { Survey }
import ./format { Dimension }
import ./passes { Cue, Need, Pass }
import ./recapture { Stretch }
import ./runs { Extent, Reading, Runs }
import ./spots { Spot }

pub data Settings {
  minutes: Minutes,    // the time that you have at the deck
  margin: Margin = 3,  // the seconds to capture on each side of a stretch
  cue: Cue = 20,       // the seconds that it takes to find a pass's start
  tries: Tries?,       // give up on a stretch that N or more captures have tried
  avoid: List<Spot>,   // never play these seconds of a run, as in 3,0:00:08,0:00:09
}

pub Settings is cli.Cli {
  minutes as "--minutes M", margin as "--margin S", cue as "--cue S", avoid as "--avoid RUN,FROM,TO"
}

pub type Minutes = Int where 1 <= it <= 600
pub type Margin = Int where 1 <= it <= 60
pub type Tries = Int where it >= 1

// A pass, as it's found on the deck.
pub data Row { session: Text, from: Reading, to: Reading, damage: Int }

// The times are in seconds. `avoided` is none if no spot was named.
pub data Plan {
  rows: List<Row>,
  total_damage: Int,
  time: Int,
  time_for_all: Int,
  given_up: Int,
  not_lined_up: Int,
  avoided: Int?,
}

spec fn is_before(a: Reading, b: Reading) -> Bool { (a.run, a.second) < (b.run, b.second) }

spec fn keeps_off(row: Row, spot: Spot) -> Bool {
  is_before(row.to, spot.start()) or is_before(Reading { run: spot.run, second: spot.to }, row.from)
}

pub fn make(survey: Survey, settings: Settings) -> Plan {
  claim if succeeds { result.time <= settings.minutes * 60 }

  // No reading of the deck is in two passes.
  claim if succeeds {
    every later, row in result.rows {
      not is_before(row.to, row.from)
        and every at in 0..later { is_before(result.rows[at].to, row.from) }
    }
  }

  // No pass has a reading that's in a spot.
  claim if succeeds {
    every row in result.rows {
      every spot in settings.avoid { keeps_off(row, spot) }
    }
  }

  // The rows are the best passes for all of the minutes.
  claim if succeeds {
    any best_passes(_, cue, seconds) returned best {
      cue == settings.cue
        and seconds == settings.minutes * 60
        and result.rows.map(row => row.damage) == best.map(pass => pass.damage)
    }
  }

  // The other reels are in `unmatched`, or have no known runs.
  lined_up = survey.main_summary()
  runs = Runs.of(survey.main_reel().positions)
  avoided = settings.avoid.map(spot => spot.locate(runs))
  wanted = worth_trying(survey, settings.tries)
  var stretches = List<Stretch>(), needs = List<Need>()
  for stretch in wanted {
    need = need_of(stretch, runs, settings.margin, survey.catalog.block_count)
    needs.push(spots.within_reach(need, avoided) else continue)
    stretches.push(stretch)
  }

  planned = best_passes(needs, settings.cue, settings.minutes * 60)
  proof clear_passes_miss_spots(planned, needs, avoided)
  Plan {
    rows: planned.map(pass => Row {
      session: lined_up.session_of(stretches[pass.opener]),
      from: runs.reading_at(pass.first),
      to: runs.reading_at(pass.last),
      damage: pass.damage,
    }),
    total_damage: needs.sum(need => need.damage),
    time: passes.time(planned, settings.cue),
    time_for_all: passes.time_for_all(needs, settings.cue),
    given_up: lined_up.stretches.size - wanted.size,
    not_lined_up: survey.summary.reels.sum(reel => reel.stretches.size) - lined_up.stretches.size,
    avoided: if avoided.is_empty() { none } else { wanted.size - stretches.size },
  }
}

fn best_passes(needs: [Need], cue: Cue, seconds: Size) -> List<Pass> {
  claim passes.total_time(result, cue) <= seconds and passes.are_apart(result, needs, cue)
  claim passes.are_clear(result, needs)

  // The damage that's counted is that of needs which the passes hold, and no choice has more.
  claim any chosen: List<Bool> {
    passes.hold_chosen(result, needs, chosen)
      and passes.total_damage(result) == passes.tally(needs, chosen, cue).damage
      and passes.total_time(result, cue) == passes.tally(needs, chosen, cue).time
      and choice.is_best(chosen, needs, cue, seconds)
  }

  passes.group(needs, choice.best(needs, cue, seconds), cue)
}

proof fn clear_passes_miss_spots(planned: [Pass], needs: [Need], avoided: [Extent]) {
  require passes.are_clear(planned, needs), every pass in planned { pass.first <= pass.last }
  require every need in needs { not spots.has_any(avoided, need.clear_from, need.last) }
  claim every pass in planned { not spots.has_any(avoided, pass.first, pass.last) }

  // If they had a second in common, the later of their first seconds would be one.
  prove every pass in planned {
    every extent in avoided {
      if extent.first <= pass.last { passes.is_clear(max(pass.first, extent.first), needs) }
    }
  }
}

type Sighting { place: (Int, Int), capture: Size }

// A capture has tried a stretch if it has a frame in it or next to it, even one that was set aside.
fn worth_trying(survey: Survey, tries: Tries?) -> List<Stretch> {
  stretches = survey.main_summary().stretches
  limit = tries else return stretches
  all = sightings(survey)
  stretches.filter(stretch => {
    start = all.partition_point(seen => seen.place < (stretch.run, stretch.first - 1))
    end = all.partition_point(seen => seen.place <= (stretch.run, stretch.last + 1))
    Set.of(all[start..end].map(seen => seen.capture)).size < limit
  })
}

// Returns one for each frame whose run is known, in the tape's order.
fn sightings(survey: Survey) -> List<Sighting> {
  var found = List<Sighting>()
  for reel in survey.reels {
    if not reel.standing.is_linked() { continue }
    for position in reel.positions {
      for frame in position.copies {
        capture = survey.catalog.entries[frame].capture
        found.push(Sighting { place: position.place(), capture })
      }
    }
  }

  found.sort_by(seen => seen.place)
  found
}

fn need_of(stretch: Stretch, runs: Runs, margin: Margin, block_count: Dimension) -> Need {
  // It has just the seconds of the tape that are in the stretch, or within the margin of it.
  claim every second: Int {
    (result.first <= second <= result.last)
      == (0 <= second <= runs.last_second()
        and second + margin >= runs.second_of(stretch.run, stretch.first)
        and second - margin <= runs.second_of(stretch.run, stretch.last))
  }

  faults = stretch.faults
  Need {
    first: max(runs.second_of(stretch.run, stretch.first) - margin, 0),
    last: min(runs.second_of(stretch.run, stretch.last) + margin, runs.last_second()),
    damage: faults.flagged_blocks + faults.doubtful_blocks + faults.missing_frames * block_count,
  }
}
