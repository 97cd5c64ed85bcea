// Tells the family what was made, and what to capture again.
import unicode
import ./combine { CaptureSummary, ReelSummary, Summary }
import ./format { frames_per_second }
import ./plan { Plan, Row }
import ./recapture { Faults }
import ./warnings { Warning }

pub fn render(summary: Summary) -> Text {
  // Someone may throw the tape away on the strength of that line.
  claim (all_clear called)
    == (summary.warnings.size == 0 and every reel in summary.reels { reel.stretches.size == 0 })

  has_stretches = summary.reels.any(reel => not reel.stretches.is_empty())
  var parts: List<Text> = [captures_part(summary.captures), sessions_part(summary.reels)]
  if has_stretches { parts.push(recapture_part(summary.reels)) }
  if not summary.warnings.is_empty() {
    parts.push(warnings_part(summary.warnings))
  } else if not has_stretches {
    parts.push(all_clear())
  }

  parts.join("\n")
}

fn all_clear() -> Text { "Nothing needs to be captured again.\n" }

fn captures_part(captures: [CaptureSummary]) -> Text {
  var rows: List<List<Text>> = [["Capture", "Frames", "Flagged blocks", "Unreadable frames"]]
  for capture in captures {
    counts = [capture.frames, capture.flagged_blocks, capture.unreadable.total]
    rows.push([capture.name] + counts.map(count => count.with_commas()))
  }

  unicode.format_table(rows, [:left, :right, :right, :right])
}

fn sessions_part(reels: [ReelSummary]) -> Text {
  var rows: List<List<Text>> = [["Session", "Length"]]
  for reel in reels {
    for file in reel.files {
      var row: List<Text> = [file.name, timecode(file.session.end - file.session.start)]
      if not reel.standing.is_main() { row.push("couldn't be lined up with the rest") }
      rows.push(row)
    }
  }

  unicode.format_table(rows, [])
}

fn recapture_part(reels: [ReelSummary]) -> Text {
  var rows: List<List<Text>> = [["Session", "Run", "From", "To", "Why"]]
  for reel in reels {
    for stretch in reel.stretches {
      run: Text = if reel.standing.is_linked() { "{stretch.run}" } else { "?" }
      rows.push([
        reel.session_of(stretch),
        run,
        timecode(stretch.first),
        timecode(stretch.last),
        describe(stretch.faults),
      ])
    }
  }

  "Worth capturing again (a new run begins each time the counter restarts):\n"
    + unicode.format_table(rows, [:left, :right])
}

pub fn render_plan(plan: Plan, warnings: [Warning]) -> Text {
  claim all_clear never called

  var parts = List<Text>()
  if not plan.rows.is_empty() { parts.push(passes_part(plan.rows)) }
  parts.push(totals_part(plan))
  if not warnings.is_empty() { parts.push(warnings_part(warnings)) }
  parts.join("\n")
}

fn passes_part(passes: [Row]) -> Text {
  var rows: List<List<Text>> = [["Session", "Run", "From", "Run", "To", "Damage"]]
  for pass in passes {
    rows.push([
      pass.session,
      "{pass.from.run}",
      clock_time(pass.from.second),
      "{pass.to.run}",
      clock_time(pass.to.second),
      pass.damage.with_commas(),
    ])
  }

  unicode.format_table(rows, [:left, :right, :left, :right, :left, :right])
}

fn totals_part(plan: Plan) -> Text {
  reached = plan.rows.sum(row => row.damage)
  (given_up, not_lined_up) = (plan.given_up.with_commas(), plan.not_lined_up.with_commas())
  avoided: Text = if plan.avoided is some(count) { ", {count.with_commas()} avoided" } else { "" }
  """
    Damage reached: {reached.with_commas()} of {plan.total_damage.with_commas()}
    Time: {clock_time(plan.time)}
    Time to reach it all: {clock_time(plan.time_for_all)}
    Stretches left out: {given_up} given up, {not_lined_up} not lined up{avoided}

    """
}

// As a table of one column, it shows an odd character in a name as the other tables do.
fn warnings_part(warnings: [Warning]) -> Text {
  rows: List<List<Text>> =
    warnings.map(warning => ["Footage may be missing: {warning.name} {warning.cause.message}."])
  unicode.format_table(rows, [])
}

fn describe(faults: Faults) -> Text {
  counts: [(Int, Str); 4] = [
    (faults.missing_frames, "missing frame"),
    (faults.unmatched_frames, "unmatched frame"),
    (faults.flagged_blocks, "flagged block"),
    (faults.doubtful_blocks, "doubtful block"),
  ]

  counts
    .filter(((count, _)) => count > 0)
    .map(((count, noun)) => count.with_noun(noun, "{noun}s"))
    .join(", ")
}

// Hours, minutes, seconds and frames, as a deck shows its counter.
fn timecode(frames: Int) -> Text {
  "{clock_time(frames / frames_per_second)}:{(frames % frames_per_second).zero_pad(2)}"
}

fn clock_time(seconds: Int) -> Text {
  "{seconds / 3600}:{(seconds / 60 % 60).zero_pad(2)}:{(seconds % 60).zero_pad(2)}"
}

expect timecode(0) == "0:00:00:00"
expect timecode(107_999) == "0:59:59:29"
expect timecode(108_000 + 2 * 1800 + 3 * 30 + 4) == "1:02:03:04"
