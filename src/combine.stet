// Combines capture files, and writes a file for each session.
import file_trees { TreeWriter }
import time { Date }
import ./capture { Capture, Unreadable }
import ./catalog { Catalog, FrameId }
import ./folder
import ./format { Frame }
import ./recapture { Outcome, Stretch }
import ./reels { Position, Reel, Standing }
import ./sessions { Session, Stamp }
import ./timeline
import ./vote
import ./warnings { Warning }

pub type NoFrames {}

pub data CaptureSummary {
  name: Text,
  frames: Int = 0,
  flagged_blocks: Int = 0,
  unreadable: Unreadable = Unreadable {},
}

pub data SessionFile { name: Text, session: Session }
pub data ReelSummary { files: List<SessionFile>, stretches: List<Stretch>, standing: Standing }

// A stretch is listed under the session that it begins in.
pub fn ReelSummary.session_of(self, stretch: Stretch) -> Str {
  @files[@files.partition_point(file => file.session.end <= stretch.position)].name
}

pub data Summary {
  captures: List<CaptureSummary>,
  reels: List<ReelSummary>,
  warnings: List<Warning>,
}

// What combining would report, and the frames behind it. The summary has the same reels.
pub data Survey { summary: Summary, reels: List<Reel>, catalog: Catalog }

pub fn Survey.main_reel(self) -> read Reel { @reels[@main_index()] }
pub fn Survey.main_summary(self) -> read ReelSummary { @summary.reels[@main_index()] }

fn Survey.main_index(self) -> Size {
  @reels.find_where(reel => reel.standing.is_main()) else panic("a survey has a frame")
}

type Sources { captures: List<Capture>, catalog: Catalog, scanned: List<CaptureSummary> = [] }

pub fn write_sessions(edit writer: TreeWriter, paths: [Path]) -> Summary {
  require paths.size > 0
  claim never uses format.encode_frame except [Sources.write_session]

  combined =
    combine_with(paths, (sources, reel, files) => sources.write_reel(edit writer, reel, files))
  combined.summary
}

// Does all that `write_sessions` does, except to write them.
pub fn survey(paths: [Path]) -> Survey {
  require paths.size > 0

  combine_with(paths, (sources, reel, _) => {
    reel.positions.map(position => outcome_of(reel, position, sources.best_frame(position)))
  })
}

// `vote_on` is given each reel with its sessions, and says how each position came out. This is
// inline so that the prover sees, inside `vote_on`, that each of those sessions has one date.
inline fn combine_with<E>(
  paths: [Path],
  vote_on: fn(Sources, Reel, [SessionFile]) -> List<Outcome> fails E,
) -> Survey {
  sources = Sources.open(paths)
  reels = timeline.line_up(sources.catalog)
  var summaries = List<ReelSummary>()
  for index, files in sources.session_files(reels) {
    reel = reels[index]
    stretches = recapture.find(vote_on(sources, reel, files))
    summaries.push(ReelSummary { files, stretches, standing: reel.standing })
  }

  summary = sources.finish(reels, summaries)
  Survey { summary, reels, catalog: sources.catalog }
}

fn Sources.open(paths: [Path]) -> Sources {
  captures = capture.open_all(paths)
  block_count = captures[0].shape.block_count
  var sources = Sources { captures, catalog: Catalog.new(block_count) }
  for index in 0..paths.size {
    scanned = sources.scan(index)
    sources.scanned.push(scanned)
  }

  if sources.catalog.entries.is_empty() { fail NoFrames {} }
  sources
}

// Returns each reel's sessions, with their names.
fn Sources.session_files(self, reels: [Reel]) -> List<List<SessionFile>> {
  claim result.size == reels.size and every index, files in result {
    every file in files { @has_one_date(reels[index], file.session) }
  }

  divisions = reels.map(reel => @divide(reel))
  session_count = divisions.sum(division => division.size)
  var named = List<List<SessionFile>>(), number = 0
  for index, reel in reels {
    // These are mostly scraps of a frame or two, which would clutter the sessions.
    place: Text = if reel.standing.is_set_aside { "unmatched/" } else { "" }
    var files = List<SessionFile>()
    for session in divisions[index] {
      number += 1
      files.push(SessionFile { name: place + file_name(session, number, session_count), session })
    }

    named.push(files)
  }

  named
}

// Adds the warnings. It has to come after the last read, since it refuses a capture that changed.
fn Sources.finish(self, reels: [Reel], take summaries: List<ReelSummary>) -> Summary {
  var found = List<Warning>()
  for index, reel in reels {
    if not reel.standing.is_unplaced() { continue }
    for file in summaries[index].files { found.push(Warning { name: file.name, cause: :unplaced }) }
  }

  for index, source in @scanned {
    for cause in warnings.at_ends(@catalog, reels, index, source.unreadable) {
      found.push(Warning { name: source.name, cause })
    }
  }

  for source in @captures { source.require_unchanged() }
  Summary { captures: @scanned, reels: summaries, warnings: found }
}

// Adds a capture's frames to the catalog. A paused deck may repeat a frame thousands of times, and
// exact repeats are left out, since copies of one position are all compared with each other.
fn Sources.scan(edit self, index: Size) -> CaptureSummary {
  var summary = CaptureSummary { name: @captures[index].name() }, previous: Frame? = none
  unreadable = @captures[index].each_frame((record, frame) => {
    summary.frames += 1
    summary.flagged_blocks += frame.count(:flagged)
    if frame != previous { @catalog.add(index, record, frame) }
    previous = frame
  })

  CaptureSummary { ..summary, unreadable }
}

// The names are numbered, so that they sort in the tape's order and a date can come up twice.
fn file_name(session: Session, number: Int, session_count: Int) -> Text {
  date: Text = if session.date is some(known) { "{known}" } else { "undated" }
  "{number.zero_pad(max("{session_count}".size, 2))}-{date}.tape"
}

spec fn Sources.belongs_under(self, position: Position, date: Date?) -> Bool {
  @stamp(position) returns _ and (@stamp(position).date is none or @stamp(position).date == date)
}

spec fn Sources.has_one_date(self, reel: Reel, session: Session) -> Bool {
  every at, position in reel.positions {
    if session.start <= at < session.end { @belongs_under(position, session.date) }
  }
}

fn Sources.divide(self, reel: Reel) -> List<Session> {
  claim every session in result { @has_one_date(reel, session) }

  sessions.divide(reel.positions.map(position => @stamp(position)))
}

fn Sources.write_reel(
  self,
  edit writer: TreeWriter,
  reel: Reel,
  files: [SessionFile],
) -> List<Outcome> {
  proved require every file in files { @has_one_date(reel, file.session) }

  var outcomes = List<Outcome>()
  for file in files { outcomes.append(@write_session(edit writer, reel, file)) }
  outcomes
}

spec fn describes(outcome: Outcome, reel: Reel, position: Position, frame: Frame) -> Bool {
  outcome.run == position.run
    and outcome.is_unmatched == reel.standing.is_set_aside
    and outcome.counter == frame.counter
    and outcome.flagged == frame.blocks.count(block => block.mark == :flagged)
    and outcome.doubtful == frame.blocks.count(block => block.mark == :doubtful)
}

fn outcome_of(reel: Reel, position: Position, frame: Frame) -> Outcome {
  Outcome {
    run: position.run,
    counter: frame.counter,
    flagged: frame.count(:flagged),
    doubtful: frame.count(:doubtful),
    is_unmatched: reel.standing.is_set_aside,
  }
}

fn Sources.write_session(
  self,
  edit writer: TreeWriter,
  reel: Reel,
  file: SessionFile,
) -> List<Outcome> {
  proved require @has_one_date(reel, file.session)

  // What's written is what the vote gave, and has no other date than the session's.
  claim before format.encode_frame(_, frame) {
    last Sources.best_frame returned best and best == frame
  }

  claim before format.encode_frame(_, frame) {
    frame.date is none or frame.date == file.session.date
  }

  // Each position is written, and the list to capture again is told how it came out.
  claim if succeeds {
    format.encode_frame.calls.size == file.session.end - file.session.start
  }

  claim if succeeds {
    result.size == file.session.end - file.session.start and every at, outcome in result {
      any Sources.best_frame(_, position) returned frame {
        reel.positions.get(file.session.start + at) == position
          and describes(outcome, reel, position, frame)
      }
    }
  }

  var outcomes = List<Outcome>()
  folder.add_capture(edit writer, file.name, @captures[0].shape, add => {
    for position in reel.positions[file.session.start..file.session.end] {
      frame = @best_frame(position)
      add(frame)
      outcomes.push(outcome_of(reel, position, frame))
    }
  })

  outcomes
}

fn Sources.best_frame(self, position: Position) -> Frame {
  require every id in position.copies { id < @catalog.entries.size }
  claim if succeeds and @stamp(position) returns stamp { result.date == stamp.date }
  claim if succeeds {
    any Sources.read_copies(_, ids) returned copies {
      ids == @catalog.by_capture(position.copies) and vote.has_best_blocks(result, copies)
    }
  }

  ids = @catalog.by_capture(position.copies)
  copies = @read_copies(ids)
  prove if @dates(ids) returns dates { copies.map(own => own.map(frame => frame.date)) == dates }
  vote.best_frame(copies)
}

fn Sources.read_copies(self, ids: [List<FrameId>]) -> List<List<Frame>> {
  claim if succeeds {
    result.size == ids.size and every index, own in ids { @have_their_dates(result[index], own) }
  }

  claim if succeeds {
    result.size == ids.size and every index, own in ids { are_read_from(result[index], own) }
  }

  ids.map(own => own.map(id => @read(id)))
}

spec fn Sources.have_their_dates(self, frames: [Frame], ids: [FrameId]) -> Bool {
  frames.size == ids.size and every at, id in ids {
    @catalog.entries.get(id) is some(entry) and frames[at].date == entry.date
  }
}

spec fn are_read_from(frames: [Frame], ids: [FrameId]) -> Bool {
  frames.size == ids.size and every at, id in ids {
    any Sources.read(_, asked) returned frame { asked == id and frame == frames[at] }
  }
}

// Reads a frame for the second time. The sessions were divided by what it held the first time.
fn Sources.read(self, id: FrameId) -> Frame {
  require id < @catalog.entries.size
  claim if succeeds { result.date == @catalog.entries[id].date }

  entry = @catalog.entries[id]
  source = @captures[entry.capture]
  frame = source.frame(entry.record) else fail source.refusal(:changed)
  if frame.counter != entry.counter or frame.date != entry.date { fail source.refusal(:changed) }
  frame
}

// The sessions are divided before any frame is read again, so this uses the catalog alone.
fn Sources.stamp(self, position: Position) -> Stamp {
  dates = @dates(@catalog.by_capture(position.copies))
  Stamp { run: position.run, date: vote.best_date(dates) }
}

fn Sources.dates(self, ids: [List<FrameId>]) -> List<List<Date?>> {
  ids.map(own => own.map(id => @catalog.entries[id].date))
}
