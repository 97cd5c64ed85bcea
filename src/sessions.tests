import ./sketches { december }

// Each word is a run, in which a digit is a frame with that day's date, and a dot is one with none.
// The result has a word for each session, with its day once for each frame.
fn divided(sketch: Str) -> Text {
  var stamps = List<Stamp>()
  for run, word in sketch.words().list() {
    for byte in word.bytes {
      stamps.push(Stamp { run, date: byte.to_digit(10).map(day => december(day)) })
    }
  }

  divide(stamps)
    .map(session => {
      day: Text = if session.date is some(date) { "{date.day}" } else { "." }
      day.repeat(session.end - session.start)
    })
    .join(" ")
}

test "a session begins at the first frame that has a new date" {
  expect divided("1..1.2..") == "11111 222"
}

test "a run's first date holds from the restart" { expect divided("..1. ..2.") == "1111 2222" }

test "a restart on the same day doesn't end the session" {
  expect divided("1. .1 ... .1") == "111111111"
}

test "a run with no date isn't guessed at" {
  expect divided(".. 1. .. .. 2. ..") == ".. 11 .... 22 .."
  expect divided("...") == "..."
}

test "the tape's order is kept when dates go backward or come round again" {
  expect divided("2.1.2.") == "22 11 22"
}

test "an empty reel has no sessions" { expect divided("") == "" }
