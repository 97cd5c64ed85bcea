// A small letter is a good copy, a capital is a flagged one, and a letter with ? is doubtful.
fn block(word: Str) -> Block {
  Block {
    mark: if word.ends_with("?") {
      :doubtful
    } else if word == word.lower_ascii() {
      :good
    } else {
      :flagged
    },
    bytes: [word[0].lower_ascii()],
  }
}

fn best(copies: Str) -> Block { best_block(copies.words().map(word => block(word))) }

test "an unflagged copy beats any number of flagged ones" {
  expect best("X X a") == block("a")
  expect best("X X a?") == block("a?")
  expect best("X Y") == block("X")
}

test "a majority wins, and flagged copies don't count toward it" {
  expect best("b a a") == block("a")
  expect best("b a a B B") == block("a")
  expect best("a b B") == block("a?")
}

test "a tie, or the largest group without a majority, is doubtful" {
  expect best("a b") == block("a?")
  expect best("a b c") == block("a?")
  expect best("a a b b") == block("a?")
  expect best("c b a a") == block("a?")
}

test "a doubtful copy stays doubtful until a good one confirms it" {
  expect best("a? a?") == block("a?")
  expect best("a? a") == block("a")
  expect best("a? b") == block("b?")
}

test "a date needs a majority of the copies that have one" {
  (first, second) = (Date.of(1994, 12, 25), Date.of(1995, 1, 1))
  expect agreed_date([none, first, none]) == first
  expect agreed_date([second, first, first]) == first
  expect agreed_date([first, second]) is none
  expect agreed_date([none]) is none
}

test "each block of a frame is chosen by itself" {
  copies = ["a X c", "X b d"].map(words => {
    Frame { counter: 7, date: none, blocks: words.words().map(word => block(word)) }
  })

  expect best_frame(copies.map(frame => [frame]))
    == Frame { counter: 7, date: none, blocks: [block("a"), block("b"), block("c?")] }
}

// A slash divides one capture's copies from the next one's.
fn best_of(captures: Str) -> Block {
  frames = captures.split('/').map(own => {
    own.words().map(word => Frame { counter: 7, date: none, blocks: [block(word)] })
  })

  best_frame(frames).blocks[0]
}

test "a capture has one vote, however often it shows a frame" {
  expect best_of("x x x / a / a") == block("a")
  expect best_of("a / x x x") == block("a?")
  expect best_of("X X a / X") == block("a")
  expect best_of("x a a / a / x") == block("a")
  expect best_of("X Y / Z") == block("X")
}

test "a capture whose own copies disagree can't settle a dispute among the others" {
  expect best_of("a b / a / b") == block("a?")
  expect best_of("b a / a / b") == block("b?")
  expect best_of("a x / a y / a / b / b") == block("a?")
  expect best_of("a b / a / a / b") == block("a")
  expect best_of("a b / a") == block("a")
}

test "a capture has one vote for the date too" {
  (first, second) = (Date.of(1994, 12, 25), Date.of(1995, 1, 1))
  expect best_date([[second, second, second], [first], [none, first]]) == first
  expect best_date([[second, second], [first]]) is none
  expect best_date([[first, second], [second]]) == second
}
