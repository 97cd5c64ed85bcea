// Tests which version of a frame `combine` keeps, and what it puts in `unmatched`.
import server/scenarios
import ./main { with_tool }
import ./main_helpers { expect_combined, first_day, opening }

test "a frame that only the counter links is in the session once" with scenarios {
  with_tool(() => {
    expect_combined(
      :wide,
      [
        "{opening} 2583:d/1-25 2586:g 2587:h@25",
        "2580:a 2581:b@25 2583:d@25/0-1 2584:e@25 2587:h@25",
      ],
      [
        (first_day, "{opening} 2583:d@25/0-1 2584:e@25 2586:g 2587:h@25"),
        ("unmatched/02-undated.tape", "2583:d/1-25"),
      ],
      [
        "{first_day} 1 0:01:26:03 0:01:26:05 1 missing frame, 2 flagged blocks",
        "unmatched/02-undated.tape 1 0:01:26:03 0:01:26:03 1 unmatched frame, 25 flagged blocks",
      ],
    )
  })
}

test "the session gets the clearer version of a frame" with scenarios {
  with_tool(() => {
    expect_combined(
      :wide,
      [
        "{opening} 2583:d/1-25 2585:f 2586:g 2587:h@25",
        "2580:a 2581:b@25 2583:d@25/0-1 2586:g 2587:h@25",
      ],
      [
        (first_day, "{opening} 2583:d@25/0-1 2585:f 2586:g 2587:h@25"),
        ("unmatched/02-undated.tape", "2583:d/1-25"),
      ],
      [
        "{first_day} 1 0:01:26:03 0:01:26:04 1 missing frame, 2 flagged blocks",
        "unmatched/02-undated.tape 1 0:01:26:03 0:01:26:03 1 unmatched frame, 25 flagged blocks",
      ],
    )
  })
}

test "two captures that agree beat a garbled frame at the edge of their overlap" with scenarios {
  with_tool(() => {
    shorter = "{opening} 2583:d 2584:e@25/6-6"
    expect_combined(
      :wide,
      ["{opening} 2583:d 2584:X@25 2585:f 2586:g 2587:h@25", shorter, shorter],
      [
        (first_day, "{shorter} 2585:f 2586:g 2587:h@25"),
        ("unmatched/02-1994-12-25.tape", "2584:X@25"),
      ],
      [
        "{first_day} 1 0:01:26:04 0:01:26:04 1 flagged block",
        "unmatched/02-1994-12-25.tape 1 0:01:26:04 0:01:26:04 1 unmatched frame",
      ],
    )
  })
}
