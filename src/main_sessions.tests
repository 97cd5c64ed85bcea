// Tests how `combine` divides the tape by its dates.
import server/scenarios
import ./main { with_tool }
import ./main_helpers { expect_combined, first_day }

test "a run with no date is undated, unless it has one date on both sides" with scenarios {
  with_tool(() => {
    first = "0:a@25 1:b 2:c 3:d 4:e 5:f@25  0:g 1:h 2:i 3:j  0:k@25 1:l 2:m 3:n 4:o 5:p@25"
    (undated, last) = ("0:q 1:r 2:s 3:t", "0:u@26 1:v 2:w 3:x 4:y 5:z@26")
    whole = "{first} {undated} {last}"
    expect_combined(
      :wide,
      [whole, whole, whole],
      [(first_day, first), ("02-undated.tape", undated), ("03-1994-12-26.tape", last)],
    )
  })
}

test "one capture's stray date divides a session, if the others have none there" with scenarios {
  with_tool(() => {
    (first, last) = ("0:a@25 1:b 2:c 3:d 4:e 5:f@25 6:g", "10:k@25 11:l 12:m 13:n 14:o")
    (whole, stray) = ("{first} 7:h 8:i 9:j {last}", "7:h@28 8:i 9:j")
    expect_combined(
      :wide,
      [whole, whole, "{first} {stray} {last}"],
      [(first_day, first), ("02-1994-12-28.tape", stray), ("03-1994-12-25.tape", last)],
    )
  })
}
