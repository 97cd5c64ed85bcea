import ./sketches { catalog_of }

test "a step is between two segments of one capture" {
  found = find(catalog_of(["0:a 1:b 5:c 5:d 0:e", "3:f"]), [0, 0, 1, 2, 3, 4])
  expect found == [
    Step { frame: 2, left: 0, entered: 1, rise: 4 },
    Step { frame: 3, left: 1, entered: 2, rise: 0 },
    Step { frame: 4, left: 2, entered: 3, rise: -5 },
  ]
  expect found.map(step => step.is_fall()) == [false, true, true]
  expect found[0].gap() == 3
}

test "a step is on a cycle if any captures lead back to where it began" {
  found = find(catalog_of(["0:a 2:b 4:c", "2:b 0:a"]), [0, 1, 2, 1, 0])
  cycles = Cycles.among(found)
  expect found.map(step => cycles.around(step) is not none) == [true, false, true]
}
