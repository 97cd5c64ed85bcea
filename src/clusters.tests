import ./sketches { catalog_of }

test "the shorter cluster moves into the longer, with all its frames" {
  catalog = catalog_of(["1:b 2:c", "2:c 3:d 4:e", "9:z"])
  var clusters = Clusters.of(catalog, spans.unbroken(catalog))
  expect clusters.join(0, 1) == 1
  expect clusters.id_of == [1, 1, 1, 1, 1, 2] and not clusters.by_id.has(0)

  joined = clusters.by_id[1]
  expect joined.first == 1 and joined.last == 4 and joined.frames[2] == [2, 1]
}
