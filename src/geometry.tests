fn slots(geometry: Geometry, arrangement: Arrangement) -> List<Int> {
  List.filled_by(geometry.page_count, page => Int(geometry.slot(arrangement, page)))
}

test "in a file that shrinks, every parked page moves down" {
  geometry = Geometry { flat_size: 9 * pages.size + 1, page_count: 6, parked: 2 }
  expect slots(geometry, :working) == [14, 10, 11, 1, 2, 3]
  expect slots(geometry, :settled) == [0, 4, 5, 1, 2, 3]
}

test "in a file that grows, only the pages beyond its finished size move" {
  geometry = Geometry { flat_size: 5 * pages.size, page_count: 7, parked: 4 }
  expect slots(geometry, :working) == [11, 5, 6, 7, 8, 1, 2]
  expect slots(geometry, :settled) == [0, 5, 6, 3, 4, 1, 2]
}

test "an empty file has a label and a catalog" {
  geometry = Geometry { flat_size: 0, page_count: 2, parked: 1 }
  expect slots(geometry, :working) == [4, 1]
  expect slots(geometry, :settled) == [0, 1]
}

test "a finished file's slots give back their pages" {
  geometry = Geometry { flat_size: 5 * pages.size, page_count: 7, parked: 4 }
  expect List.filled_by(7, slot => Int(geometry.page_in(slot))) == [0, 5, 6, 3, 4, 1, 2]
}
