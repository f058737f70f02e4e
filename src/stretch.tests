fn joined(ends: [(Int, Int)]) -> List<(Int, Int)> {
  join(ends.map(((start, end)) => Stretch { start, end })).map(found => (found.start, found.end))
}

expect joined([]) == []
expect joined([(3, 5), (0, 3)]) == [(0, 5)]
expect joined([(0, 9), (2, 3), (4, 4), (8, 10)]) == [(0, 10)]
expect joined([(4, 5), (0, 3), (7, 7), (7, 7)]) == [(0, 3), (4, 5), (7, 7)]

test "a stretch is printed in UTC, from the first year to the end of the last" {
  expect "{Stretch { start: -1, end: 61 }}" == "1969-12-31T23:59:59Z to 1970-01-01T00:01:01Z"
  expect "{Stretch { start: -62_167_219_200, end: 253_402_300_800 }}"
    == "0000-01-01T00:00:00Z to 10000-01-01T00:00:00Z"
}
