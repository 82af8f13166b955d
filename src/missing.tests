import ./keys { Key }

test "each number's key that met something else has a line" {
  number_at = [0, 1, 2].map(start => Key { start, size: 1, kind: :number })
  shape = Shape(3, [Key { start: 0, size: 3 }] + number_at)
  var missing = Missing {}
  missing.add(shape, "x12".repeat(1200), proof_only(0))
  missing.add(shape, " 1-345", proof_only(3600))
  expect missing.lines()
    == ["1,201 records have no number in key 2", "1 record has no number in key 4"]
}
