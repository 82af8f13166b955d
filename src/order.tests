import ./model

test "a misplaced record is found wherever it is, and ties are in order" {
  shape = model.one_key(1, 0, 1)
  count = each(1, 2, 31, 32, 33, 100)
  var bytes = List.filled(count, u8(5))
  expect continues(shape, [], bytes) and continues(shape, [5], bytes)
  expect not continues(shape, [6], bytes)

  at = each(0..count)
  bytes[at] = 4
  expect continues(shape, [], bytes) == (at == 0)
}
