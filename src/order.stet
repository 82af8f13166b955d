// Tells whether records in memory are in order.
import ./records { Shape }

// True if the records before byte `at` are in order, and the one that begins there spoils it.
pub spec fn order_ends_at(shape: Shape, bytes: [u8], at: Int) -> Bool {
  0 < at <= bytes.size - shape.size
    and shape.is_in_order(bytes[..at])
    and not shape.is_in_order(bytes[..at + shape.size])
}

// Where the first record begins that belongs before the previous one.
pub fn first_misplaced(shape: Shape, bytes: [u8]) -> Int? {
  proved require shape.is_whole(bytes)
  claim (result is none) == shape.is_in_order(bytes)
  claim match result {
    some(at) => at % shape.size == 0 and order_ends_at(shape, bytes, at)
    none => shape.is_in_order(bytes)
  }

  for at in shape.size..bytes.size by shape.size {
    invariant at % shape.size == 0, shape.is_in_order(bytes[..min(at, bytes.size)])

    proof one_more_record(shape, bytes, at)
    if shape.is_before(shape.record(bytes, at), shape.record(bytes, at - shape.size)) {
      proof records.order_splits(shape, bytes, at)
      return at
    }
  }

  none
}

// True if these records are in order, and can follow `previous`, which is one record or empty.
pub fn continues(shape: Shape, previous: [u8], bytes: [u8]) -> Bool {
  proved require previous.size == 0 or previous.size == shape.size
  proved require shape.is_whole(bytes), bytes.size >= shape.size
  claim result == shape.is_in_order(previous + bytes)

  proof if previous.size > 0 { one_more_record(shape, previous + bytes, shape.size) }

  if not previous.is_empty() and shape.is_before(shape.record(bytes, 0), previous) { return false }

  // New records are usually added at the end, so the last thirty-second is looked at first.
  count = bytes.size / shape.size
  tail = (count - 1 - count / 32) * shape.size
  proof records.order_splits(shape, bytes, tail)
  first_misplaced(shape, bytes[tail..]) is none
    and first_misplaced(shape, bytes[..tail + shape.size]) is none
}

proof fn one_more_record(shape: Shape, bytes: [u8], at: Int) {
  spec end = at + shape.size

  require shape.size <= at, end <= bytes.size, at % shape.size == 0, shape.is_in_order(bytes[..at])

  claim shape.is_in_order(bytes[..end])
    == (shape.first_key(bytes[at - shape.size..at]) <= shape.first_key(bytes[at..end]))

  records.order_splits(shape, bytes[..end], at - shape.size)
  records.order_by_sort_keys(shape, bytes[at - shape.size..end])
}
