part of records

// Comparing sort keys is the same as following the keys one by one.
pub proof fn sort_keys_order_records(list: [Key], a: [u8], b: [u8]) {
  decreases list.size
  claim (codes(list, a) < codes(list, b)) == belongs_before(list, a, b)

  if list.size > 0 {
    first_code_decides(list, a, b)

    // Two codes are equal just when the key puts neither record before the other.
    keys.codes_order_records(list[0], a, b)
    keys.codes_order_records(list[0], b, a)
    sort_keys_order_records(list[1..], a, b)
  }
}

proof fn first_code_decides(list: [Key], a: [u8], b: [u8]) {
  require list.size > 0

  spec x = list[0].code(a)
  spec y = list[0].code(b)
  claim (codes(list, a) < codes(list, b))
    == if x == y { codes(list[1..], a) < codes(list[1..], b) } else { x < y }

  prove codes(list, a) == x + codes(list[1..], a) and codes(list, b) == y + codes(list[1..], b)
  if x == y {
    less_past(codes(list, a), codes(list, b), x.size)
  } else {
    less_before(codes(list, a), codes(list, b), x.size)
  }
}

proof fn codes_add_up(list: [Key], record: [u8]) {
  decreases list.size
  claim list.flat_map(key => key.code(record)).size == code_size(list)

  if list.size > 0 { codes_add_up(list[..list.size - 1], record) }
}

proof fn one_more_code(list: [Key], position: Int, record: [u8]) {
  require 0 <= position < list.size

  spec passed = code_size(list[..position])
  claim code_size(list[..position + 1]) == passed + list[position].code_size()
  claim appears_at(codes(list, record), list[position].code(record), passed)

  prove list == list[..position] + [list[position]] + list[position + 1..]
  prove codes(list, record)
    == codes(list[..position], record)
      + list[position].code(record)
      + codes(list[position + 1..], record)
}

proof fn plain_key_is_in_place(shape: Shape, record: [u8]) {
  require record.size == shape.size
  claim if shape.plain_start is some(start) {
    shape.first_key(record) == record[start..start + shape.key_size]
  }
}

// What `is_in_order` asks of the first two records, in terms of their sort keys.
pub proof fn order_by_sort_keys(shape: Shape, bytes: [u8]) {
  spec rest = bytes[min(shape.size, bytes.size)..]

  claim shape.is_in_order(bytes)
    == (rest.size < shape.size
      or (shape.first_key(bytes) <= shape.first_key(rest) and shape.is_in_order(rest)))

  if rest.size >= shape.size {
    sort_keys_order_records(shape.keys, rest[..shape.size], bytes[..shape.size])
  }
}

// Records are in order if those up to the one at byte `at` are, and so are those from it on.
pub proof fn order_splits(shape: Shape, bytes: [u8], at: Int) {
  require 0 <= at, at % shape.size == 0, at + shape.size <= bytes.size
  decreases at
  claim shape.is_in_order(bytes)
    == (shape.is_in_order(bytes[..at + shape.size]) and shape.is_in_order(bytes[at..]))

  if at > 0 { order_splits(shape, bytes[shape.size..], at - shape.size) }
}

pub proof fn prefixes_order_keys(a: [u8], b: [u8]) {
  require a.size == b.size, prefix_of(a) < prefix_of(b)
  claim a < b

  big_endian_order(padded(a), padded(b))
  prove padded(a) < padded(b)
  if a.size >= 8 {
    less_before(a, b, 8)
  } else {
    prove padded(a)[..a.size] == a and padded(b)[..a.size] == b
    prove a != b
    less_before(padded(a), padded(b), a.size)
  }
}

// Keys agree on each byte that's whole in the high bits that their prefixes share.
pub proof fn prefixes_hold_bytes(a: [u8], b: [u8], bits: Int) {
  require a.size == b.size, 0 <= bits <= 56, prefix_of(a) >> bits == prefix_of(b) >> bits
  claim every at in 0..min((64 - bits) / 8, a.size) { a[at] == b[at] }

  whole = (64 - bits) / 8
  prove prefix_of(a) >> (64 - 8 * whole) == prefix_of(b) >> (64 - 8 * whole)
  high_bytes(a, whole)
  high_bytes(b, whole)
  big_endian_order(padded(a)[..whole], padded(b)[..whole])
}

proof fn high_bytes(key: [u8], count: Int) {
  require 1 <= count <= 8
  claim prefix_of(key) >> (64 - 8 * count) == big_endian(padded(key)[..count]) by { cases count }

  big_endian_join(padded(key)[..count], padded(key)[count..])
}

pub proof fn copies_add_up(shape: Shape, a: [u8], b: [u8]) {
  require shape.is_whole(a)
  claim every record: List<u8> {
    shape.copies(a + b, record) == shape.copies(a, record) + shape.copies(b, record)
  }

  lists.cut_two(a, b, shape.size)
}

// Records that each have the right size are found again in their bytes.
pub proof fn cut_join(shape: Shape, records: [List<u8>]) {
  require every record in records { record.size == shape.size }
  decreases records.size
  claim cut(join(records), shape.size) == records
  claim join(records).size == records.size * shape.size

  if records.size > 0 {
    cut_join(shape, records[1..])
    lists.join_two([records[0]], records[1..])
  }
}

pub proof fn join_in_order(shape: Shape, records: [List<u8>]) {
  require every record in records { record.size == shape.size }
  require every i in 1..records.size {
    shape.first_key(records[i - 1]) <= shape.first_key(records[i])
  }

  decreases records.size
  claim shape.is_in_order(join(records))
  claim if records.size > 0 {
    join(records).size >= shape.size
      and shape.first_key(join(records)) == shape.first_key(records[0])
  }

  if records.size > 0 {
    join_in_order(shape, records[1..])
    order_by_sort_keys(shape, join(records))
    lists.join_two([records[0]], records[1..])
  }
}

pub proof fn copies_of_three(shape: Shape, a: [u8], b: [u8], c: [u8]) {
  require shape.is_whole(a), shape.is_whole(b)
  claim every record: List<u8> {
    shape.copies(a + b + c, record)
      == shape.copies(a, record) + shape.copies(b, record) + shape.copies(c, record)
  }

  lists.multiples_add_up(a.size, b.size, shape.size)
  copies_add_up(shape, a, b)
}

pub proof fn copies_of_parts(shape: Shape, parts: [List<u8>]) {
  require every part in parts { shape.is_whole(part) }
  decreases parts.size
  claim shape.is_whole(join(parts))
  claim every record: List<u8> {
    shape.copies(join(parts), record) == shape.copies_in(parts, record)
  }

  if parts.size > 0 {
    (rest, last) = (parts[..parts.size - 1], parts[parts.size - 1])
    copies_of_parts(shape, rest)
    copies_add_up(shape, join(rest), last)
  }
}

pub proof fn no_copies(shape: Shape) {
  claim every record: List<u8> { shape.copies([], record) == 0 }
}

// Output that either of two runs could follow can take the first record of the lesser.
pub proof fn lesser_goes_first(shape: Shape, output: [u8], lesser: [u8], other: [u8]) {
  require shape.is_whole(output), shape.is_whole(other), lesser.size >= shape.size
  require shape.is_in_order(output + lesser), shape.is_in_order(output + other)
  require other.size == 0 or shape.first_key(lesser) <= shape.first_key(other)
  decreases output.size
  claim shape.is_in_order(output + lesser[..shape.size] + other)

  size = shape.size
  order_by_sort_keys(shape, output + lesser[..size] + other)
  if output.size > 0 {
    rest = output[size..]
    lesser_goes_first(shape, rest, lesser, other)
  }
}

pub proof fn runs_split(shape: Shape, a: [List<u8>], b: [List<u8>], run_blocks: Int) {
  require run_blocks >= 1, a.size % run_blocks == 0 or b.size == 0
  claim shape.is_in_runs(a + b, run_blocks)
    == (shape.is_in_runs(a, run_blocks) and shape.is_in_runs(b, run_blocks))

  if b.size > 0 { lists.cut_two(a, b, run_blocks) } else { prove a + b == a }
}

pub proof fn one_run(shape: Shape, blocks: [List<u8>], run_blocks: Int) {
  require run_blocks >= 1, blocks.size <= run_blocks
  claim shape.is_in_runs(blocks, run_blocks) == shape.is_in_order(join(blocks))
}
