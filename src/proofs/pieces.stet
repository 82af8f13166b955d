part of pieces

// The order has each of the piece's records once.
spec fn is_order_of(shape: Shape, piece: [u8], order: [Int]) -> Bool {
  shape.is_whole(piece) and is_permutation(order, range_list(0, piece.size / shape.size))
}

spec fn record_in(shape: Shape, piece: [u8], number: Int) -> [u8] {
  cut(piece, shape.size).get(number) else []
}

// The piece, with its records in this order.
spec fn arranged(shape: Shape, piece: [u8], order: [Int]) -> [u8] {
  opaque

  join(order.map(number => record_in(shape, piece, number)))
}

spec fn are_sorted(shape: Shape, pieces: [u8], piece_size: Int) -> Bool {
  piece_size >= 1 and every piece in cut(pieces, piece_size) { shape.is_in_order(piece) }
}

// True if the only change is that the piece's records are now in order, from byte `start` on.
spec fn is_sorted_in_place(
  shape: Shape,
  before: [u8],
  after: [u8],
  start: Int,
  piece: [u8],
) -> Bool {
  sorted = after.slice(start, start + piece.size) else return false
  after == overwritten(before, start, sorted)
    and shape.has_same_records(sorted, piece)
    and shape.is_in_order(sorted)
}

proof fn pieces_are_whole(plan: Plan, start: Int) {
  spec piece_size = plan.piece_blocks * plan.block_size
  spec size = min(piece_size, plan.file_size - start)

  require 0 <= start < plan.file_size, start % piece_size == 0

  claim start % plan.shape.size == 0, size % plan.shape.size == 0
  claim size / plan.shape.size <= piece_size / plan.shape.size
  claim size > 0, (start + piece_size) % piece_size == 0

  lists.multiple_of_multiple(piece_size, plan.block_size, plan.shape.size)
}

proof fn record_is_in_piece(shape: Shape, piece: [u8], number: Int) {
  require shape.is_whole(piece), 0 <= number < piece.size / shape.size
  claim 0 <= number * shape.size <= piece.size - shape.size
  claim record_in(shape, piece, number) == piece[number * shape.size..(number + 1) * shape.size]
  claim shape.first_key(record_in(shape, piece, number)) == piece_order.key_of(shape, piece, number)
}

proof fn arranged_is_whole(shape: Shape, piece: [u8], order: [Int]) {
  spec sorted = arranged(shape, piece, order)

  require is_order_of(shape, piece, order)

  claim order.size == piece.size / shape.size, sorted.size == piece.size
  claim every number in order { 0 <= number < order.size }
  claim cut(sorted, shape.size) == order.map(number => record_in(shape, piece, number))

  prove every number in order { record_in(shape, piece, number).size == shape.size } by {
    record_is_in_piece(shape, piece, number)
  }

  records.cut_join(shape, order.map(number => record_in(shape, piece, number)))
}

proof fn record_of_rank(shape: Shape, piece: [u8], order: [Int], rank: Int) {
  spec sorted = arranged(shape, piece, order)
  spec from = order[rank] * shape.size

  require is_order_of(shape, piece, order), 0 <= rank < order.size

  claim 0 <= from <= piece.size - shape.size
  claim appears_at(sorted, piece[from..from + shape.size], rank * shape.size)

  arranged_is_whole(shape, piece, order)
  record_is_in_piece(shape, piece, order[rank])
  record_is_in_piece(shape, sorted, rank)
}

proof fn arranged_is_sorted(shape: Shape, piece: [u8], order: [Int]) {
  spec sorted = arranged(shape, piece, order)

  require is_order_of(shape, piece, order)
  require every rank in 1..order.size {
    piece_order.key_of(shape, piece, order[rank - 1])
      <= piece_order.key_of(shape, piece, order[rank])
  }

  claim shape.has_same_records(sorted, piece), shape.is_in_order(sorted)

  arranged_is_whole(shape, piece, order)
  listed = order.map(number => record_in(shape, piece, number))
  prove every rank, record in listed {
    record.size == shape.size
      and shape.first_key(record) == piece_order.key_of(shape, piece, order[rank])
  } by {
    record_is_in_piece(shape, piece, order[rank])
  }

  records.join_in_order(shape, listed)

  lists.cut_size(piece, shape.size)
  prove cut(piece, shape.size).size == order.size
  prove range_list(0, order.size).map(number => record_in(shape, piece, number))
    == cut(piece, shape.size)
  prove every record: List<u8> { shape.copies(sorted, record) == shape.copies(piece, record) } by {
    permutation_count_of(listed, cut(piece, shape.size), record)
  }
}

proof fn one_more_block(contents: [u8], start: Int, sorted: [u8], at: Int, end: Int) {
  require 0 <= start, 0 <= at <= end <= sorted.size, start + sorted.size <= contents.size
  claim overwritten(overwritten(contents, start, sorted[..at]), start + at, sorted[at..end])
    == overwritten(contents, start, sorted[..end])
}

proof fn one_more_piece(shape: Shape, before: [u8], start: Int, sorted: [u8], piece_size: Int) {
  spec end = start + sorted.size
  spec after = overwritten(before, start, sorted)

  require 0 <= start, end <= before.size, start % shape.size == 0, shape.is_whole(sorted)
  require shape.has_same_records(sorted, before[start..end]), shape.is_in_order(sorted)
  require are_sorted(shape, before[..start], piece_size)
  require start % piece_size == 0, sorted.size <= piece_size

  claim shape.has_same_records(after, before), are_sorted(shape, after[..end], piece_size)

  lists.cut_two(before[..start], sorted, piece_size)
  records.copies_of_three(shape, before[..start], before[start..end], before[end..])
  records.copies_of_three(shape, before[..start], sorted, before[end..])
}

proof fn pieces_are_runs(plan: Plan, contents: [u8]) {
  spec piece_size = plan.piece_blocks * plan.block_size

  require are_sorted(plan.shape, contents, piece_size)

  claim plan.shape.is_in_runs(plan.blocks(contents), plan.piece_blocks)

  lists.cut_twice(contents, plan.block_size, plan.piece_blocks)
}
