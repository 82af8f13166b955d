part of check

proof fn reads_are_whole(size: Int, file_size: Int, buffer_size: Int, done: Int) {
  spec kept = min(done, size)
  spec start = done - kept
  spec end = min(buffer_size, file_size - start)

  require size >= 1, 0 <= done < file_size, buffer_size >= min(2 * size, file_size)
  require done % size == 0, file_size % size == 0, buffer_size % size == 0

  claim done == 0 or kept == size, kept + size <= end
  claim start % size == 0, end % size == 0, (end - kept) % size == 0, (start + end) % size == 0

  lists.multiples_are_apart(done, file_size, size)
}

// The first record that's misplaced in the buffer, which begins at `start`, is the file's first.
proof fn order_ends(shape: Shape, contents: [u8], start: Int, at: Int) {
  require 0 <= start <= contents.size, start % shape.size == 0, at % shape.size == 0
  require order_ends_at(shape, contents[start..], at)
  require shape.is_in_order(contents[..start + shape.size])
  claim not shape.is_in_order(contents), order_ends_at(shape, contents, start + at)

  records.order_splits(shape, contents[..start + at], start)
  records.order_splits(shape, contents[..start + at + shape.size], start)
  records.order_splits(shape, contents, start + at)
}
