// Words that claims use for cutting a list into parts, joining them again and flipping bytes. None
// of this runs.

// Parts of `size` items each, of which only the last can be short.
pub spec fn cut<T: Exact>(items: [T], size: Int) -> [List<T>] {
  require size >= 1
  decreases items.size

  if items.size == 0 { return [] }
  if items.size <= size { [items] } else { [items[..size]] + cut(items[size..], size) }
}

pub spec fn join(parts: [List<u8>]) -> [u8] { parts.flat_map(part => part) }

pub proof fn join_two(a: [List<u8>], b: [List<u8>]) { claim join(a + b) == join(a) + join(b) }

pub proof fn multiples_are_apart(a: Int, b: Int, size: Int) {
  require size >= 1, 0 <= a <= b, a % size == 0, b % size == 0
  claim (b - a) % size == 0, (a + size) % size == 0
  claim a == b or a + size <= b
}

pub proof fn multiples_add_up(a: Int, b: Int, size: Int) {
  require size >= 1, a >= 0, b >= 0, a % size == 0, b % size == 0
  claim (a + b) % size == 0
}

pub proof fn multiple_of_multiple(a: Int, b: Int, size: Int) {
  require size >= 1, a >= 0, b >= 1, a % b == 0, b % size == 0
  claim a % size == 0
}

pub proof fn cut_two<T: Exact>(a: [T], b: [T], size: Int) {
  require size >= 1, a.size % size == 0
  decreases a.size
  claim identical(cut(a + b, size), cut(a, size) + cut(b, size))

  if a.size > 0 { cut_two(a[size..], b, size) }
}

pub proof fn cut_size<T: Exact>(items: [T], size: Int) {
  require size >= 1
  decreases items.size
  claim (cut(items, size).size - 1) * size < items.size <= cut(items, size).size * size

  if items.size > size { cut_size(items[size..], size) }
}

pub proof fn cut_at<T: Exact>(items: [T], size: Int, at: Int) {
  require size >= 1, 0 <= at < cut(items, size).size
  decreases at
  claim 0 <= at * size < items.size
  claim identical(cut(items, size)[at], items[at * size..min(at * size + size, items.size)])

  if at > 0 { cut_at(items[size..], size, at - 1) }
}

pub proof fn join_cut(bytes: [u8], size: Int) {
  require size >= 1
  decreases bytes.size
  claim join(cut(bytes, size)) == bytes

  if bytes.size > size { join_cut(bytes[size..], size) }
}

pub proof fn cut_twice(bytes: [u8], size: Int, count: Int) {
  require size >= 1, count >= 1
  decreases bytes.size
  claim count * size >= 1
  claim cut(cut(bytes, size), count).map(parts => join(parts)) == cut(bytes, count * size)

  whole = count * size
  if bytes.size > whole {
    cut_two(bytes[..whole], bytes[whole..], size)
    cut_size(bytes[..whole], size)
    prove cut(bytes[..whole], size).size == count
    join_cut(bytes[..whole], size)
    cut_twice(bytes[whole..], size, count)
  }
}

pub spec fn flipped_if(is_flipped: Bool, bytes: [u8]) -> [u8] {
  if is_flipped { bytes.map(byte => u8(255 - byte)) } else { bytes }
}

pub proof fn flipping_reverses_order(a: [u8], b: [u8]) {
  require a.size == b.size
  decreases a.size
  claim (flipped_if(true, a) < flipped_if(true, b)) == (b < a)

  if a.size > 0 and a[0] == b[0] { flipping_reverses_order(a[1..], b[1..]) }
}
