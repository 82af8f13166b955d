// Puts the records of one piece in order, in memory. The records stay where they are, and an index
// of them is sorted instead.
import sorted
import ./records { Shape, prefix }

// Keys that still tie after this many rounds are compared whole, which bounds the recursion.
const max_rounds = 8

// An entry has some bytes of a record's key in its high bits, and the record's number in the low
// ones. So entries sort as plain numbers, and records with equal keys keep their order.
pub type Index { entries: List<u64>, number_bits: NumberBits }

type NumberBits = Int where 0 <= it <= 56

pub const bytes_per_record = 8

pub fn Index.new(capacity: Size) -> Index {
  // The filler isn't zero, so that the system has to find the memory now.
  Index { entries: List.filled(capacity, u64.max_value()), number_bits: 0 }
}

// The number of the record that has this rank in the piece that was sorted last.
pub inline fn Index.record_at(self, rank: Int) -> Int { number_in(@entries[rank], @number_bits) }

pub fn Index.sort(edit self, shape: Shape, piece: [u8]) {
  require piece.size % shape.size == 0, piece.size / shape.size <= @entries.size

  count = piece.size / shape.size
  @number_bits = u64(max(count - 1, 0)).bit_width()
  for number in 0..count { @entries[number] = u64(number) }
  sort_entries(edit @entries[..count], Keys { shape, piece, number_bits: @number_bits }, 0, 1)
}

inline fn number_in(entry: u64, number_bits: NumberBits) -> Int {
  Int(entry & ((u64(1) << number_bits) - 1))
}

// Finds the key that an entry stands for.
type Keys { shape: Shape, piece: [u8], number_bits: NumberBits }

inline fn Keys.of(self, entry: u64, skipped: Int) -> [u8] {
  @shape.key(@piece, number_in(entry, @number_bits) * @shape.size, skipped)
}

// Sorts entries whose keys are known to agree on their first `known` bytes, and whose numbers
// ascend. Each round sorts by the next few bytes that tell any of them apart.
fn sort_entries(edit entries: [u64], keys: Keys, known: Int, round: Int) {
  if entries.size < 2 { return }

  skipped = known + shared_bytes(entries, keys, known)
  if skipped == keys.shape.key_size { return }
  if round > max_rounds { return sort_by_whole_keys(edit entries, keys, skipped) }

  bits = keys.number_bits
  for edit entry in entries {
    entry = (prefix(keys.of(entry, skipped)) >> bits << bits) | u64(number_in(entry, bits))
  }

  sorted.sort_unstable(edit entries, (a, b) => a < b)

  compared = skipped + (64 - bits) / 8
  if compared >= keys.shape.key_size { return }

  var start = 0
  for end in 1..=entries.size {
    if end < entries.size and entries[end] >> bits == entries[start] >> bits { continue }
    if end - start > 1 {
      sort_entries(edit entries[start..end], keys, compared, round + 1)
    }

    start = end
  }
}

// How many more bytes all these keys have in common, as dates or padded numbers often do.
fn shared_bytes(entries: [u64], keys: Keys, known: Int) -> Int {
  first = keys.of(entries[0], known)
  var shared = first.size
  for entry in entries[1..] {
    shared = first[..shared].common_prefix(keys.of(entry, known)).size
    if shared == 0 { break }
  }

  shared
}

fn sort_by_whole_keys(edit entries: [u64], keys: Keys, skipped: Int) {
  // The entries' high bits tie, so `a < b` compares their numbers.
  sorted.sort_unstable(edit entries, (a, b) => {
    if a < b {
      keys.of(a, skipped) <= keys.of(b, skipped)
    } else {
      keys.of(a, skipped) < keys.of(b, skipped)
    }
  })
}
