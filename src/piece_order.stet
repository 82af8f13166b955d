// Puts the records of one piece in order, in memory. The records stay where they are, and an index
// of them is sorted instead.
part proofs/piece_order

import sorted
import ./records { Shape, prefix_of }

// Keys that still tie after this many rounds are compared whole, which bounds the recursion.
const max_rounds = 8

// An entry has some bytes of a record's key in its high bits, and the record's number in the low
// ones. So entries sort as plain numbers, and records with equal keys keep their order.
//
// `order` has the numbers of the records in the piece that was sorted last, by rank.
pub type Index {
  entries: List<u64>,
  number_bits: NumberBits,
  pub readonly order: ProofOnly<List<Int>>,
}
  claim @order.size <= @entries.size
  claim every rank, number in @order { number == number_in(@entries[rank], @number_bits) }

type NumberBits = Int where 0 <= it <= 56

pub const bytes_per_record = 8

pub fn Index.new(capacity: Size) -> Index {
  claim result.capacity() == capacity

  // The filler isn't zero, so that the system has to find the memory now.
  Index { entries: List.filled(capacity, u64.max_value()), number_bits: 0, order: proof_only([]) }
}

pub spec fn Index.capacity(self) -> Int { @entries.size }

// The number of the record that has this rank in the piece that was sorted last.
pub inline fn Index.record_at(self, rank: Int) -> Int {
  proved require 0 <= rank < @order.size
  claim result == @order[rank]

  number_in(@entries[rank], @number_bits)
}

pub fn Index.sort(edit self, shape: Shape, piece: [u8]) {
  require piece.size % shape.size == 0, piece.size / shape.size <= @entries.size
  claim @capacity() == (old self).capacity()

  // Each record has one rank, and their keys ascend.
  claim is_permutation(@order, range_list(0, piece.size / shape.size))
  claim every rank in 1..@order.size {
    key_of(shape, piece, @order[rank - 1]) <= key_of(shape, piece, @order[rank])
  }

  count = piece.size / shape.size
  @number_bits = u64(max(count - 1, 0)).bit_width()
  keys = Keys { shape, piece, number_bits: @number_bits }
  edit entries = @entries[..count]
  for number in 0..count {
    invariant every done in 0..number { entries[done] == done }

    entries[number] = u64(number)
  }

  prove keys.numbers(entries) == range_list(0, count)
  sort_entries(edit entries, keys, 0, 1)
  @order = proof_only(keys.numbers(entries))
}

pub spec fn key_of(shape: Shape, piece: [u8], number: Int) -> [u8] {
  opaque

  claim if 0 <= number < piece.size / shape.size { result.size == shape.key_size }

  if not 0 <= number < piece.size / shape.size { return [] }
  shape.first_key(piece[number * shape.size..(number + 1) * shape.size])
}

inline fn number_in(entry: u64, number_bits: NumberBits) -> Int {
  Int(entry & ((u64(1) << number_bits) - 1))
}

// Finds the record that an entry stands for. A key here is a record's whole sort key.
type Keys { shape: read Shape, piece: [u8], number_bits: NumberBits }

inline fn Keys.record(self, entry: u64) -> [u8] {
  proved require @has(@number(entry))
  claim result.size == @shape.size

  @shape.record(@piece, number_in(entry, @number_bits) * @shape.size)
}

// Sorts entries whose keys are known to agree on their first `known` bytes, and whose numbers
// ascend. Each round sorts by the next few bytes that tell any of them apart.
fn sort_entries(edit entries: [u64], keys: Keys, known: Int, round: Int) {
  require 1 <= round <= max_rounds + 1
  proved require keys.agree(keys.numbers(entries), known)
  decreases max_rounds + 1 - round
  claim is_permutation(keys.numbers(entries), keys.numbers(old entries))
  claim keys.ascend(keys.numbers(entries))

  if entries.size < 2 { return }

  skipped = known + shared_bytes(entries, keys, known)
  if skipped == keys.shape.key_size { return }
  if round > max_rounds { return sort_by_whole_keys(edit entries, keys, skipped) }

  sort_by_next_bytes(edit entries, keys, skipped)
  spec tagged = entries
  bits = keys.number_bits
  compared = skipped + (64 - bits) / 8
  if compared >= keys.shape.key_size {
    proof all_tags_decide(keys, tagged, skipped)
    return
  }

  var start = 0
  for end in 1..entries.size + 1 {
    invariant every i in start..entries.size { entries[i] == tagged[i] }

    // The entries from `start` tie on this round's bytes, and the ties before them are sorted.
    invariant every i in start..end - 1 { tagged[i + 1] >> bits == tagged[start] >> bits }
    invariant keys.ties_are_sorted(keys.numbers(entries), tagged, skipped, start)

    if end < entries.size and entries[end] >> bits == entries[start] >> bits { continue }
    spec before = entries
    proof ties_agree(keys, before, tagged, skipped, start, end)
    if end - start > 1 {
      sort_entries(edit entries[start..end], keys, compared, round + 1)
    }

    proof one_more_tie(keys, before, entries, tagged, skipped, start, end)
    start = end
  }

  proof sorted_ties_ascend(keys, keys.numbers(entries), tagged, skipped)
}

// Counts more bytes that all these keys have in common, as dates or padded numbers often do.
fn shared_bytes(entries: [u64], keys: Keys, known: Int) -> Int {
  proved require entries.size > 0, keys.agree(keys.numbers(entries), known)
  claim result >= 0 and keys.agree(keys.numbers(entries), known + result)

  first = keys.record(entries[0])
  var shared = keys.shape.key_size - known
  for at in 1..entries.size {
    shared = keys.shape.shared_bytes(first, keys.record(entries[at]), known, shared)
    if shared == 0 { return 0 }
  }

  shared
}

// Puts the bytes that follow the skipped ones in the entries' high bits, and sorts by those.
fn sort_by_next_bytes(edit entries: [u64], keys: Keys, skipped: Int) {
  proved require keys.agree(keys.numbers(entries), skipped)
  claim is_permutation(keys.numbers(entries), keys.numbers(old entries))
  claim keys.are_tagged(entries, skipped)

  bits = keys.number_bits
  for at in 0..entries.size {
    invariant every i in 0..at {
      entries[i] >> bits == keys.tag(keys.number(entries[i]), skipped)
    }

    prefix = keys.shape.prefix(keys.record(entries[at]), skipped)
    entries[at] = with_high_bits(entries[at], prefix, bits)
  }

  spec before = entries
  prove keys.numbers(before) == keys.numbers(old entries)
  sort_checked(edit entries, (a, b) => a < b)
  proof numbers_follow(keys, entries, before)
  proof agreement_is_kept(keys, keys.numbers(entries), keys.numbers(before), skipped)
}

inline fn with_high_bits(entry: u64, high: u64, bits: NumberBits) -> u64 {
  claim number_in(result, bits) == number_in(entry, bits) by bits
  claim result >> bits == high >> bits by bits

  (high >> bits << bits) | u64(number_in(entry, bits))
}

fn sort_by_whole_keys(edit entries: [u64], keys: Keys, skipped: Int) {
  proved require keys.agree(keys.numbers(entries), skipped)
  claim is_permutation(keys.numbers(entries), keys.numbers(old entries))
  claim keys.ascend(keys.numbers(entries))

  sort_checked(edit entries, (a, b) => keys.precedes(a, b, skipped))
  proof numbers_follow(keys, entries, old entries)
  proof agreement_is_kept(keys, keys.numbers(entries), keys.numbers(old entries), skipped)
  prove every i in 1..entries.size {
    keys.key(keys.numbers(entries)[i - 1]) <= keys.key(keys.numbers(entries)[i])
  } by {
    settled_keys_ascend(keys, entries[i - 1], entries[i], skipped)
  }
}

// The entries' high bits tie, so `a < b` compares their numbers.
fn Keys.precedes(self, a: u64, b: u64, skipped: Int) -> Bool {
  claim never panics
  claim terminates

  // Nothing fails this test, but std's sort doesn't claim to compare only the entries it's given.
  last = max(number_in(a, @number_bits), number_in(b, @number_bits))
  if last >= @piece.size / @shape.size or not 0 <= skipped <= @shape.key_size { return false }

  (x, y) = (@record(a), @record(b))
  if a < b { not @shape.is_before(y, x, skipped) } else { @shape.is_before(x, y, skipped) }
}

// std's sort is proved to lose nothing, but not to put things in order. So an insertion sort
// follows it, which is proved to, and which only makes one comparison for each entry that's in
// place.
inline fn sort_checked(edit entries: [u64], before: fn(u64, u64) -> Bool) {
  sorted.sort_unstable(edit entries, before)
  insertion_sort(edit entries, before)
}

inline fn insertion_sort(edit entries: [u64], before: fn(u64, u64) -> Bool) {
  claim is_permutation(entries, old entries)
  claim every i in 1..entries.size { is_settled(entries[i - 1], entries[i], before) }

  for next in 1..entries.size {
    var at = next
    while at > 0 and before(entries[at], entries[at - 1]) {
      invariant every i in 1..next + 1 { i == at or is_settled(entries[i - 1], entries[i], before) }
      invariant if 0 < at < next { is_settled(entries[at - 1], entries[at + 1], before) }

      entries.swap(at - 1, at)
      at -= 1
    }
  }
}

spec fn is_settled(a: u64, b: u64, before: fn(u64, u64) -> Bool) -> Bool {
  before(a, b) or not before(b, a)
}
