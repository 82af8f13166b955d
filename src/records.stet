// What a record looks like, and how two records are ordered.
part proofs/records

import ./keys { Key, Order, max_keys }
import ./lists { cut, join }

// Where sort keys have to be worked out, a search for shared bytes goes no further than this.
const window_size = 64

pub type PositiveSize = Int where 1 <= it <= Size.largest(), "must be from 1 to 2^56"

// Records are ordered by their sort keys, as unsigned bytes. A record's sort key is the codes of
// all the `keys`, end to end, and has `key_size` bytes.
//
// With a single key that has no words, that's just a part of the record, which is read in place
// from `plain_start`.
pub type Shape {
  pub readonly size: PositiveSize,
  pub readonly keys: List<Key>,
  pub readonly key_size: SortKeySize,
  plain_start: Size?,
} where plain_start is none or (plain_start else 0) + key_size <= size
  claim are_keys_for(@keys, @size), @key_size == code_size(@keys)
  claim if @plain_start is some(start) { @keys == [Key { start, size: @key_size }] }

type SortKeySize = Int where 1 <= it <= max_keys * Size.largest()

pub fn Shape.new(size: PositiveSize, take keys: List<Key>) -> Shape {
  require 1 <= keys.size <= max_keys, keys.all(key => key.fits(size))
  claim result.size == size, result.keys == keys

  key_size = keys.sum(key => key.code_size())
  plain_start = if keys is [only] and only.kind is :bytes and not only.is_descending {
    some(only.start)
  } else {
    none
  }

  Shape { size, keys, key_size, plain_start }
}

// The record that begins at byte `at`.
pub inline fn Shape.record(self, records: [u8], at: Int) -> [u8] { records[at..at + @size] }

// The prefix of the record's sort key, without its first `skipped` bytes.
pub inline fn Shape.prefix(self, record: [u8], skipped: Int = 0) -> u64 {
  proved require record.size == @size, 0 <= skipped <= @key_size
  claim result == prefix_of(@first_key(record)[skipped..])

  start = @plain_start else return @coded_prefix(record, skipped)
  prefix(record[start + skipped..start + @key_size])
}

fn Shape.coded_prefix(self, record: [u8], skipped: Int) -> u64 {
  proved require record.size == @size, 0 <= skipped <= @key_size
  claim result == prefix_of(@first_key(record)[skipped..])

  var bytes = [u8(0); 8]
  copy_codes(@keys, record, skipped, edit bytes[..min(@key_size - skipped, 8)])
  prefix(bytes)
}

// Counts bytes that two records' sort keys share, from `skipped` on, and at most `limit` of them.
pub inline fn Shape.shared_bytes(self, a: [u8], b: [u8], skipped: Int, limit: Int) -> Int {
  proved require a.size == @size, b.size == @size, 0 <= skipped, 0 <= limit <= @key_size - skipped
  claim 0 <= result <= limit
  claim every at in skipped..skipped + result { @first_key(a)[at] == @first_key(b)[at] }

  start = @plain_start else return @coded_shared_bytes(a, b, skipped, limit)
  from = start + skipped
  a[from..from + limit].common_prefix(b[from..from + limit]).size
}

fn Shape.coded_shared_bytes(self, a: [u8], b: [u8], skipped: Int, limit: Int) -> Int {
  proved require a.size == @size, b.size == @size, 0 <= skipped, 0 <= limit <= @key_size - skipped
  claim 0 <= result <= limit
  claim every at in skipped..skipped + result { @first_key(a)[at] == @first_key(b)[at] }

  var x = [u8(0); window_size], y = [u8(0); window_size]
  size = min(limit, window_size)
  copy_codes(@keys, a, skipped, edit x[..size])
  copy_codes(@keys, b, skipped, edit y[..size])
  prove every at in skipped..skipped + size {
    x[at - skipped] == @first_key(a)[at] and y[at - skipped] == @first_key(b)[at]
  }

  x[..size].common_prefix(y[..size]).size
}

// True if record `a` belongs before `b`. Their sort keys are known to agree on `known` bytes.
pub inline fn Shape.is_before(self, a: [u8], b: [u8], known: Int = 0) -> Bool {
  proved require a.size == @size, b.size == @size, 0 <= known <= @key_size
  claim if @first_key(a)[..known] == @first_key(b)[..known] {
    result == (@first_key(a) < @first_key(b))
  }

  start = @plain_start else return compare(@keys, a, b) is :before

  // Both sort keys are in the records as they stand, so the bytes after the known ones decide.
  proof plain_key_is_in_place(self, a)
  proof plain_key_is_in_place(self, b)
  proof if @first_key(a)[..known] == @first_key(b)[..known] {
    less_past(@first_key(a), @first_key(b), known)
  }

  a[start + known..start + @key_size] < b[start + known..start + @key_size]
}

// Fills `into` from the keys' codes, leaving out the first `skipped` bytes.
fn copy_codes(keys: [Key], record: [u8], skipped: Int, edit into: [u8]) {
  proved require are_keys_for(keys, record.size), 0 <= skipped
  proved require skipped + into.size <= code_size(keys)
  claim into == codes(keys, record)[skipped..skipped + into.size]

  var to_skip = skipped, filled = 0
  for position, key in keys {
    spec passed = code_size(keys[..position])

    invariant to_skip == max(skipped - passed, 0)
    invariant filled == min(max(passed - skipped, 0), into.size)
    invariant into[..filled] == codes(keys, record)[skipped..skipped + filled]

    proof one_more_code(keys, position, record)
    if filled == into.size { return }
    size = min(key.code_size() - to_skip, into.size - filled)
    if size > 0 {
      key.copy_code(record, to_skip, edit into[filled..filled + size])
      filled += size
    }

    to_skip = max(to_skip - key.code_size(), 0)
  }
}

fn compare(keys: [Key], a: [u8], b: [u8]) -> Order {
  proved require are_keys_for(keys, a.size), b.size == a.size
  claim (result is :before) == (codes(keys, a) < codes(keys, b))

  for position, key in keys {
    invariant (codes(keys, a) < codes(keys, b))
      == (codes(keys[position..], a) < codes(keys[position..], b))

    order = key.compare(a, b)
    if order is not :tie { return order }
  }

  :tie
}

// The first eight bytes of a key as a number, padded with zeros. Keys of one size are in the order
// of their prefixes wherever those differ, so most comparisons never look at a record.
inline fn prefix(key: [u8]) -> u64 {
  claim result == prefix_of(key)

  if key.size >= 8 { key.load_be64(0) } else { key.load_le64_padded().swap_bytes() }
}

pub spec fn prefix_of(key: [u8]) -> Int {
  opaque

  claim 0 <= result <= u64.max_value()

  big_endian(padded(key))
}

spec fn padded(key: [u8]) -> [u8] {
  claim result.size == 8

  if key.size >= 8 { key[..8] } else { key + repeated_byte(0, 8 - key.size) }
}

// The rest of this file has the words in which the sort's rules are claimed.

// True if these bytes are a whole number of records.
pub spec fn Shape.is_whole(self, bytes: [u8]) -> Bool { bytes.size % @size == 0 }

// How many times the record is among these.
pub spec fn Shape.copies(self, bytes: [u8], record: List<u8>) -> Int {
  opaque

  cut(bytes, @size).count_of(record)
}

pub spec fn Shape.copies_in(self, parts: [List<u8>], record: List<u8>) -> Int {
  parts.sum(part => @copies(part, record))
}

pub spec fn Shape.has_same_records(self, a: [u8], b: [u8]) -> Bool {
  a.size == b.size and every record: List<u8> { @copies(a, record) == @copies(b, record) }
}

spec fn are_keys_for(keys: [Key], record_size: Int) -> Bool {
  opaque

  keys.size <= max_keys and every key in keys { key.start + key.size <= record_size }
}

spec fn code_size(keys: [Key]) -> Int {
  opaque

  keys.sum(key => key.code_size())
}

spec fn codes(keys: [Key], record: [u8]) -> [u8] {
  opaque

  claim result.size == code_size(keys) by { codes_add_up(keys, record) }

  keys.flat_map(key => key.code(record))
}

// The sort key of the first of these records.
pub spec fn Shape.first_key(self, bytes: [u8]) -> [u8] {
  claim result.size == if bytes.size < @size { 0 } else { @key_size }

  if bytes.size < @size { [] } else { codes(@keys, bytes[..@size]) }
}

// The first key decides, and each later one breaks the ties that are left.
pub spec fn belongs_before(keys: [Key], a: [u8], b: [u8]) -> Bool {
  opaque

  key = keys.first() else return false
  key.puts_before(a, b) or (not key.puts_before(b, a) and belongs_before(keys[1..], a, b))
}

// True if no record belongs before the previous one.
pub spec fn Shape.is_in_order(self, bytes: [u8]) -> Bool {
  decreases bytes.size

  if bytes.size < 2 * @size { return true }
  not belongs_before(@keys, bytes[@size..2 * @size], bytes[..@size])
    and @is_in_order(bytes[@size..])
}

// True if each stretch of this many blocks is in order by itself.
pub spec fn Shape.is_in_runs(self, blocks: [List<u8>], run_blocks: Int) -> Bool {
  opaque

  run_blocks >= 1 and every run in cut(blocks, run_blocks) { @is_in_order(join(run)) }
}

expect Shape(4, [Key { start: 1, size: 2 }]).prefix("efgh") == prefix("fg")

expect Shape(4, [Key { start: 2, size: 2 }, Key { start: 0, size: 3 }]).prefix("efgh", 1)
  == prefix("hefg")

expect prefix([1, 2]) == 0x0102_0000_0000_0000
expect prefix([1, 2, 3, 4, 5, 6, 7, 8, 9]) == 0x0102_0304_0506_0708
