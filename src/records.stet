// What a record looks like, and how two records are ordered.
part proofs/records

import ./lists { cut, join }

pub type PositiveSize = Int where 1 <= it <= Size.largest(), "must be from 1 to 2^56"

// Records are ordered by their keys, which are compared as unsigned bytes.
pub data Shape { size: PositiveSize, key_start: Size, key_size: PositiveSize }
  where key_start + key_size <= size

// The key of the record that begins at byte `at`, without its first `skipped` bytes.
pub inline fn Shape.key(self, records: [u8], at: Int, skipped: Int = 0) -> [u8] {
  records[at + @key_start + skipped..at + @key_start + @key_size]
}

// The first eight bytes of a key as a number, padded with zeros. Keys of one size are in the order
// of their prefixes wherever those differ, so most comparisons never look at a record.
pub inline fn prefix(key: [u8]) -> u64 {
  claim result == prefix_of(key)

  if key.size >= 8 { key.load_be64(0) } else { key.load_le64_padded().swap_bytes() }
}

pub spec fn prefix_of(key: [u8]) -> Int {
  opaque

  claim 0 <= result <= u64.max_value()

  big_endian(padded(key))
}

spec fn padded(key: [u8]) -> [u8] {
  claim result.size == 8

  if key.size >= 8 { key[..8] } else { key + repeated_byte(0, 8 - key.size) }
}

// The rest of this file has the words in which the sort's rules are claimed.

// True if these bytes are a whole number of records.
pub spec fn Shape.is_whole(self, bytes: [u8]) -> Bool { bytes.size % @size == 0 }

// How many times the record is among these.
pub spec fn Shape.copies(self, bytes: [u8], record: List<u8>) -> Int {
  opaque

  cut(bytes, @size).count_of(record)
}

pub spec fn Shape.copies_in(self, parts: [List<u8>], record: List<u8>) -> Int {
  parts.sum(part => @copies(part, record))
}

pub spec fn Shape.has_same_records(self, a: [u8], b: [u8]) -> Bool {
  a.size == b.size and every record: List<u8> { @copies(a, record) == @copies(b, record) }
}

pub spec fn Shape.first_key(self, bytes: [u8]) -> [u8] {
  if bytes.size < @size { [] } else { bytes[@key_start..@key_start + @key_size] }
}

// True if no record's key is greater than the next one's.
pub spec fn Shape.is_in_order(self, bytes: [u8]) -> Bool {
  decreases bytes.size

  if bytes.size < 2 * @size { return true }
  @first_key(bytes) <= @first_key(bytes[@size..]) and @is_in_order(bytes[@size..])
}

// True if each stretch of this many blocks is in order by itself.
pub spec fn Shape.is_in_runs(self, blocks: [List<u8>], run_blocks: Int) -> Bool {
  opaque

  run_blocks >= 1 and every run in cut(blocks, run_blocks) { @is_in_order(join(run)) }
}

expect Shape { size: 4, key_start: 1, key_size: 2 }.key("abcdefgh", 4) == "fg".bytes
expect prefix([1, 2]) == 0x0102_0000_0000_0000
expect prefix([1, 2, 3, 4, 5, 6, 7, 8, 9]) == 0x0102_0304_0506_0708
