// What a record looks like, and how two records are ordered.

pub type PositiveSize = Int where 1 <= it <= Size.largest(), "must be from 1 to 2^56"

// Records are ordered by their keys, which are compared as unsigned bytes.
pub data Shape { size: PositiveSize, key_start: Size, key_size: PositiveSize }
  where key_start + key_size <= size

// The key of the record that begins at byte `at`, without its first `skipped` bytes.
pub inline fn Shape.key(self, records: [u8], at: Int, skipped: Int = 0) -> [u8] {
  records[at + @key_start + skipped..at + @key_start + @key_size]
}

// The first eight bytes of a key as a number, padded with zeros. Keys of one size are in the order
// of their prefixes wherever those differ, so most comparisons never look at a record.
pub inline fn prefix(key: [u8]) -> u64 {
  if key.size >= 8 { key.load_be64(0) } else { key.load_le64_padded().swap_bytes() }
}

expect Shape { size: 4, key_start: 1, key_size: 2 }.key("abcdefgh", 4) == "fg".bytes
expect prefix([1, 2]) == 0x0102_0000_0000_0000
expect prefix([1, 2, 3, 4, 5, 6, 7, 8, 9]) == 0x0102_0304_0506_0708
