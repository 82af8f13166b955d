// Tells whether records in memory end with line feeds, as all of a text file's have to.
part proofs/line_ends

import ./lists
import ./records { PositiveSize }

// The first record that doesn't end with a line feed. Records are counted from 1.
pub data Unended { record: Size }

pub spec fn Unended.is_true_of(self, contents: [u8], record_size: PositiveSize) -> Bool {
  is_first_unended(contents, record_size, (@record - 1) * record_size)
}

// True if each of these records ends with a line feed.
pub spec fn are_ended(records: [u8], record_size: PositiveSize) -> Bool {
  every at, byte in records { (at + 1) % record_size != 0 or byte == '\n' }
}

// True if the record that begins at byte `at` is the first that doesn't.
pub spec fn is_first_unended(records: [u8], record_size: PositiveSize, at: Int) -> Bool {
  0 <= at <= records.size - record_size
    and at % record_size == 0
    and are_ended(records[..at], record_size)
    and records[at + record_size - 1] != '\n'
}

// True if `after` is as `before` was, from any record on that doesn't end with a line feed.
pub spec fn spares_bad_lines(before: [u8], after: [u8], record_size: PositiveSize) -> Bool {
  before.size == after.size and every at, byte in before {
    if (at + 1) % record_size == 0 and byte != '\n' {
      after[at + 1 - record_size..] == before[at + 1 - record_size..]
    }
  }
}

// Where the first record begins that doesn't end with a line feed.
pub fn first_unended(records: [u8], record_size: PositiveSize) -> Int? {
  proved require records.size % record_size == 0
  claim match result {
    some(at) => is_first_unended(records, record_size, at)
    none => are_ended(records, record_size)
  }

  for at in 0..records.size by record_size {
    invariant at % record_size == 0, are_ended(records[..min(at, records.size)], record_size)

    if records[at + record_size - 1] != '\n' { return at }
  }

  none
}
