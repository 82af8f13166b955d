// A bad line is a record of a text file that doesn't end with a line feed. Moving it would pull a
// line apart. This finds them among the records in memory.
part proofs/bad_lines

import ./lists
import ./records { PositiveSize }

// Only text can have bad lines. file_kind.stet guesses which a file is, but the stages can't import
// that, since their `must not panic` would then cover the opening of the file too.
pub type FileKind = text | binary

// A file's first bad line. Records are counted from 1.
pub data BadLine { record: Size }

pub spec fn BadLine.is_true_of(self, contents: [u8], record_size: PositiveSize) -> Bool {
  is_first_bad_line(contents, record_size, (@record - 1) * record_size)
}

pub spec fn has_no_bad_line(records: [u8], record_size: PositiveSize) -> Bool {
  every at, byte in records { (at + 1) % record_size != 0 or byte == '\n' }
}

// True if the record that begins at byte `at` is the first bad line.
pub spec fn is_first_bad_line(records: [u8], record_size: PositiveSize, at: Int) -> Bool {
  0 <= at <= records.size - record_size
    and at % record_size == 0
    and has_no_bad_line(records[..at], record_size)
    and records[at + record_size - 1] != '\n'
}

// True if `after` is as `before` was, from any bad line on.
pub spec fn spares_bad_lines(before: [u8], after: [u8], record_size: PositiveSize) -> Bool {
  before.size == after.size and every at, byte in before {
    if (at + 1) % record_size == 0 and byte != '\n' {
      after[at + 1 - record_size..] == before[at + 1 - record_size..]
    }
  }
}

// The byte at which the first bad line begins.
pub fn first_bad_line(records: [u8], record_size: PositiveSize) -> Int? {
  proved require records.size % record_size == 0
  claim match result {
    some(at) => is_first_bad_line(records, record_size, at)
    none => has_no_bad_line(records, record_size)
  }

  for at in 0..records.size by record_size {
    invariant at % record_size == 0, has_no_bad_line(records[..min(at, records.size)], record_size)

    if records[at + record_size - 1] != '\n' { return at }
  }

  none
}
