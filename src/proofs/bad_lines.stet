part of bad_lines

// After records that end their lines, the next stretch decides whether that goes on.
pub proof fn good_lines_go_on(records: [u8], record_size: PositiveSize, start: Int, end: Int) {
  require 0 <= start <= end <= records.size, start % record_size == 0
  require has_no_bad_line(records[..start], record_size)
  claim if has_no_bad_line(records[start..end], record_size) {
    has_no_bad_line(records[..end], record_size)
  }

  claim every at in start..end {
    if is_first_bad_line(records[start..end], record_size, at - start) {
      is_first_bad_line(records, record_size, at)
    }
  }
}

pub proof fn bad_lines_are_later(before: [u8], after: [u8], record_size: PositiveSize, start: Int) {
  require 0 <= start <= before.size, start % record_size == 0, after.size == before.size
  require has_no_bad_line(before[..start], record_size), after[start..] == before[start..]
  claim spares_bad_lines(before, after, record_size)
}
