// Guesses whether a file is text, from a look at its start. A bad line that's found in that look
// usually means a wrong record size, so it's refused before anything has changed.
import ./bad_lines { FileKind }
import ./record_file { RecordFile }
import ./records { PositiveSize }

const look_size = 64 << 10

// The look isn't part of the plan's memory, so it reads only a little at a time.
const chunk_size = 4 << 10

// `first_line_size` counts the line's ending.
pub data EarlyBadLine { record_size: Size, first_line_size: Size }

pub EarlyBadLine is Shown {
  fn text(self) -> Text {
    "the file looks like text, and {@record_size}-byte records would cut its lines apart. "
      + "Its first line is {@first_line_size.with_noun("byte", "bytes")}, with its ending. "
      + "Check --record-size, or give --binary if the file isn't text"
  }
}

pub spec fn begins_as_text(contents: [u8]) -> Bool {
  start = contents[..min(contents.size, 65_536)]
  start.has('\n') and every byte in start { byte >= 32 or byte is '\t' | '\r' | '\n' }
}

// True if the file begins as text, and a record that's wholly in that part ends in mid-line.
pub spec fn has_early_bad_line(contents: [u8], record_size: PositiveSize) -> Bool {
  begins_as_text(contents) and any at, byte in contents[..min(contents.size, 65_536)] {
    (at + 1) % record_size == 0 and byte != '\n'
  }
}

pub fn guess(file: RecordFile, record_size: PositiveSize) -> FileKind {
  claim every contents: List<u8> {
    if file.holds(contents) {
      if succeeds {
        not has_early_bad_line(contents, record_size)
          and (result is :text) == begins_as_text(contents)
      } and if fails EarlyBadLine(_) { has_early_bad_line(contents, record_size) }
    }
  }

  end = min(file.size, look_size)
  var chunk = [u8(0); chunk_size], first_line_size: Size? = none, is_cut = false
  for at in 0..end {
    invariant every contents: List<u8> {
      if file.holds(contents) {
        (first_line_size is not none) == contents[..at].has('\n')
          and every byte in contents[..at] { byte >= 32 or byte is '\t' | '\r' | '\n' }
          and is_cut == any n in 0..at { (n + 1) % record_size == 0 and contents[n] != '\n' }
          and if at % chunk_size != 0 {
            every n in at..min(at - at % chunk_size + chunk_size, end) {
              chunk[n % chunk_size] == contents[n]
            }
          }
      }
    }

    if at % chunk_size == 0 { file.read(at, edit chunk[..min(end - at, chunk_size)]) }
    byte = chunk[at % chunk_size]
    if byte == '\n' {
      first_line_size = first_line_size else (at + 1)
    } else if byte < ' ' and byte is not '\t' | '\r' {
      return :binary
    } else if (at + 1) % record_size == 0 {
      is_cut = true
    }
  }

  size = first_line_size else return :binary
  if is_cut { fail EarlyBadLine { record_size, first_line_size: size } }
  :text
}
