// Looks at the start of a file, to notice a record size that would cut lines of text apart.
import ./records { PositiveSize }

// True if the file begins as text, and a record that's wholly in that part ends in mid-line.
pub spec fn are_cut(contents: [u8], record_size: PositiveSize) -> Bool {
  start = contents[..min(contents.size, 65_536)]
  start.has('\n')
    and every byte in start { byte >= 32 or byte is '\t' | '\r' | '\n' }
    and any at, byte in start { (at + 1) % record_size == 0 and byte != '\n' }
}
