// The command line.
import cli
import settings { SizeBase }
import ./keys { Key, max_keys }
import ./records { PositiveSize, Shape }

// Sorts a file of fixed-size records within the file itself, with no temporary file.
pub data Options {
  file: cli.File,
  record_size: PositiveSize,  // the size of each record, with any line ending
  // sort by these bytes, from 0, with :desc, :nocase or :number. Later keys break ties
  keys: List<Key>,
  key_start: Size?,         // for a single key, how many bytes of each record come before it
  key_size: PositiveSize?,  // the size of that key, if it isn't the rest of the record
  memory: ByteCount?,       // use at most this much, such as 64M, and not half of what's free
  preview: Bool,            // show the memory and the disk traffic, and change nothing
  check: Bool,              // say whether the file is in order, and change nothing
  binary: Bool,             // don't check that records end where lines do, if it looks like text
}
  where keys.is_empty() or (key_start is none and key_size is none),
    "--key can't be given with --key-start or --key-size",
    keys.size <= max_keys, "at most 16 keys can be given",
    keys.all(key => key.fits(record_size)), "a key doesn't fit in the record",
    (key_start else 0) + (key_size else 1) <= record_size, "the key doesn't fit in the record",
    not (check and preview), "--check can't be given with --preview"

pub Options is cli.Cli {
  file as "FILE"
  record_size as "-r --record-size BYTES"
  keys as "-k --key START:SIZE"
  key_start as "--key-start BYTES"
  key_size as "--key-size BYTES"
  memory as "-m --memory SIZE"
  preview as "-n --preview"
  check as "--check"
  binary as "--binary"
}

pub fn Options.shape(self) -> Shape {
  if not @keys.is_empty() { return Shape(@record_size, @keys) }

  start = @key_start else 0
  Shape(@record_size, [Key { start, size: @key_size else (@record_size - start) }])
}

pub data ByteCount { bytes: Int }

pub ByteCount is Shown, FromText {
  misfit = "must be a size, such as 500K, 64M or 2G"

  fn text(self) -> Text { "{@bytes}" }
  fn read(text: Str) -> ByteCount? { ByteCount { bytes: try SizeBase.binary.parse_size(text) } }
}
