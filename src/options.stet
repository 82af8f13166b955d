// The command line.
import cli
import settings { SizeBase }
import ./records { PositiveSize, Shape }

// Sorts a file of fixed-size records within the file itself, with no temporary file.
pub data Options {
  file: cli.File,
  record_size: PositiveSize,  // the size of each record, with any line ending
  key_start: Size = 0,        // how many bytes of each record come before its key
  key_size: PositiveSize?,    // the size of the key, if it isn't the rest of the record
  memory: ByteCount?,         // use at most this much, such as 64M, and not half of what's free
  preview: Bool,              // show the memory and the disk traffic, and change nothing
  binary: Bool,               // don't check that records end where lines do, if it looks like text
} where key_start + (key_size else 1) <= record_size, "the key doesn't fit in the record"

pub Options is cli.Cli {
  file as "FILE"
  record_size as "-r --record-size BYTES"
  key_start as "--key-start BYTES"
  key_size as "--key-size BYTES"
  memory as "-m --memory SIZE"
  preview as "-n --preview"
  binary as "--binary"
}

pub fn Options.shape(self) -> Shape {
  key_size = @key_size else (@record_size - @key_start)
  Shape { size: @record_size, key_start: @key_start, key_size }
}

pub data ByteCount { bytes: Int }

pub ByteCount is Shown, FromText {
  misfit = "must be a size, such as 500K, 64M or 2G"

  fn text(self) -> Text { "{@bytes}" }
  fn read(text: Str) -> ByteCount? { ByteCount { bytes: try SizeBase.binary.parse_size(text) } }
}
