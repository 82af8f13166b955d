// The file that's being sorted. All the program's access to files is here.
import io

// `size` is the file's size when it was opened.
pub type RecordFile { file: io.File, pub readonly size: Size }

// Fails with `busy` if another sort has the file, or any program is seen to have it open to write.
pub fn RecordFile.open_to_sort(path: Path) -> RecordFile {
  check_is_file(path)
  if io.is_open_for_writing(path) == true { fail io.error(path, :busy) }

  file = io.open_to_write(path, create: false)
  file.lock(wait: 0s)
  RecordFile { size: file.size(), file }
}

// For a preview, which needs no right to write the file.
pub fn size_of(path: Path) -> Size {
  check_is_file(path)
  io.open(path).size()
}

// This comes before opening it, which would wait forever on a named pipe.
fn check_is_file(path: Path) {
  stat = io.stat(path) else fail io.error(path, :missing)
  if stat.kind is :folder { fail io.error(path, :is_folder) }
  if stat.kind is not :file { fail io.error(path, :not_file) }
}

pub fn RecordFile.read(self, at: Int, edit into: [u8]) {
  if @file.read_at(at, edit into) < into.size { fail @file.error(:changed) }
}

pub fn RecordFile.write(self, at: Int, bytes: [u8]) {
  require 0 <= at, at + bytes.size <= @size
  claim before io.File.write_at(_, start, written) { start + written.size <= @size }
  claim never uses files except [io.File.write_at]

  @file.write_at(at, bytes)
}

pub fn RecordFile.sync(self) { @file.sync() }
