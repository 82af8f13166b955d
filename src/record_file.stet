// The file that's being sorted or checked. All the program's access to files is here.
import file_details
import io
import system { Disk }
import unix { FileInfo, Metadata, Process }
import ./records { PositiveSize }

// `size` is the file's size when it was opened. `unstored` is how many of its bytes take no room on
// the disk, because it's sparse or compressed. They may once they've been written.
//
// A sync through a handle that can write makes the runtime print a line of its own if the file has
// been removed. So a sort syncs through `read_only`, and looks for a removal itself.
pub type RecordFile {
  file: io.File,
  read_only: io.File? = none,
  counts_links: Bool,  // Some file systems always say that a file has none.
  pub readonly size: Size,
  pub readonly unstored: Int,
}

// Why writes over the file's own bytes would fail partway through the sort.
pub type Unwritable = no_room(needed: Int, free: Int) | over_size_limit(Int)

pub Unwritable is Shown {
  fn text(self) -> Text {
    match self {
      :no_room(needed, free) =>
        "the file is sparse or compressed, so sorting it may take {needed} more bytes of disk, "
          + "and only {free} are free"
      :over_size_limit(limit) =>
        "this process may not write past byte {limit} of a file (see ulimit -f)"
    }
  }
}

// Another program has changed the file's size since it was opened.
pub data Resized {}

pub Resized is Shown {
  fn text(self) -> Text { "another program changed the file's size" }
}

pub data PartialRecord { file_size: Size, record_size: Size }

pub PartialRecord is Shown {
  fn text(self) -> Text {
    "the file's {@file_size} bytes aren't a whole number of {@record_size}-byte records"
  }
}

// Fails with `busy` if another sort has the file, or any program is seen to have it open to write.
pub fn RecordFile.open_to_sort(path: Path) -> RecordFile {
  check_is_file(path)

  // The system can't tell for a link itself. This one is the user's own choice, so it's followed.
  if io.is_open_for_writing(file_details.resolve_link(path)) == true { fail io.error(path, :busy) }

  file = io.open_to_write(path, create: false)
  file.lock(wait: 0s)
  read_only = io.open(path)
  if not metadata_of(read_only).is_same_file(metadata_of(file)) { fail io.error(path, :changed) }

  var opened = measure(file)
  opened.read_only = read_only
  writable(opened)
}

// A preview needs no right to write the file, but it's refused where a sort couldn't finish.
pub fn RecordFile.open_to_preview(path: Path) -> RecordFile {
  writable(RecordFile.open_to_read(path))
}

pub fn RecordFile.open_to_read(path: Path) -> RecordFile {
  check_is_file(path)
  measure(io.open(path))
}

fn measure(take file: io.File) -> RecordFile {
  claim if succeeds { io.File.size returned result.size }

  size = file.size()
  metadata = metadata_of(file)
  unstored = max(size - metadata.blocks * 512, 0)
  RecordFile { file, counts_links: metadata.links > 0, size, unstored }
}

fn metadata_of(file: io.File) -> Metadata {
  match FileInfo.stat_of(file.handle) {
    :ok(metadata) => metadata
    :failed(reason) => fail file.error(reason)
  }
}

fn writable(take opened: RecordFile) -> RecordFile {
  // Some file systems don't say what's free. If one fills up, the sort waits for room.
  if Disk.free_space(opened.file.handle) is :ok(free) and opened.unstored > free {
    fail Unwritable.no_room(opened.unstored, free)
  }

  if Process.resource_limit(:file_size) is :ok(limit, _) and opened.size > limit {
    fail Unwritable.over_size_limit(limit)
  }

  opened
}

// This comes before opening it, which would wait forever on a named pipe.
fn check_is_file(path: Path) {
  stat = io.stat(path) else fail io.error(path, :missing)
  if stat.kind is :folder { fail io.error(path, :is_folder) }
  if stat.kind is not :file { fail io.error(path, :not_file) }
}

pub fn RecordFile.check_whole_records(self, record_size: PositiveSize) {
  claim succeeds == (@size % record_size == 0)

  if @size % record_size != 0 { fail PartialRecord { file_size: @size, record_size } }
}

pub fn RecordFile.read(self, at: Int, edit into: [u8]) {
  if @file.read_at(at, edit into) < into.size { fail Resized {} }
}

// For proofs, true if all that's been seen of the file so far agrees with `contents`.
pub spec fn RecordFile.holds(self, contents: [u8]) -> Bool {
  contents.size == @size and io.holds(@file.name, contents)
}

// If the file has been resized, this fails. But once a write has been tried, it still writes bytes
// that the file has room for, since they may be the only copy of their records.
pub fn RecordFile.write(self, at: Int, bytes: [u8], edit has_tried: Bool) {
  require 0 <= at, at + bytes.size <= @size
  proved require 0 <= at, at + bytes.size <= @size
  claim before io.File.write_at(_, start, written) { start + written.size <= @size }
  claim never uses files except [io.File.size, io.File.write_at]
  claim has_tried == (old has_tried or io.File.write_at called)

  // Another program may have cut the file short, and a write past its end would make it grow.
  claim before io.File.write_at(_, start, written) {
    last io.File.size returned size_now and start + written.size <= size_now
  }

  size_now = @file.size()
  if size_now == @size or (has_tried and at + bytes.size <= size_now) {
    has_tried = true
    @file.write_at(at, bytes)
  }

  if size_now != @size { fail Resized {} }
}

// If the sync itself fails, the file is closed.
pub fn RecordFile.sync(self) {
  syncer = @read_only else @file
  syncer.sync() catch e {
    // If they were only dropped, the runtime would report the failure again, in a line of its own.
    _ = Disk.close(syncer.handle)
    _ = Disk.close(@file.handle)
    fail e
  }

  if @counts_links and metadata_of(@file).links == 0 { fail @file.error(:missing) }
  @check_size()
}

pub fn RecordFile.check_size(self) {
  if @file.size() != @size { fail Resized {} }
}
