// The file, as the stages of the sort see it.
import ./records { Shape }

// The stages tell the device where they've got to, for the progress display.
pub type Stage = sorting_pieces | merging(pass: Int, passes: Int) | moving_home

pub fn Stage.label(self) -> Text {
  match self {
    :sorting_pieces => "Sorting pieces"
    :merging(pass, passes) => "Merging, pass {pass} of {passes}"
    :moving_home => "Moving blocks home"
  }
}

// The sort has to stop. The device knows why.
pub data Halted {}

// A read is the only place where the sort can be halted. The stage then writes back all the records
// that it holds, and fails in turn.
//
// So a write can't fail, since that would abandon the other records in memory. If the disk won't
// take one, the device remembers that, and halts the next read.
pub trait Device {
  // For proofs, the bytes that the file should hold, given all the writes so far.
  spec contents(self) -> [u8]

  // For proofs, true once a write has been tried on the disk.
  spec has_written(self) -> Bool

  // True until a write is lost, or a read returns something other than those bytes.
  spec is_faithful(self) -> Bool

  // Begins a stage that will write or leave this many bytes.
  begin(edit self, stage: Stage, bytes: Size)
    claim @contents() == (old self).contents(), @has_written() == (old self).has_written()
    claim if @is_faithful() { (old self).is_faithful() }

  read(edit self, at: Int, edit into: [u8]) fails Halted
    proved require 0 <= at, at + into.size <= @contents().size
    claim @contents() == (old self).contents(), @has_written() == (old self).has_written()
    claim if @is_faithful() { (old self).is_faithful() }
    claim if succeeds and @is_faithful() { appears_at(@contents(), into, at) }

  write(edit self, at: Int, bytes: [u8])
    proved require 0 <= at, at + bytes.size <= @contents().size
    claim @contents() == overwritten((old self).contents(), at, bytes)
    claim if (old self).has_written() { @has_written() }
    claim if @is_faithful() { (old self).is_faithful() }

  // Stands in for a write of bytes that were just read, and are already where they belong.
  leave(edit self, at: Int, size: Size)
    claim @contents() == (old self).contents(), @has_written() == (old self).has_written()
    claim if @is_faithful() { (old self).is_faithful() }
}

pub spec fn overwritten(contents: [u8], at: Int, bytes: [u8]) -> [u8] {
  claim result.size == contents.size

  if at < 0 or at + bytes.size > contents.size { return contents }
  contents[..at] + bytes + contents[at + bytes.size..]
}

// True if the file has the records that it had before, unless the disk has let it down.
pub spec fn keeps_records<D: Device>(shape: Shape, before: D, after: D) -> Bool {
  if after.is_faithful() {
    before.is_faithful() and shape.has_same_records(after.contents(), before.contents())
  }
}
