// The file, as the stages of the sort see it.

// The stages tell the device where they've got to, for the progress display.
pub type Stage = sorting_pieces | merging(pass: Int, passes: Int) | moving_home

// The sort has to stop. The device knows why.
pub data Halted {}

// A read is the only place where the sort can be halted. The stage then writes back all the records
// that it holds, and fails in turn.
//
// So a write can't fail, since that would abandon the other records in memory. If the disk won't
// take one, the device remembers that, and halts the next read.
pub trait Device {
  // Begins a stage that will write this many bytes.
  begin(edit self, stage: Stage, bytes: Int)
  read(edit self, at: Int, edit into: [u8]) fails Halted
  write(edit self, at: Int, bytes: [u8])
}
