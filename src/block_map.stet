// Tracks where each block of the sort is in the file. A slot is a block-sized place in the file.

// In place of a slot, for a block that the merge has read.
const consumed = -1

// `slots` has each block's slot. While runs are being merged, a slot goes from there to `free` when
// it's read, and on to `merged` when it's written. Those are put back when the runs have ended.
pub type BlockMap { slots: List<Int>, free: List<Int>, merged: List<Int> }
  // No slot is lost, and none is in two places.
  claim every slot in 0..@slots.size {
    @slots.count_of(slot) + @free.count_of(slot) + @merged.count_of(slot) == 1
  }
  claim every slot in @slots { slot == consumed or 0 <= slot < @slots.size }
  claim every slot in @free { 0 <= slot < @slots.size }
  claim every slot in @merged { 0 <= slot < @slots.size }

// Every block starts at home. A merge frees a slot for each run, and one for its output block.
pub fn BlockMap.new(block_count: Size, max_runs: Size) -> BlockMap {
  BlockMap {
    slots: List.filled_by(block_count, block => block),
    free: with_room(max_runs + 1),
    merged: with_room(block_count),
  }
}

// The list is filled first, so that the system has to find the memory now.
fn with_room(capacity: Size) -> List<Int> {
  claim result.is_empty()

  var list = List.filled(capacity, consumed)
  list.clear()
  list
}

pub fn BlockMap.slot_of(self, block: Int) -> Int {
  require 0 <= block < @slots.size, @slots[block] != consumed

  @slots[block]
}

// Notes that the block is in memory, so that its slot can be written.
pub fn BlockMap.consume(edit self, block: Int) {
  require 0 <= block < @slots.size, @slots[block] != consumed

  slot = replace(edit @slots[block], consumed)

  // The file's last slot may be short. It's used last, for the output block that's as short.
  if slot == @slots.size - 1 { @free.insert(0, slot) } else { @free.push(slot) }
}

// Chooses the slot for the next output block. The one that was read last is near the disk's head,
// and it leaves the blocks of a file that was already in order at home.
pub fn BlockMap.place(edit self) -> Int {
  require not @free.is_empty()

  // Output never lands on a block that's still to be read, or on earlier output.
  claim not @slots.has(result) and not (old @merged).has(result)
  claim 0 <= result < @slots.size

  slot = @free.remove(@free.size - 1)
  @merged.push(slot)
  slot
}

// The output becomes the blocks from `first` on, in place of the runs that it was made from.
pub fn BlockMap.finish_run(edit self, first: Int) {
  require 0 <= first, first + @merged.size <= @slots.size

  while @merged.pop() is some(slot) {
    block = first + @merged.size
    if @slots[block] != consumed { panic("a merge ended before it had read all its blocks") }
    @slots[block] = slot
  }
}

// Each block's slot, once the merging is over.
pub fn BlockMap.into_slots(take self) -> List<Int> {
  require @free.is_empty(), @merged.is_empty()
  claim result == old @slots
  claim every slot in 0..result.size { result.count_of(slot) == 1 }

  take @slots
}

test "output takes the slot that was read last, but saves the file's last slot for the end" {
  var map = BlockMap.new(4, 2)
  for block in [0, 2] { map.consume(block) }
  expect map.place() == 2
  for block in [1, 3] { map.consume(block) }
  expect [map.place(), map.place(), map.place()] == [1, 0, 3]
  map.finish_run(0)
  expect map.into_slots() == [2, 1, 0, 3]
}
