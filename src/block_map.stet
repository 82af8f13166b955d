// Tracks where each block of the sort is in the file. A slot is a block-sized place in the file.

// In place of a slot, for a block that the merge has read.
pub const consumed = -1

// `slots` has each block's slot. While runs are being merged, a slot goes from there to `free` when
// it's read, and on to `merged` when it's written. Those are put back when the runs have ended.
pub type BlockMap {
  pub readonly slots: List<Int>,
  pub readonly free: List<Int>,
  pub readonly merged: List<Int>,
}
  // No slot is lost, and none is in two places.
  claim every slot in 0..@slots.size {
    @slots.count_of(slot) + @free.count_of(slot) + @merged.count_of(slot) == 1
  }
  claim every slot in @slots { slot == consumed or 0 <= slot < @slots.size }
  claim every slot in @free { 0 <= slot < @slots.size }
  claim every slot in @merged { 0 <= slot < @slots.size }
  claim @slots.count_of(consumed) == @free.size + @merged.size
  // The file's last slot is only offered when there's no other.
  claim every at in 1..@free.size { @free[at] != @slots.size - 1 }

// Every block starts at home. A merge frees a slot for each run, and one for its output block.
pub fn BlockMap.new(block_count: Size, max_runs: Size) -> BlockMap {
  require max_runs < Size.largest()
  claim result.slots == range_list(0, block_count), result.free.is_empty(), result.merged.is_empty()

  BlockMap {
    slots: List.filled_by(block_count, block => block),
    free: with_room(max_runs + 1),
    merged: with_room(block_count),
  }
}

// The list is filled first, so that the system has to find the memory now.
fn with_room(capacity: Size) -> List<Int> {
  claim result.is_empty()

  var list = List.filled(capacity, consumed)
  list.clear()
  list
}

// Notes that the block is in memory, so that its slot can be written.
pub fn BlockMap.consume(edit self, block: Int) {
  require 0 <= block < @slots.size, @slots[block] != consumed
  spec freed = (old @slots)[block]
  claim @slots == (old @slots).with_item_at(block, consumed), @merged == old @merged
  claim @free == [freed] + old @free or @free == old @free + [freed]

  slot = replace(edit @slots[block], consumed)

  // The file's last slot may be short. It's used last, for the output block that's as short.
  if slot == @slots.size - 1 { @free.insert(0, slot) } else { @free.push(slot) }
}

// Chooses the slot for the next output block. The one that was read last is near the disk's head.
pub fn BlockMap.place(edit self) -> Int {
  require not @free.is_empty()

  // Output never lands on a block that's still to be read, or on earlier output.
  claim not @slots.has(result) and not (old @merged).has(result)
  claim 0 <= result < @slots.size
  claim @slots == old @slots, @free + [result] == old @free, @merged == old @merged + [result]

  slot = @free.remove(@free.size - 1)
  @merged.push(slot)
  slot
}

// The output becomes the blocks from `first` on, in place of the runs that it was made from.
pub fn BlockMap.finish_run(edit self, first: Int) {
  require 0 <= first, first + @merged.size <= @slots.size
  spec end = first + old @merged.size
  proved require every block in first..first + @merged.size { @slots[block] == consumed }
  claim @slots == (old @slots)[..first] + old @merged + (old @slots)[end..]
  claim @merged.is_empty(), @free == old @free

  for at, slot in @merged {
    invariant every block, each in @slots {
      each == if first <= block < first + at { @merged[block - first] } else { (old @slots)[block] }
    }

    @slots[first + at] = slot
  }

  proof run_takes_its_place(old @slots, @merged, first)
  @merged.clear()
}

proof fn run_takes_its_place(slots: [Int], merged: [Int], first: Int) {
  spec end = first + merged.size

  require 0 <= first, end <= slots.size, every block in first..end { slots[block] == consumed }

  claim every slot: Int {
    (slots[..first] + merged + slots[end..]).count_of(slot)
      == slots.count_of(slot)
        + merged.count_of(slot)
        - if slot == consumed { merged.size } else { 0 }
  }
}

// Each block's slot, once the merging is over.
pub fn BlockMap.into_slots(take self) -> List<Int> {
  require @free.is_empty(), @merged.is_empty()
  claim result == old @slots
  claim every slot in 0..result.size { result.count_of(slot) == 1 }

  take @slots
}

test "output takes the slot that was read last, but saves the file's last slot for the end" {
  var map = BlockMap.new(4, 2)
  for block in [0, 2] { map.consume(block) }
  expect map.place() == 2
  for block in [1, 3] { map.consume(block) }
  expect [map.place(), map.place(), map.place()] == [1, 0, 3]
  map.finish_run(0)
  expect map.into_slots() == [2, 1, 0, 3]
}
