// Reads and writes the file through the block map. The merge uses nothing else, so the map can't be
// told something other than what happened.
part proofs/mapped

import ./block_map { BlockMap, consumed }
import ./device { Device }
import ./lists { join }
import ./plan { Plan }
import ./records
import ./slots

// For proofs, what the file holds. `unread` has each block, which is empty once it has been read.
// `written` has the output so far, and `room` is the bytes in the free slots.
pub spec data View { unread: List<List<u8>>, written: List<List<u8>>, room: Int }

pub spec fn view(plan: Plan, map: BlockMap, contents: [u8]) -> View {
  opaque

  View {
    unread: blocks_in(map.slots, plan.blocks(contents)),
    written: blocks_in(map.merged, plan.blocks(contents)),
    room: map.free.sum(slot => plan.block_bytes(slot)),
  }
}

pub spec fn blocks_in(chosen: [Int], blocks: [List<u8>]) -> [List<u8>] {
  chosen.map(slot => blocks.get(slot) else [])
}

// True if the map is of this file, and each unread block is in a slot of its own size.
pub spec fn fits(plan: Plan, map: BlockMap, contents: [u8]) -> Bool {
  contents.size == plan.file_size
    and map.slots.size == plan.block_count()
    and every block, slot in map.slots {
      slot == consumed or plan.block_bytes(slot) == plan.block_bytes(block)
    }
}

// True between merges, when every block is in the file.
pub spec fn is_at_rest(plan: Plan, map: BlockMap, contents: [u8]) -> Bool {
  fits(plan, map, contents) and map.free.is_empty() and map.merged.is_empty()
}

pub spec fn View.after_reading(self, block: Int) -> View {
  require 0 <= block < @unread.size

  View { ..self, unread: @unread.with_item_at(block, []), room: @room + @unread[block].size }
}

pub spec fn View.after_writing(self, bytes: [u8]) -> View {
  View { ..self, written: @written + [bytes], room: @room - bytes.size }
}

// True if a merge has read just the blocks from `first` to `end`, and has filled their slots.
pub spec fn View.has_merged(self, plan: Plan, first: Int, end: Int) -> Bool {
  0 <= first <= end <= @unread.size
    and @room == 0
    and (every block, bytes in @unread { (bytes.size == 0) == (first <= block < end) })
    and every at in 0..@written.size - 1 { @written[at].size == plan.block_size }
}

// Reads a block, and frees its slot.
pub fn read<D: Device>(
  edit device: D,
  edit map: BlockMap,
  plan: Plan,
  block: Int,
  edit into: [u8],
) {
  spec was = view(plan, old map, (old device).contents())
  proved require fits(plan, map, device.contents())
  proved require 0 <= block < was.unread.size, was.unread[block].size > 0
  proved require into.size == plan.block_bytes(block)
  claim fits(plan, map, device.contents())
  claim view(plan, map, device.contents()) == if succeeds { was.after_reading(block) } else { was }
  claim if device.is_faithful() { (old device).is_faithful() }
  claim if succeeds and device.is_faithful() { into == was.unread[block] }

  slots.read(edit device, plan, map.slots[block], edit into)
  spec before = map
  map.consume(block)
  proof reading_frees_slot(plan, before, map, device.contents(), block)
}

// Writes the next output block into a free slot. It has to be full, unless it takes all the room.
pub fn write<D: Device>(edit device: D, edit map: BlockMap, plan: Plan, bytes: [u8]) {
  spec was = view(plan, old map, (old device).contents())
  proved require fits(plan, map, device.contents())
  proved require bytes.size > 0, bytes.size == min(plan.block_size, was.room)
  claim fits(plan, map, device.contents())
  claim view(plan, map, device.contents()) == was.after_writing(bytes)
  claim if device.is_faithful() { (old device).is_faithful() }

  proof next_slot_fits(plan, map, device.contents())
  slot = map.place()
  slots.write(edit device, plan, slot, bytes)
  proof writing_fills_slot(
    plan,
    old map,
    map,
    (old device).contents(),
    device.contents(),
    slot,
    bytes,
  )
}

// The output takes the place of the blocks that it was made from.
pub fn finish_run(
  edit map: BlockMap,
  plan: Plan,
  first: Int,
  end: ProofOnly<Int>,
  contents: ProofOnly<List<u8>>,
) {
  spec was = view(plan, old map, contents)
  proved require fits(plan, map, contents), was.has_merged(plan, first, end)
  claim is_at_rest(plan, map, contents), was.written.size == end - first
  claim view(plan, map, contents).unread == was.unread[..first] + was.written + was.unread[end..]

  proof output_fits_run(plan, map, contents, first, end)
  map.finish_run(first)
}
