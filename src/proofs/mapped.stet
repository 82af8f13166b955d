part of mapped

pub proof fn view_by_block(plan: Plan, map: BlockMap, contents: [u8]) {
  spec unread = view(plan, map, contents).unread
  spec blocks = plan.blocks(contents)

  require fits(plan, map, contents)

  claim unread.size == plan.block_count() and blocks.size == plan.block_count()
  claim every block, slot in map.slots {
    if slot == consumed {
      unread[block].size == 0
    } else {
      unread[block] == blocks[slot] and unread[block].size == plan.block_bytes(block)
    }
  }

  slots.blocks_make_file(plan, contents)
}

proof fn reading_frees_slot(
  plan: Plan,
  before: BlockMap,
  after: BlockMap,
  contents: [u8],
  block: Int,
) {
  spec was = view(plan, before, contents)
  spec freed = before.slots[block]

  require fits(plan, before, contents), 0 <= block < before.slots.size, freed != consumed
  require after.slots == before.slots.with_item_at(block, consumed), after.merged == before.merged
  require after.free == [freed] + before.free or after.free == before.free + [freed]

  claim block < was.unread.size and view(plan, after, contents) == was.after_reading(block)

  view_by_block(plan, before, contents)
  unfold view(plan, before, contents)
  unfold view(plan, after, contents)
}

// If there's any room, there's a free slot, and the next one is full size unless it's all the room.
proof fn next_slot_fits(plan: Plan, map: BlockMap, contents: [u8]) {
  spec room = view(plan, map, contents).room

  require fits(plan, map, contents), room > 0

  claim map.free.size > 0
    and plan.block_bytes(map.free[map.free.size - 1]) == min(plan.block_size, room)
}

proof fn writing_fills_slot(
  plan: Plan,
  before: BlockMap,
  after: BlockMap,
  earlier: [u8],
  later: [u8],
  slot: Int,
  bytes: [u8],
) {
  spec blocks = plan.blocks(earlier)

  require after.slots == before.slots, after.free + [slot] == before.free
  require after.merged == before.merged + [slot]
  require not before.slots.has(slot), not before.merged.has(slot)
  require 0 <= slot < blocks.size, bytes.size == plan.block_bytes(slot)
  require plan.blocks(later) == blocks.with_item_at(slot, bytes)

  claim view(plan, after, later) == view(plan, before, earlier).after_writing(bytes)

  prove blocks_in(after.slots, plan.blocks(later)) == blocks_in(before.slots, blocks)
  prove blocks_in(after.merged, plan.blocks(later)) == blocks_in(before.merged, blocks) + [bytes]
  unfold view(plan, before, earlier)
}

proof fn no_room_no_slots(plan: Plan, map: BlockMap, contents: [u8]) {
  claim (view(plan, map, contents).room == 0) == map.free.is_empty()
}

proof fn output_fits_run(plan: Plan, map: BlockMap, contents: [u8], first: Int, end: Int) {
  require fits(plan, map, contents), view(plan, map, contents).has_merged(plan, first, end)
  claim map.free.is_empty(), map.merged.size == end - first
  claim end <= map.slots.size and every block in first..end { map.slots[block] == consumed }
  claim every at, slot in map.merged { plan.block_bytes(slot) == plan.block_bytes(first + at) }

  no_room_no_slots(plan, map, contents)
  view_by_block(plan, map, contents)
  prove every block, slot in map.slots { (slot == consumed) == (first <= block < end) }
  prove map.slots == map.slots[..first] + map.slots[first..end] + map.slots[end..]
  prove map.slots[..first].count_of(consumed) == 0 and map.slots[end..].count_of(consumed) == 0
  prove map.slots[first..end].count_of(consumed) == end - first
  prove map.merged.size == end - first

  // A short last slot is the only one that fits the last block, and it was written last.
  last = map.slots.size - 1
  if first < end and plan.last_block_bytes() < plan.block_size {
    slots.blocks_make_file(plan, contents)
    unfold view(plan, map, contents)

    prove every at in 0..map.merged.size - 1 { map.merged[at] != last }
    prove map.slots.count_of(last) + map.merged.count_of(last) == 1
    prove map.slots.has(last) == (end <= last)
    prove map.merged.has(last) == (end > last)
  }
}

// With no free slot, the unread blocks and the output are the whole file.
pub proof fn view_has_every_record(plan: Plan, map: BlockMap, contents: [u8]) {
  spec seen = view(plan, map, contents)

  require fits(plan, map, contents), seen.room == 0

  claim every record: List<u8> {
    plan.shape.copies(contents, record)
      == plan.shape.copies_in(seen.unread, record) + plan.shape.copies_in(seen.written, record)
  }

  no_room_no_slots(plan, map, contents)
  slots.blocks_make_file(plan, contents)
  prove every record: List<u8> {
    plan.shape.copies_in(plan.blocks(contents), record)
      == plan.shape.copies_in(seen.unread, record) + plan.shape.copies_in(seen.written, record)
  } by {
    each_slot_counts_once(plan, map, plan.blocks(contents), record)
  }
}

proof fn each_slot_counts_once(plan: Plan, map: BlockMap, blocks: [List<u8>], record: List<u8>) {
  spec shape = plan.shape

  require map.free.is_empty(), blocks.size == map.slots.size, shape.copies([], record) == 0

  claim shape.copies_in(blocks, record)
    == shape.copies_in(blocks_in(map.slots, blocks), record)
      + shape.copies_in(blocks_in(map.merged, blocks), record)

  used = map.slots.filter(slot => slot != consumed) + map.merged
  prove every slot in 0..blocks.size {
    used.count_of(slot) == 1 and range_list(0, blocks.size).count_of(slot) == 1
  }

  prove is_permutation(used, range_list(0, blocks.size))
  permutation_sum(
    used,
    range_list(0, blocks.size),
    slot => shape.copies(blocks.get(slot) else [], record),
  )
  filter_sum(
    map.slots,
    slot => slot != consumed,
    slot => shape.copies(blocks.get(slot) else [], record),
  )
  prove blocks_in(range_list(0, blocks.size), blocks) == blocks
}

pub proof fn view_at_rest(plan: Plan, map: BlockMap, contents: [u8]) {
  spec seen = view(plan, map, contents)

  require is_at_rest(plan, map, contents)

  claim plan.has_shape_of(seen.unread), seen.written == [], seen.room == 0

  view_by_block(plan, map, contents)
}
