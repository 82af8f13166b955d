part of untangle

// Partway through a cycle, think of the held block as being in the hole. Each step then just swaps
// two blocks, and the slots that they're said to be in.
spec fn filled(blocks: [List<u8>], hole: Int, held: [u8]) -> [List<u8>] {
  if 0 <= hole < blocks.size { blocks.with_item_at(hole, held) } else { blocks }
}

spec fn with_hole(slots: [Int], start: Int, hole: Int) -> [Int] {
  opaque

  claim result.size == slots.size
  claim every block, slot in slots {
    result[block] == if slot == start and block != start { hole } else { slot }
  }

  range_list(0, slots.size).map(block => {
    slot = slots.get(block) else 0
    if slot == start and block != start { hole } else { slot }
  })
}

spec fn is_cycle(plan: Plan, slots: [Int], start: Int, hole: Int) -> Bool {
  is_arrangement(plan, with_hole(slots, start, hole))
    and 0 <= start < slots.size
    and 0 <= hole < slots.size
    and slots[hole] != hole
    and plan.block_bytes(hole) == plan.block_size
    and (hole == start or (slots[start] == start and every slot in slots { slot != hole }))
}

proof fn hole_moves(
  plan: Plan,
  slots: [Int],
  start: Int,
  hole: Int,
  blocks: [List<u8>],
  held: [u8],
) {
  spec source = slots[hole]
  spec after = slots.with_item_at(hole, hole)
  spec was = filled(blocks, hole, held)
  spec now = filled(blocks.with_item_at(hole, blocks[source]), source, held)

  require is_cycle(plan, slots, start, hole), source != start, blocks.size == slots.size

  claim 0 <= source < slots.size and is_cycle(plan, after, start, source)
  claim is_permutation(now, was)
  claim blocks_in(with_hole(after, start, source), now)
    == blocks_in(with_hole(slots, start, hole), was)

  (places, moved) = (with_hole(slots, start, hole), with_hole(after, start, source))
  prove every block, slot in places {
    moved[block] == if slot == hole { source } else if slot == source { hole } else { slot }
  }
}

proof fn cycle_ends(plan: Plan, slots: [Int], start: Int, hole: Int) {
  require is_cycle(plan, slots, start, hole), slots[hole] == start
  claim with_hole(slots, start, hole) == slots.with_item_at(hole, hole)
}

proof fn same_blocks(plan: Plan, a: [u8], b: [u8]) {
  require a.size == plan.file_size, b.size == plan.file_size
  require is_permutation(plan.blocks(a), plan.blocks(b))
  claim plan.shape.has_same_records(a, b)

  slot_io.blocks_make_file(plan, a)
  slot_io.blocks_make_file(plan, b)
}
