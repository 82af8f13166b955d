// The last stage, which moves each block home.
part proofs/untangle

import ./device { Device, keeps_records }
import ./mapped { blocks_in }
import ./plan { Plan }
import ./slots as slot_io

// `slots` has each block's slot. The misplaced blocks form cycles, so a block is moved once at
// most. A short block is always home already.
pub fn move_home<D: Device>(
  edit device: D,
  plan: Plan,
  edit slots: [Int],
  edit held: [u8],
  edit moving: [u8],
) {
  spec in_order = blocks_in(old slots, plan.blocks((old device).contents()))
  require held.size == plan.block_size, moving.size == plan.block_size
  proved require device.contents().size == plan.file_size, is_arrangement(plan, slots)
  claim keeps_records(plan.shape, old device, device)
  claim if succeeds and device.is_faithful() { plan.blocks(device.contents()) == in_order }

  device.begin(:moving_home, misplaced_bytes(plan, slots))
  for start in 0..slots.size {
    invariant device.contents().size == plan.file_size, is_arrangement(plan, slots)
    invariant every block in 0..start { slots[block] == block }
    invariant keeps_records(plan.shape, old device, device)
    invariant if device.is_faithful() {
      blocks_in(slots, plan.blocks(device.contents())) == in_order
    }

    if slots[start] == start { continue }
    move_cycle(edit device, plan, edit slots, start, edit held, edit moving)
  }

  proof slot_io.blocks_make_file(plan, device.contents())
}

// True if each block has a slot of its own, which is the right size.
pub spec fn is_arrangement(plan: Plan, slots: [Int]) -> Bool {
  slots.size == plan.block_count()
    and slots.all_distinct(slot => slot)
    and every block, slot in slots {
      0 <= slot < slots.size and plan.block_bytes(slot) == plan.block_bytes(block)
    }
}

// One block of a cycle is held in memory, which leaves a hole, and filling each hole with its own
// block leaves the next.
fn move_cycle<D: Device>(
  edit device: D,
  plan: Plan,
  edit slots: [Int],
  start: Int,
  edit held: [u8],
  edit moving: [u8],
) {
  spec before = plan.blocks((old device).contents())
  proved require held.size == plan.block_size, moving.size == plan.block_size
  proved require device.contents().size == plan.file_size, is_arrangement(plan, slots)
  proved require 0 <= start < slots.size, slots[start] != start
  claim device.contents().size == plan.file_size, keeps_records(plan.shape, old device, device)
  claim if succeeds { is_arrangement(plan, slots) and slots[start] == start }
  claim every block, slot in old slots { slot != block or slots[block] == block }
  claim if succeeds and device.is_faithful() {
    blocks_in(slots, plan.blocks(device.contents())) == blocks_in(old slots, before)
  }

  proof slot_io.blocks_make_file(plan, device.contents())
  slot_io.read(edit device, plan, start, edit held)
  var hole = start
  while slots[hole] != start {
    spec blocks = filled(plan.blocks(device.contents()), hole, held)

    // With the held block in the hole, each block would have a slot, and the map would be right.
    invariant device.contents().size == plan.file_size, is_cycle(plan, slots, start, hole)
    invariant if device.is_faithful() {
      (old device).is_faithful()
        and is_permutation(blocks, before)
        and blocks_in(with_hole(slots, start, hole), blocks) == blocks_in(old slots, before)
    }

    spec was = plan.blocks(device.contents())
    proof slot_io.blocks_make_file(plan, device.contents())
    proof hole_moves(plan, slots, start, hole, was, held)
    source = replace(edit slots[hole], hole)
    slot_io.read(edit device, plan, source, edit moving) catch halted {
      slot_io.write(edit device, plan, hole, held)
      proof if device.is_faithful() {
        same_blocks(plan, device.contents(), (old device).contents())
      }

      fail halted
    }

    slot_io.write(edit device, plan, hole, moving)
    hole = source
  }

  proof cycle_ends(plan, slots, start, hole)
  slot_io.write(edit device, plan, hole, held)
  slots[hole] = hole
}

fn misplaced_bytes(plan: Plan, slots: [Int]) -> Size {
  proved require is_arrangement(plan, slots)

  var bytes: Size = 0
  for block, slot in slots {
    invariant bytes <= plan.offset(block)

    if slot != block { bytes += plan.size_of(block) }
  }

  bytes
}
