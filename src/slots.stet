// Reads and writes the file a whole slot at a time.
import ./device { Device, overwritten }
import ./lists { cut, join }
import ./plan { Plan }
import ./records

pub fn read<D: Device>(edit device: D, plan: Plan, slot: Int, edit into: [u8]) {
  proved require device.contents().size == plan.file_size
  proved require 0 <= slot < plan.block_count(), into.size == plan.block_bytes(slot)
  claim device.contents() == (old device).contents()
  claim if device.is_faithful() { (old device).is_faithful() }
  claim if succeeds and device.is_faithful() { plan.blocks(device.contents()).get(slot) == into }

  proof block_is_at(plan, device.contents(), slot)
  device.read(plan.offset(slot), edit into)
}

pub fn write<D: Device>(edit device: D, plan: Plan, slot: Int, bytes: [u8]) {
  proved require device.contents().size == plan.file_size
  proved require 0 <= slot < plan.block_count(), bytes.size == plan.block_bytes(slot)
  claim device.contents().size == plan.file_size
  claim plan.has_shape_of(plan.blocks((old device).contents()))
    and plan.blocks(device.contents())
      == plan.blocks((old device).contents()).with_item_at(slot, bytes)
  claim if device.is_faithful() { (old device).is_faithful() }

  proof block_is_at(plan, device.contents(), slot)
  proof one_block_changes(plan, device.contents(), slot, bytes)
  device.write(plan.offset(slot), bytes)
}

pub proof fn blocks_make_file(plan: Plan, contents: [u8]) {
  spec blocks = plan.blocks(contents)

  require contents.size == plan.file_size

  claim plan.has_shape_of(blocks), join(blocks) == contents
  claim every block in blocks { block.size > 0 and plan.shape.is_whole(block) }
  claim every record: List<u8> {
    plan.shape.copies(contents, record) == plan.shape.copies_in(blocks, record)
  }

  lists.cut_size(contents, plan.block_size)
  lists.join_cut(contents, plan.block_size)
  prove blocks.size == plan.block_count()
  prove every at, block in blocks { block.size == plan.block_bytes(at) } by {
    block_is_at(plan, contents, at)
  }

  records.copies_of_parts(plan.shape, blocks)
}

proof fn block_is_at(plan: Plan, contents: [u8], slot: Int) {
  spec start = slot * plan.block_size
  spec end = start + plan.block_bytes(slot)

  require contents.size == plan.file_size, 0 <= slot < plan.block_count()

  claim plan.blocks(contents).size == plan.block_count()
  claim 0 <= start < end <= contents.size and plan.blocks(contents)[slot] == contents[start..end]

  lists.cut_size(contents, plan.block_size)
  prove cut(contents, plan.block_size).size == plan.block_count()
  lists.cut_at(contents, plan.block_size, slot)
}

proof fn one_block_changes(plan: Plan, before: [u8], slot: Int, bytes: [u8]) {
  spec after = overwritten(before, slot * plan.block_size, bytes)

  require before.size == plan.file_size
  require 0 <= slot < plan.block_count(), bytes.size == plan.block_bytes(slot)

  claim plan.has_shape_of(plan.blocks(before))
    and plan.blocks(after) == plan.blocks(before).with_item_at(slot, bytes)

  blocks_make_file(plan, before)
  block_is_at(plan, after, slot)
  prove every other in 0..plan.block_count() {
    other == slot or plan.blocks(after)[other] == plan.blocks(before)[other]
  } by {
    block_is_at(plan, before, other)
    block_is_at(plan, after, other)
  }
}
