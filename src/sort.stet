// The whole sort: pieces, then merge passes, then blocks moved home.
//
// A panic would lose the records in memory, so none is possible here or in anything that this
// calls.
must not panic

import ./bad_lines { BadLine, FileKind }
import ./block_map { BlockMap }
import ./device { Device, keeps_records }
import ./findings { Findings }
import ./mapped { blocks_in, is_at_rest, view }
import ./merge { Merger }
import ./piece_order { Index }
import ./pieces
import ./plan { Plan }
import ./records
import ./slots as slot_io
import ./untangle

// If this fails, it was halted or found a bad line, and has written back every record that it had
// read. In text, each record has to end with a line feed.
pub fn sort<D: Device>(edit device: D, plan: Plan, kind: FileKind = :binary) -> Findings {
  proved require device.contents().size == plan.file_size

  // Whether it finishes or is halted, the file has the records that it had, each as many times.
  claim keeps_records(plan.shape, old device, device)

  // If it finishes, they're in order.
  claim if succeeds and device.is_faithful() { plan.shape.is_in_order(device.contents()) }

  // The later stages don't spoil what the first one promises of a file in order, or of a bad line.
  claim pieces.leaves_alone(plan.shape, kind, old device, device)
  claim if succeeds {
    pieces.has_judged_rightly(result, plan.shape, kind, old device, device)
  }

  claim if fails BadLine(line) and device.is_faithful() {
    kind is :text and line.is_true_of((old device).contents(), plan.shape.size)
  }

  if plan.file_size == 0 { return Findings {} }

  // All that `Plan.memory` counts is allocated and touched here. So if the system turns out not to
  // have it, the program ends before the file has changed.
  var buffer = List.filled(plan.piece_size(), u8.max_value())
  var output = List.filled(plan.block_size, u8.max_value())
  var index = Index.new(plan.piece_size() / plan.shape.size)
  var map = BlockMap.new(plan.block_count(), plan.piece_blocks)
  var merger = Merger(plan)
  passes = plan.passes()

  findings = pieces.sort_pieces(edit device, plan, kind, edit buffer, edit output, edit index)
  if findings.was_in_order { return findings }
  if passes.is_empty() {
    proof if device.is_faithful() {
      one_run_is_sorted(plan, device.contents(), plan.piece_blocks)
    }

    return findings
  }

  proof map_begins_at_home(plan, map, device.contents())
  for done, pass in passes {
    spec blocks = view(plan, map, device.contents()).unread

    invariant merger.is_for(plan), is_at_rest(plan, map, device.contents())
    invariant keeps_records(plan.shape, old device, device)
    invariant if device.is_faithful() {
      plan.shape.is_in_runs(blocks, plan.run_blocks_after(passes, done))
    }

    device.begin(:merging(done + 1, passes.size), plan.offset(pass.blocks))
    merger.merge_pass(edit device, edit map, pass, edit buffer, edit output)
  }

  proof map_is_arrangement(plan, map, device.contents())
  var slots = map.into_slots()
  untangle.move_home(edit device, plan, edit slots, edit buffer[..plan.block_size], edit output)
  proof if device.is_faithful() {
    one_run_is_sorted(plan, device.contents(), plan.run_blocks_after(passes, passes.size))
  }

  findings
}

proof fn map_begins_at_home(plan: Plan, map: BlockMap, contents: [u8]) {
  require contents.size == plan.file_size, map.slots == range_list(0, plan.block_count())
  require map.free.is_empty(), map.merged.is_empty()
  claim is_at_rest(plan, map, contents), view(plan, map, contents).unread == plan.blocks(contents)

  mapped.view_by_block(plan, map, contents)
}

proof fn map_is_arrangement(plan: Plan, map: BlockMap, contents: [u8]) {
  require is_at_rest(plan, map, contents)
  claim untangle.is_arrangement(plan, map.slots)
  claim view(plan, map, contents).unread == blocks_in(map.slots, plan.blocks(contents))

  prove not map.slots.has(block_map.consumed)
  prove is_permutation(map.slots, range_list(0, map.slots.size))

  permutation_distinct(map.slots, range_list(0, map.slots.size), slot => slot)
  unfold view(plan, map, contents)
}

proof fn one_run_is_sorted(plan: Plan, contents: [u8], run_blocks: Int) {
  require contents.size == plan.file_size, run_blocks >= max(plan.block_count(), 1)
  require plan.shape.is_in_runs(plan.blocks(contents), run_blocks)
  claim plan.shape.is_in_order(contents)

  slot_io.blocks_make_file(plan, contents)
}
