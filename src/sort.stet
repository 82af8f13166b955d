// The whole sort: pieces, then merge passes, then blocks moved home.
import ./block_map { BlockMap }
import ./device { Device }
import ./merge { Merger }
import ./piece_order { Index }
import ./pieces
import ./plan { Plan }
import ./untangle

// If this fails, it was halted, and has written back every record that it had read.
pub fn sort<D: Device>(edit device: D, plan: Plan) {
  proved require device.contents().size == plan.file_size

  if plan.file_size == 0 { return }

  // All that `Plan.memory` counts is allocated and touched here. So if the system turns out not to
  // have it, the program ends before the file has changed.
  var buffer = List.filled(plan.piece_size(), u8.max_value())
  var output = List.filled(plan.block_size, u8.max_value())
  var index = Index.new(plan.piece_size() / plan.shape.size)
  var map = BlockMap.new(plan.block_count(), plan.piece_blocks)
  var merger = Merger(plan)
  passes = plan.passes()

  pieces.sort_pieces(edit device, plan, edit buffer, edit output, edit index)
  if passes.is_empty() { return }

  for done, pass in passes {
    device.begin(:merging(done + 1, passes.size), plan.offset(pass.blocks))
    merger.merge_pass(edit device, edit map, pass, edit buffer, edit output)
  }

  var slots = map.into_slots()
  untangle.move_home(edit device, plan, edit slots, edit buffer[..plan.block_size], edit output)
}
