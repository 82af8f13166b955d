// The last stage, which moves each block home.
import ./device { Device }
import ./plan { Plan }

// `slots` has each block's slot. The misplaced blocks form cycles. One block of a cycle is held in
// memory, which leaves a hole, and filling each hole with its own block leaves the next. So a block
// is moved once at most. A short block is always home already.
pub fn move_home<D: Device>(
  edit device: D,
  plan: Plan,
  edit slots: [Int],
  edit held: [u8],
  edit moving: [u8],
) {
  require slots.size == plan.block_count()
  require held.size == plan.block_size, moving.size == plan.block_size

  device.begin(:moving_home, count_misplaced(slots) * plan.block_size)
  for start in 0..slots.size {
    if slots[start] == start { continue }

    device.read(plan.offset(start), edit held)
    var hole = start
    while slots[hole] != start {
      source = replace(edit slots[hole], hole)
      device.read(plan.offset(source), edit moving) catch halted {
        device.write(plan.offset(hole), held)
        fail halted
      }

      device.write(plan.offset(hole), moving)
      hole = source
    }

    device.write(plan.offset(hole), held)
    slots[hole] = hole
  }
}

fn count_misplaced(slots: [Int]) -> Int {
  var count = 0
  for block, slot in slots { count += Int(slot != block) }
  count
}
