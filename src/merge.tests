import ./fake_device { FakeDevice, Job }
import ./model

// Makes the plan's first pass, and returns each block's slot.
fn first_pass(edit device: FakeDevice, plan: Plan) -> List<Int> {
  var buffer = List.filled(plan.piece_size(), u8(0)), output = List.filled(plan.block_size, u8(0))
  var map = BlockMap.new(plan.block_count(), plan.piece_blocks), merger = Merger(plan)
  merger.merge_pass(edit device, edit map, plan.passes()[0], edit buffer, edit output)
  map.into_slots()
}

test "output goes into the slots that have been read" {
  shape = model.one_key(1, 0, 1)
  plan = Plan { shape, file_size: 7, block_size: 2, piece_blocks: 2 }
  var device = FakeDevice { contents: "defgabc".bytes }
  expect first_pass(edit device, plan) == [0, 2, 1, 3]
  expect device.contents == "abefcdg".bytes
}

test "read through the map, a pass leaves longer runs" (job: Job) {
  plan = job.plan()
  pass = plan.passes().first() else return

  before = model.sort_runs(plan.shape, job.contents(), plan.piece_size())
  var device = FakeDevice { contents: before }
  slots = first_pass(edit device, plan)
  blocks = slots.map(slot => copy device.contents[plan.offset(slot)..plan.offset(slot + 1)])
  expect blocks.flatten()
    == model.sort_runs(plan.shape, before, pass.group_blocks * plan.block_size)
}

test "a halted pass writes back all that it holds" (job: Job, reads: u8) {
  plan = job.plan()
  pass = plan.passes().first() else return

  before = model.sort_runs(plan.shape, job.contents(), plan.piece_size())
  var device = FakeDevice { contents: before, reads_before_halt: Int(reads) % pass.blocks }
  expect first_pass(edit device, plan) fails Halted {}
  expect model.has_same_records(plan.shape, device.contents, before)
}
