import ./fake_device { FakeDevice, Job }
import ./model

fn run(edit device: FakeDevice, plan: Plan) {
  var buffer = List.filled(plan.piece_size(), u8(0)), output = List.filled(plan.block_size, u8(0))
  var index = Index.new(plan.piece_size() / plan.shape.size)
  _ = sort_pieces(edit device, plan, :binary, edit buffer, edit output, edit index)
}

test "each piece is sorted where it lies" (job: Job) {
  plan = job.plan()
  var device = FakeDevice { contents: job.contents() }
  run(edit device, plan)
  expect device.contents == model.sort_runs(plan.shape, job.contents(), plan.piece_size())
}

test "a halt leaves whole pieces sorted, and the rest untouched" (job: Job, reads: u8) {
  plan = job.plan()
  if reads >= plan.block_count() { return }

  before = job.contents()
  var device = FakeDevice { contents: before, reads_before_halt: reads }
  expect run(edit device, plan) fails _
  done = reads / plan.piece_blocks * plan.piece_size()
  expect device.contents[..done] == model.sort_runs(plan.shape, before[..done], plan.piece_size())
  expect device.contents[done..] == before[done..]
}
