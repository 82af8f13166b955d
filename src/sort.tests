import sim
import tasks
import ./device { Halted }
import ./fake_device { FakeDevice, Job }
import ./model

test "the file ends up as the model sorts it, within the previewed traffic" (job: Job) {
  plan = job.plan()
  var device = FakeDevice { contents: job.contents() }
  expect sort(edit device, plan) == model.missing(plan.shape, job.contents())
  expect device.contents == model.sort(plan.shape, job.contents())

  traffic = plan.traffic()
  expect traffic.pieces + traffic.merging <= device.bytes_written <= traffic.total()
  expect device.bytes_read == device.bytes_written
  expect device.bytes_announced == device.bytes_written
}

test "no block is moved home in a file that was already in order" (job: Job) {
  plan = job.plan()
  var device = FakeDevice { contents: model.sort(plan.shape, job.contents()) }
  _ = sort(edit device, plan)
  expect device.bytes_written == plan.traffic().pieces + plan.traffic().merging
}

test "a halt keeps every record, and another run finishes the job" (job: Job, choice: u16) {
  plan = job.plan()
  before = job.contents()
  var whole_run = FakeDevice { contents: before }
  _ = sort(edit whole_run, plan)
  reads = whole_run.bytes_read / plan.block_size
  if reads == 0 { return }

  var device = FakeDevice { contents: before, reads_before_halt: Int(choice) % reads }
  expect sort(edit device, plan) fails Halted {}
  expect model.has_same_records(plan.shape, device.contents, before)

  var again = FakeDevice { contents: device.contents }
  _ = sort(edit again, plan)
  expect again.contents == model.sort(plan.shape, device.contents)
}

test "every small file survives a halt at every read" {
  shape = model.one_key(2, 0, 1)
  count = each(0..=26)
  plan = Plan { shape, file_size: 2 * count, block_size: each(2, 6), piece_blocks: each(2, 3) }
  before = model.contents(shape, count, :noise, count)

  var reads = 0
  loop {
    var device = FakeDevice { contents: before, reads_before_halt: reads }
    _ = sort(edit device, plan) catch _ {
      expect model.has_same_records(shape, device.contents, before)
      reads += 1
      continue
    }

    expect device.contents == model.sort(shape, before)
    break
  }
}

test "the stages are announced in order" {
  shape = model.one_key(1, 0, 1)
  var device = FakeDevice { contents: "telecenter".bytes }
  _ = sort(edit device, Plan { shape, file_size: 10, block_size: 2, piece_blocks: 2 })
  expect device.contents == "ceeeelnrtt".bytes
  expect device.stages == [:sorting_pieces, :merging(1, 2), :merging(2, 2), :moving_home]
}

// Starts a sort that's halted at its first read, by when it has allocated all its lists.
fn starts_within(plan: Plan, memory: Int) -> Bool {
  tasks.isolated(limits: tasks.Limits { memory }, () => {
    var device = FakeDevice { contents: [], reads_before_halt: 0 }
    _ = sort(edit device, plan) catch _ {}
  }) catch _ {
    return false
  }

  true
}

test "the sort allocates what its plan says, whichever list is the largest" {
  sim.allow_panics(1)  // Going over the limit counts as one.
  (size, file_size, block_size, piece_blocks) = each(
    (64, 1 << 36, 1 << 16, 2),       // the block map
    (1, 1 << 24, 1 << 20, 2),        // the index
    (1 << 22, 1 << 26, 1 << 22, 3),  // the buffers
    (8, 1 << 21, 8, 1 << 18),        // what's kept for each run
  )
  plan = Plan { shape: model.one_key(size, 0, size), file_size, block_size, piece_blocks }

  expect starts_within(plan, plan.memory() + (32 << 10))
  expect not starts_within(plan, plan.memory() * 3 / 4)
}
