import sim
import tasks
import ./device { Halted }
import ./fake_device { FakeDevice, Job }
import ./model

fn expect_as_modeled(plan: Plan, before: [u8]) {
  misplaced = model.first_misplaced(plan.shape, before)
  var device = FakeDevice { contents: before }
  expect sort(edit device, plan)
    == Findings { was_in_order: misplaced is none, missing: model.missing(plan.shape, before) }
  expect device.contents == model.sort(plan.shape, before)
  expect device.bytes_read == device.bytes_done() and device.bytes_announced == device.bytes_done()

  if misplaced is some(number) {
    traffic = plan.traffic()
    expect traffic.pieces + traffic.merging <= device.bytes_done() <= traffic.total()

    // Just the pieces before that record's are left as they were.
    at = (number - 1) * plan.shape.size
    expect device.bytes_left == at - at % plan.piece_size()
  } else {
    expect device.bytes_read == plan.file_size and device.bytes_written == 0
  }
}

test "the file ends up as the model sorts it, within the previewed traffic" (job: Job) {
  expect_as_modeled(job.plan(), job.contents())
}

test "a file that's in order is read once, and never written" (job: Job) {
  plan = job.plan()
  expect_as_modeled(plan, model.sort(plan.shape, job.contents()))
}

test "a file that's in order isn't written, even if the sort is halted" (job: Job, choice: u8) {
  plan = job.plan()
  if plan.file_size == 0 { return }

  var device = FakeDevice {
    contents: model.sort(plan.shape, job.contents()),
    reads_before_halt: Int(choice) % plan.block_count(),
  }

  expect sort(edit device, plan) fails Halted {}
  expect device.bytes_written == 0
}

test "a file that's in order but for one record is sorted" (job: Job, from: u8, to: u8) {
  plan = job.plan()
  var records = model.split(plan.shape, model.sort(plan.shape, job.contents()))
  if records.is_empty() { return }

  moved = records.remove(Int(from) % records.size)
  records.insert(Int(to) % (records.size + 1), moved)
  expect_as_modeled(plan, records.flatten())
}

test "a misplaced record is found wherever the blocks and pieces begin and end" {
  shape = model.one_key(2, 0, 1)
  plan = Plan { shape, file_size: 26, block_size: each(2, 4, 6), piece_blocks: each(2, 3, 13) }

  // The record ties with the one two places back, so it only belongs before the previous one.
  var contents = copy "bBcCdDeEfFgGhHiIjJkKlLmMnN".bytes
  contents[2 * each(1..13)] -= 2
  expect_as_modeled(plan, contents)
}

test "a halt keeps every record, and another run finishes the job" (job: Job, choice: u16) {
  plan = job.plan()
  before = job.contents()
  var whole_run = FakeDevice { contents: before }
  _ = sort(edit whole_run, plan)
  reads = whole_run.bytes_read / plan.block_size
  if reads == 0 { return }

  var device = FakeDevice { contents: before, reads_before_halt: Int(choice) % reads }
  expect sort(edit device, plan) fails Halted {}
  expect model.has_same_records(plan.shape, device.contents, before)

  var again = FakeDevice { contents: device.contents }
  _ = sort(edit again, plan)
  expect again.contents == model.sort(plan.shape, device.contents)
}

test "every small file survives a halt at every read" {
  shape = model.one_key(2, 0, 1)
  count = each(0..=26)
  plan = Plan { shape, file_size: 2 * count, block_size: each(2, 6), piece_blocks: each(2, 3) }
  before = model.contents(shape, count, :noise, count)

  var reads = 0
  loop {
    var device = FakeDevice { contents: before, reads_before_halt: reads }
    _ = sort(edit device, plan) catch _ {
      expect model.has_same_records(shape, device.contents, before)
      reads += 1
      continue
    }

    expect device.contents == model.sort(shape, before)
    break
  }
}

test "the stages are announced in order" {
  shape = model.one_key(1, 0, 1)
  var device = FakeDevice { contents: "telecenter".bytes }
  _ = sort(edit device, Plan { shape, file_size: 10, block_size: 2, piece_blocks: 2 })
  expect device.contents == "ceeeelnrtt".bytes
  expect device.stages == [:sorting_pieces, :merging(1, 2), :merging(2, 2), :moving_home]
}

// Starts a sort that's halted at its first read, by when it has allocated all its lists.
fn starts_within(plan: Plan, memory: Int) -> Bool {
  tasks.isolated(limits: tasks.Limits { memory }, () => {
    var device = FakeDevice { contents: [], reads_before_halt: 0 }
    _ = sort(edit device, plan) catch _ {}
  }) catch _ {
    return false
  }

  true
}

test "the sort allocates what its plan says, whichever list is the largest" {
  sim.allow_panics(1)  // Going over the limit counts as one.
  (size, file_size, block_size, piece_blocks) = each(
    (64, 1 << 36, 1 << 16, 2),       // the block map
    (1, 1 << 24, 1 << 20, 2),        // the index
    (1 << 22, 1 << 26, 1 << 22, 3),  // the buffers
    (8, 1 << 21, 8, 1 << 18),        // what's kept for each run
  )
  plan = Plan { shape: model.one_key(size, 0, size), file_size, block_size, piece_blocks }

  expect starts_within(plan, plan.memory() + (32 << 10))
  expect not starts_within(plan, plan.memory() * 3 / 4)
}
