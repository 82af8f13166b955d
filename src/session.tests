import exec { FakeExec }
import sockets { FakeSignals }
import system { FakeDisk, FakeEnv }
import unix { FakeProcess, FakeStderr, FakeTerminal }
import ./model
import ./record_file { Unwritable }

with Fs, Disk, FileInfo, FileControl = FakeDisk.new(), Signals = FakeSignals.new()
with Terminal = FakeTerminal.new(), Stderr = FakeStderr.new(), Env = FakeEnv.new()
with Process = FakeProcess.new(), Exec = FakeExec.new()

// Seven blocks, the last of them short, take two merge passes.
const shape = model.one_key(2, 0, 2)
const small_plan = Plan { shape, file_size: 26, block_size: 4, piece_blocks: 2 }
const unsorted = "mMkKlLaAiIjJcCgGhHeEfFbBdD"

// One for each block in the first stage, and in each pass, and one for each that's moved home.
const reads = 7 + 7 + 7 + 5

fn open_records(contents: [u8] = unsorted) -> RecordFile {
  Fs.files["records"] = contents
  Fs.free_bytes = 0
  RecordFile.open_to_sort("records")
}

fn sort_file(file: RecordFile) -> Outcome {
  var display = Progress()
  sockets.receive_signals(
    stop_signals,
    signals => run(file, small_plan, :binary, signals, edit display),
  )
}

// What's on the disk after a power cut, which loses anything that wasn't synced.
fn saved_records() -> List<u8> {
  Disk.restart(0)
  copy Fs.files["records"]
}

// Asks for a stop once the sort has looked for one this many times.
fn stop_after(quiet_looks: Int) {
  for _ in 0..quiet_looks { Signals.received.answer_next(:quiet) }
  Signals.received.answer_next(:ok(:int))
}

// It looks for a stop before each read, and before the first write, which follows two reads.
const looks = reads + 1

test "a request to stop, at any look, leaves every record on the disk" {
  quiet_looks = each(0..=looks)
  stop_after(quiet_looks)

  stopped: Outcome = if quiet_looks <= 2 { :unchanged(:stopped) } else { :halted(:stopped) }
  expect sort_file(open_records())
    == if quiet_looks < looks { stopped } else { :sorted(Missing {}) }
  expect model.has_same_records(shape, saved_records(), unsorted)
}

// The list isn't from the code, so that a signal can't be dropped unnoticed. test/signals.py has
// more.
test "each of the usual signals asks for a stop" {
  Signals.scheduled.push(each(:int, :term, :hup, :quit, :xcpu, :pwr, :alrm, :usr1, :usr2, :vtalrm))
  expect sort_file(open_records()) == :unchanged(:stopped)
  expect saved_records() == unsorted.bytes
}

// Each read has one write.
const writes = reads

test "a read that fails, at any point, leaves every record on the disk" {
  file = open_records()
  Fs.failing_calls = [each(0..reads + writes)]
  outcome = sort_file(file)
  saved = saved_records()

  // If the call was a write, it was tried again.
  expect outcome is :unchanged(:read_failed(_)) | :halted(:read_failed(_))
    or (outcome == :sorted(Missing {}) and saved == model.sort(shape, unsorted))
  expect model.has_same_records(shape, saved, unsorted)
}

test "a read that finds the file cut short isn't taken for a harmless failure" {
  file = open_records()
  Fs.files["records"].truncate(6)
  expect sort_file(file) == :unchanged(:fault(:resized))
  expect Fs.files["records"] == unsorted.bytes[..6]
}

test "a write that's torn, at any point, is made again" {
  file = open_records()
  Fs.failing_changes = [each(0..writes)]
  expect sort_file(file) == :sorted(Missing {})
  expect saved_records() == model.sort(shape, unsorted)
  expect Disk.write_at.calls.size == writes + 1
}

test "a write is tried again if the file's size can't be found" {
  file = open_records()
  Disk.size.answer_next(:failed(:other))
  expect sort_file(file) == :sorted(Missing {})
  expect saved_records() == model.sort(shape, unsorted)
}

// A write is tried at once, and then after each second of two minutes.
const tries_in_two_minutes = 1 + 120

test "no outage of up to two minutes loses a record, even after a request to stop" {
  file = open_records()
  (write, failures) = (each(0..writes), each(2, 5, 6, 60, tries_in_two_minutes - 1))
  Fs.failing_changes = [write].list() + List.filled(failures - 1, 0)
  is_stopped = each(false, true)
  if is_stopped { Signals.after(500ms, :int) }

  started = Clock.monotonic()
  outcome = sort_file(file)
  expect (Clock.monotonic() - started).seconds() == failures
  saved = saved_records()
  expect model.has_same_records(shape, saved, unsorted)
  expect (is_stopped and outcome == :halted(:stopped))
    or (outcome == :sorted(Missing {}) and saved == model.sort(shape, unsorted))
}

test "each write has its own two minutes" {
  file = open_records()
  outage = [1].list() + List.filled(100, 0)
  Fs.failing_changes = outage + outage + outage
  expect sort_file(file) == :sorted(Missing {})
  expect saved_records() == model.sort(shape, unsorted)
}

test "a write that never works is reported, and costs only its own block" {
  file = open_records()
  Fs.failing_changes = [each(0..writes)].list() + List.filled(tries_in_two_minutes - 1, 0)
  expect sort_file(file) is :halted(:fault(:write_failed(_)))

  left = model.split(shape, saved_records())
  expect model.split(shape, unsorted).count(record => not left.has(record)) <= 2
}

test "a disk that never works again is given up after two minutes in all" {
  file = open_records()
  Fs.failing_changes = [each(0..writes)].list() + List.filled(1000, 0)
  started = Clock.monotonic()
  expect sort_file(file) is :halted(:fault(:write_failed(_)))
  expect (Clock.monotonic() - started).seconds() == 120
}

test "a sync that fails is reported, even after a request to stop" {
  file = open_records()
  quiet_looks: Int? = each(none, some(0), some(5))
  if quiet_looks is some(count) { stop_after(count) }

  Fs.failing_syncs = 1
  outcome = sort_file(file)
  if quiet_looks == 0 {
    expect outcome is :unchanged(:fault(:write_failed(_)))
  } else {
    expect outcome is :halted(:fault(:write_failed(_)))
  }
}

const in_order = "aAbBcCdDeEfFgGhHiIjJkKlLmM"

test "a request to stop, at any look, writes nothing to a file that's in order" {
  // It looks before each read, and once more after the sync.
  stop_after(each(0..=small_plan.block_count()))
  expect sort_file(open_records(in_order)) == :unchanged(:stopped)
  expect Disk.write_at never called
}

test "a read that fails, at any point, writes nothing to a file that's in order" {
  file = open_records(in_order)
  Fs.failing_calls = [each(0..small_plan.block_count())]
  expect sort_file(file) is :unchanged(:read_failed(_))
  expect Disk.write_at never called
}

test "a failed sync or a change of size is reported, and writes nothing to a file that's in order" {
  file = open_records(in_order)
  size = each(6, 26, 28)
  if size == in_order.size { Fs.failing_syncs = 1 }
  Fs.files["records"] = "{in_order}nN".bytes[..size]
  expect sort_file(file) is :unchanged(:fault(_))
  expect Disk.write_at never called
}

test "a file is refused if the process may not write all of it" {
  Process.limits[:file_size] = (25, 25)
  expect open_records() fails Unwritable.over_size_limit(25)
  Process.limits[:file_size] = (26, 26)
  expect open_records().size == 26
}
