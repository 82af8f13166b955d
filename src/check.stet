// Reads the file through once, to tell whether it's in order.
import sockets { SignalQueue }
import ./missing { Missing }
import ./progress { Progress }
import ./record_file { RecordFile }
import ./records { PositiveSize, Shape }

// Reading more at once would be no faster.
const ample_buffer = 1 << 20

// Records are counted from 1. A misplaced one belongs before the one that it follows.
pub type Verdict = in_order(records: Size, Missing) | misplaced(record: Size) | stopped

pub data TooLittleMemory { needed: Int, budget: Size }

pub fn run(file: RecordFile, shape: Shape, budget: Size, signals: SignalQueue) -> Verdict {
  require file.size % shape.size == 0

  var buffer = List.filled(buffer_size(shape.size, file.size, budget), u8(0)), progress = Progress()
  progress.begin(:checking, file.size)
  verdict = scan(file, shape, edit buffer, signals, edit progress) catch failure {
    progress.end("stopped")
    fail failure
  }

  progress.end(if verdict is :stopped { "stopped" } else { "done" })
  verdict
}

// The buffer is all that a check allocates. It holds the whole file, or at least two records.
fn buffer_size(record_size: PositiveSize, file_size: Size, budget: Size) -> Size {
  require file_size % record_size == 0

  needed = min(2 * record_size, file_size)
  if needed > budget { fail TooLittleMemory { needed, budget } }
  max(min(min(budget, ample_buffer), file_size) / record_size * record_size, needed)
}

fn scan(
  file: RecordFile,
  shape: Shape,
  edit buffer: [u8],
  signals: SignalQueue,
  edit progress: Progress,
) -> Verdict {
  var done: Size = 0, missing = Missing {}
  while done < file.size {
    // After the first read, the buffer begins with the last record of the one before.
    kept = min(done, shape.size)
    start = done - kept
    end = min(buffer.size, file.size - start)
    file.read(done, edit buffer[kept..end])
    if signals.next(wait: 0s) is not none { return :stopped }
    if first_misplaced(shape, buffer[..end]) is some(at) {
      return :misplaced((start + at) / shape.size + 1)
    }

    missing.add(shape, buffer[kept..end], proof_only(done))
    progress.advance(end - kept)
    buffer.copy_items(end - shape.size, 0, shape.size)
    done = start + end
  }

  // Records that have been added meanwhile may not be in order.
  file.check_size()
  :in_order(file.size / shape.size, missing)
}

// Where the first record begins that belongs before the previous one.
fn first_misplaced(shape: Shape, records: [u8]) -> Int? {
  for at in shape.size..records.size by shape.size {
    if shape.is_before(shape.record(records, at), shape.record(records, at - shape.size)) {
      return at
    }
  }

  none
}

expect buffer_size(100, 10_000_000, 1 << 30) == 1_048_500
expect buffer_size(100, 10_000_000, 299) == 200
expect buffer_size(1 << 22, 1 << 30, 1 << 30) == 1 << 23
expect buffer_size(100, 100, 100) == 100
expect buffer_size(100, 0, 0) == 0
expect buffer_size(100, 300, 199) fails TooLittleMemory { needed: 200, budget: 199 }
