// Reads the file through once, to tell whether it's in order.
part proofs/check

import net { Net }
import sockets { SignalQueue }
import system { Stdout }
import ./bad_lines { BadLine, FileKind }
import ./halt { Halt }
import ./lists
import ./missing { Missing }
import ./order { first_misplaced, order_ends_at }
import ./plan { Plan }
import ./progress { Progress }
import ./record_file { RecordFile }
import ./records { PositiveSize, Shape }

// Reading more at once would be no faster, and might not fit under the least `ulimit -v`.
const ample_buffer = 256 << 10

// Records are counted from 1. A misplaced one belongs before the one that it follows.
pub type Verdict = in_order(records: Size, Missing) | misplaced(record: Size) | halted(Halt)

// For proofs, true if a file with these contents deserves the verdict.
pub spec fn Verdict.is_true_of(self, shape: Shape, kind: FileKind, contents: [u8]) -> Bool {
  match self {
    :in_order(count, _) => shape.is_in_order(contents)
      and count * shape.size == contents.size
      and if kind is :text { bad_lines.has_no_bad_line(contents, shape.size) }
    :misplaced(record) => not shape.is_in_order(contents)
      and order_ends_at(shape, contents, (record - 1) * shape.size)
      and if kind is :text {
        bad_lines.has_no_bad_line(contents[..record * shape.size], shape.size)
      }
    :halted(:bad_line(line)) => kind is :text
      and line.is_true_of(contents, shape.size)
      and shape.is_in_order(contents[..(line.record - 1) * shape.size])
    :halted(:stopped) => true
    :halted(:read_failed(_) | :fault(_)) => false  // A check fails with those, as refusals.
  }
}

pub data TooLittleMemory { needed: Int, budget: Size }

pub TooLittleMemory is Shown {
  fn text(self) -> Text {
    "the check needs {@needed} bytes of memory, and only {@budget} can be used"
  }
}

pub fn run(
  file: RecordFile,
  shape: Shape,
  kind: FileKind,
  budget: Size,
  signals: SignalQueue,
  edit progress: Progress,
) -> Verdict {
  require file.size % shape.size == 0
  claim every contents: List<u8> {
    if succeeds and file.holds(contents) { result.is_true_of(shape, kind, contents) }
  }

  claim before scan(_, _, _, given, _, _) { given.size <= budget }

  // Nothing here prints in a way that waits for a reader. `Log` covers `Stderr` too.
  claim never uses Log
  claim never uses Stdout
  claim never uses Net except [Net.write_some]

  var buffer = List.filled(buffer_size(shape.size, file.size, budget), u8(0))
  progress.begin("Checking the order", file.size)
  verdict = scan(file, shape, kind, edit buffer, signals, edit progress) catch failure {
    progress.end("stopped")
    fail failure
  }

  progress.end(if verdict is :halted(_) { "stopped" } else { "done" })
  verdict
}

// The buffer is a check's only large list. It holds the whole file, or at least two records.
fn buffer_size(record_size: PositiveSize, file_size: Size, budget: Size) -> Size {
  require file_size % record_size == 0
  claim fails == (budget < min(2 * record_size, file_size))
  claim if succeeds {
    min(2 * record_size, file_size) <= result <= budget and result % record_size == 0
  }

  needed = min(2 * record_size, file_size)
  if needed > budget { fail TooLittleMemory { needed, budget } }
  max(min(min(budget, ample_buffer), file_size) / record_size * record_size, needed)
}

// So a budget that has room for any sort has room for a check.
pub proof fn needs_no_more_than_a_sort(plan: Plan) {
  claim plan.memory() >= min(2 * plan.shape.size, plan.file_size)
}

fn scan(
  file: RecordFile,
  shape: Shape,
  kind: FileKind,
  edit buffer: [u8],
  signals: SignalQueue,
  edit progress: Progress,
) -> Verdict {
  proved require file.size % shape.size == 0, shape.is_whole(buffer)
  proved require buffer.size >= min(2 * shape.size, file.size)
  claim every contents: List<u8> {
    if succeeds and file.holds(contents) { result.is_true_of(shape, kind, contents) }
  }

  var done: Size = 0, missing = Missing {}
  while done < file.size {
    // The records that have been read are in order, and the buffer begins with the last of them.
    invariant every contents: List<u8> {
      if file.holds(contents) {
        shape.is_in_order(contents[..done])
          and (kind is :binary or bad_lines.has_no_bad_line(contents[..done], shape.size))
          and (done == 0
            or (shape.size <= done and buffer[..shape.size] == contents[done - shape.size..done]))
      }
    }

    decreases file.size - done

    // That record is kept, to be compared with the first of the next read.
    kept = min(done, shape.size)
    start = done - kept
    end = min(buffer.size, file.size - start)
    proof reads_are_whole(shape.size, file.size, buffer.size, done)
    file.read(done, edit buffer[kept..end])
    if signals.next(wait: 0s) is not none { return :halted(:stopped) }

    // From a bad line on, the records begin in the wrong places, so their order says nothing.
    bad_line_at = if kind is :text {
      bad_lines.first_bad_line(buffer[..end], shape.size)
    } else {
      none
    }

    good = bad_line_at else end
    prove every contents: List<u8> {
      if file.holds(contents) and kind is :text {
        bad_lines.has_no_bad_line(contents[..start + good], shape.size)
      }
    } by {
      bad_lines.good_lines_go_on(contents, shape.size, start, start + good)
    }

    if first_misplaced(shape, buffer[..good]) is some(at) {
      prove every contents: List<u8> {
        if file.holds(contents) {
          not shape.is_in_order(contents) and order_ends_at(shape, contents, start + at)
        }
      } by {
        order_ends(shape, contents, start, at)
      }

      proof lists.multiples_add_up(start, at, shape.size)
      return :misplaced((start + at) / shape.size + 1)
    }

    prove every contents: List<u8> {
      if file.holds(contents) { shape.is_in_order(contents[..start + good]) }
    } by {
      if good > 0 { records.order_splits(shape, contents[..start + good], start) }
    }

    if bad_line_at is not none {
      proof lists.multiples_add_up(start, good, shape.size)
      return :halted(:bad_line(BadLine { record: (start + good) / shape.size + 1 }))
    }

    missing.add(shape, buffer[kept..end], proof_only(done))
    progress.advance(end - kept)
    buffer.copy_items(end - shape.size, 0, shape.size)
    done = start + end
  }

  // Records that have been added meanwhile may not be in order.
  file.check_size()
  :in_order(file.size / shape.size, missing)
}

expect buffer_size(100, 10_000_000, 1 << 30) == 262_100
expect buffer_size(100, 10_000_000, 299) == 200
expect buffer_size(1 << 22, 1 << 30, 1 << 30) == 1 << 23
expect buffer_size(100, 100, 100) == 100
expect buffer_size(100, 0, 0) == 0
expect buffer_size(100, 300, 199) fails TooLittleMemory { needed: 200, budget: 199 }
