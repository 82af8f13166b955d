// Runs the sort on the real file.
import io
import net { Net }
import sockets { SignalQueue }
import system { Stdout }
import tasks
import unix { SignalKind }
import ./bad_lines { BadLine, FileKind }
import ./device { Device, Halted, Stage, overwritten }
import ./findings { Findings }
import ./halt { Halt }
import ./missing { Missing }
import ./outage { Outage }
import ./plan { Plan }
import ./progress { Progress }
import ./record_file { RecordFile, Resized }
import ./sort

// A sort that didn't finish is `unchanged` if it never tried a write, and `halted` if it did.
pub type Outcome = sorted(Missing) | already_sorted(Missing) | unchanged(Halt) | halted(Halt)

// Any signal that would otherwise end the program with records in memory is a request to stop.
pub const stop_signals: List<SignalKind> = SignalKind.all.filter(signal => {
  signal.can_be_received and signal is not :winch | :chld | :cont | :tstp | :urg
})

// `signals` has to be a queue of the `stop_signals`.
pub fn run(
  file: RecordFile,
  plan: Plan,
  kind: FileKind,
  signals: SignalQueue,
  edit progress: Progress,
) -> Outcome {
  proved require plan.file_size == file.size
  claim any Session.sort(_, followed, given) returned outcome {
    followed == plan and given == kind and outcome == result
  }

  // Nothing here prints in a way that waits for a reader. `Log` covers `Stderr` too.
  claim never uses Log
  claim never uses Stdout
  claim never uses Net except [Net.write_some]

  var session = Session { file, signals, progress, contents: placeholder(file.size) }
  outcome = session.sort(plan, kind)
  progress = session.progress
  outcome
}

// No proof can know what a file holds at first. So `Session.sort` is proved for any contents, and
// which are given here makes no difference to what runs.
fn placeholder(size: Size) -> ProofOnly<List<u8>> { proof_only(repeated_byte(0, size)) }

// Once `halt` is set, nothing more is read, and the stages write back the records that they hold.
type Session {
  file: read RecordFile,
  signals: read SignalQueue,
  progress: Progress,
  halt: Halt? = none,
  has_tried_write: Bool = false,
  contents: ProofOnly<List<u8>>,
  has_misread: ProofOnly<Bool> = proof_only(false),
  have_stages_failed: ProofOnly<Bool> = proof_only(false),
}
  claim @contents.size == @file.size
  // A bad line only comes from the stages, which is how `sort` knows that it's the true one.
  claim if @halt is some(:bad_line(_)) { @have_stages_failed }
  // So no write is ever tried after one has been skipped.
  claim every pub method {
    if (old self).is_called_off() { @is_called_off() }
  }

// Until the first write, the file has every record, so a halt leaves nothing to write back. From
// then on the writes are skipped, though `contents` still counts them.
fn Session.is_called_off(self) -> Bool { @halt is not none and not @has_tried_write }

spec fn Outcome.is_fault(self) -> Bool { self is :unchanged(:fault(_)) | :halted(:fault(_)) }

fn Session.sort(edit self, plan: Plan, kind: FileKind) -> Outcome {
  proved require plan.file_size == @file.size, not @has_tried_write, not @have_stages_failed

  // So long as reads gave back what was in the file, each outcome tells the truth about it.
  claim @has_misread or result.is_fault() or plan.shape.has_same_records(@contents, old @contents)
  claim if result is :sorted(_) | :already_sorted(_) and not @has_misread {
    plan.shape.is_in_order(@contents)
  }

  // Which of those two it says depends on how the file began.
  claim if result is :sorted(_) | :already_sorted(_) and not @has_misread {
    (result is :already_sorted(_)) == plan.shape.is_in_order(old @contents)
  }

  // A file that was in order is never written, even if the sort is stopped or a read fails.
  claim if plan.shape.is_in_order(old @contents) and not @has_misread {
    result.is_fault() or not @has_tried_write
  }

  // Text is only sorted if every record ends a line, and nothing changes from one that doesn't.
  claim if kind is :text and not @has_misread and not result.is_fault() {
    bad_lines.spares_bad_lines(old @contents, @contents, plan.shape.size)
      and if result is :sorted(_) | :already_sorted(_) {
        bad_lines.has_no_bad_line(old @contents, plan.shape.size)
      }
  }

  // The bad line that it reports is the first.
  claim if result is :unchanged(:bad_line(line)) | :halted(:bad_line(line)) and not @has_misread {
    kind is :text and line.is_true_of(old @contents, plan.shape.size)
  }

  // Only a file that no write was tried on is called unchanged, and only another can be damaged.
  claim if result is :already_sorted(_) | :unchanged(_) { not @has_tried_write }
  claim if result is :halted(_) { @has_tried_write }

  // Anything but a fault is only reported once all the writes have been synced.
  claim result.is_fault() or io.File.sync returned _
  claim before io.File.write_at(_, _, _) { io.File.sync never called }

  // It's also only reported if the file was last seen with the size that was sorted.
  claim result.is_fault() or (last io.File.size returned size and size == @file.size)

  findings = @run_stages(plan, kind)
  @progress.end(if @halt is none { "done" } else { "stopped" })
  @sync()
  if not @has_tried_write { @look_for_stop() }

  if @halt is some(halt) {
    return if @has_tried_write { :halted(halt) } else { :unchanged(halt) }
  }

  found = findings else panic("the stages only fail for a reason that has been noted")
  if found.was_in_order { :already_sorted(found.missing) } else { :sorted(found.missing) }
}

// Returns none if they didn't finish, and then `halt` says why.
fn Session.run_stages(edit self, plan: Plan, kind: FileKind) -> Findings? {
  proved require plan.file_size == @file.size

  sort.sort(edit self, plan, kind) catch failure {
    @have_stages_failed = proof_only(true)
    match failure {
      BadLine(line) => @note(:bad_line(line))
      Halted(_) => {}  // That comes from `read`, when the reason has already been noted.
    }

    return none
  }
}

fn Session.sync(edit self) {
  claim @halt is some(:fault(_))
    or (io.File.sync returned _ and last io.File.size returned size and size == @file.size)

  @progress.say("Waiting for the disk to save it all")
  @file.sync() catch failure {
    match failure {
      io.Error(e) => @note(:fault(:write_failed(e)))
      Resized(_) => @note(:fault(:resized))
    }
  }
}

Session is Device {
  spec fn contents(self) -> [u8] { @contents }
  spec fn has_written(self) -> Bool { @has_tried_write }
  spec fn is_faithful(self) -> Bool { not @has_misread and @halt is not some(:fault(_)) }

  // The bar counts the bytes that are read, and the bytes that are written or left.
  fn begin(edit self, stage: Stage, bytes: Size) { @progress.begin(stage.label(), 2 * bytes) }

  fn read(edit self, at: Int, edit into: [u8]) {
    claim if succeeds {
      any io.File.read_at(_, start, got) returned count {
        start == at and got == into and count == into.size
      }
    }

    @look_for_stop()
    if @halt is not none { fail Halted {} }
    @file.read(at, edit into) catch failure {
      match failure {
        io.Error(e) => @note(:read_failed(e))
        Resized(_) => @note(:fault(:resized))
      }

      fail Halted {}
    }

    @has_misread = proof_only(@has_misread or not appears_at(@contents, into, at))
    @progress.advance(into.size)
  }

  fn write(edit self, at: Int, bytes: [u8]) {
    // `contents` follows the real file: it's given just these bytes, and takes them or is reported.
    claim before io.File.write_at(_, start, written) { start == at and written == bytes }
    claim @halt is some(:fault(_)) or @is_called_off() or last io.File.write_at returned _
    claim @has_tried_write == (old @has_tried_write or io.File.write_at called)

    // The first write is only tried once it has seen that nobody has asked for a stop.
    claim before RecordFile.write(_, _, _, has_tried) {
      has_tried or last SignalQueue.next returned none
    }

    @contents = proof_only(overwritten(@contents, at, bytes))
    @write_patiently(at, bytes) catch failure {
      match failure {
        io.Error(e) => @note(:fault(:write_failed(e)))
        Resized(_) => @note(:fault(:resized))
      }
    }

    @progress.advance(bytes.size)
  }

  fn leave(edit self, _at: Int, size: Size) { @progress.advance(size) }
}

fn Session.note(edit self, halt: Halt) {
  proved require halt is not :bad_line(_) or @have_stages_failed

  if halt.outranks(@halt) { @halt = halt }
}

fn Session.look_for_stop(edit self) {
  if not Halt.stopped.outranks(@halt) or @signals.next(wait: 0s) is none { return }

  @note(:stopped)
  if @has_tried_write {
    @progress.say("Stopping. Leave this running while the records in memory are written back")
  }
}

// These bytes may be the only copy of their records, so this tries again for as long as `Outage`
// allows. Once one write has been lost, each of the others gets a single try.
fn Session.write_patiently(edit self, at: Int, bytes: [u8]) {
  proved require 0 <= at, at + bytes.size <= @file.size

  var failures = Outage(if @halt is some(:fault(:write_failed(_))) { 0s } else { outage.patience })
  loop {
    if not @has_tried_write { @look_for_stop() }
    if @is_called_off() { return }

    began = Clock.monotonic()
    @file.write(at, bytes, edit @has_tried_write) catch io.Error(e) {
      @wait_to_retry(edit failures, e, Clock.monotonic() - began)
      continue
    }

    return
  }
}

// Fails in the same way as the write did, if it's time to give up.
fn Session.wait_to_retry(edit self, edit failures: Outage, failure: io.Error, took: Duration) {
  if failures.gives_up_at(failure) { fail failure }
  if failures.add(failure, took) is some(warning) { @progress.say(warning) }
  if tasks.sleep(outage.retry_interval) is not :woke { fail failure }  // Nothing cancels this task.
  @progress.catch_up()
}
