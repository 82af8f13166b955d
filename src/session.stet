// Runs the sort on the real file.
import io
import sockets { SignalQueue }
import tasks
import unix { SignalKind }
import ./device { Device, Halted, Stage, overwritten }
import ./missing { Missing }
import ./pieces { Findings }
import ./plan { Plan }
import ./progress { Progress }
import ./record_file { RecordFile, Resized }
import ./sort

// After any of these but `damaged`, the file has every record exactly once, and is synced.
pub type Outcome =
  | sorted(Missing)
  | already_sorted(Missing)
  | stopped
  | read_failed(io.Error)
  | damaged(Damage)

// Why records may have been lost.
pub type Damage = write_failed(io.Error) | resized

// Any signal that would otherwise end the program with records in memory is a request to stop.
pub const stop_signals: List<SignalKind> = SignalKind.all.filter(signal => {
  signal.can_be_received and signal is not :winch | :chld | :cont | :tstp | :urg
})

// How long a write is tried, every second, if it fails for any reason but a full disk.
const patience = 2m

pub fn run(file: RecordFile, plan: Plan) -> Outcome {
  proved require plan.file_size == file.size
  claim any Session.sort(_, followed) returned outcome { followed == plan and outcome == result }

  // A queue, unlike `until_signal`, has no grace period, and a second Ctrl-C doesn't kill it.
  sockets.receive_signals(stop_signals, signals => {
    var session = Session { file, signals, progress: Progress(), contents: placeholder(file.size) }
    session.sort(plan)
  })
}

// No proof can know what a file holds at first. So `Session.sort` is proved for any contents, and
// which are given here makes no difference to what runs.
fn placeholder(size: Size) -> ProofOnly<List<u8>> { proof_only(repeated_byte(0, size)) }

// Once `halt` is set, nothing more is read.
type Session {
  file: read RecordFile,
  signals: read SignalQueue,
  progress: Progress,
  halt: Outcome? = none,
  contents: ProofOnly<List<u8>>,
  has_written: ProofOnly<Bool> = proof_only(false),
  has_misread: ProofOnly<Bool> = proof_only(false),
}
  claim @contents.size == @file.size
  claim @halt is not some(:sorted(_) | :already_sorted(_))

fn Session.sort(edit self, plan: Plan) -> Outcome {
  proved require plan.file_size == @file.size

  // So long as reads gave back what was in the file, each outcome tells the truth about it.
  claim @has_misread
    or result is :damaged(_)
    or plan.shape.has_same_records(@contents, old @contents)
  claim if result is :sorted(_) | :already_sorted(_) and not @has_misread {
    plan.shape.is_in_order(@contents)
  }

  // Which of those two it says depends on how the file began.
  claim if result is :sorted(_) | :already_sorted(_) and not @has_misread {
    (result is :already_sorted(_)) == plan.shape.is_in_order(old @contents)
  }

  // A file that was in order is never written, even if the sort is stopped or a read fails.
  claim if plan.shape.is_in_order(old @contents) and not @has_misread {
    result is :damaged(_) or @has_written == old @has_written
  }

  // Damage is only reported of a file that it tried to write.
  claim if result is :damaged(_) { @has_written }

  // Anything but damage is only reported once all the writes have been synced.
  claim result is :damaged(_) or io.File.sync returned _
  claim before io.File.write_at(_, _, _) { io.File.sync never called }

  // It's also only reported if the file was last seen with the size that was sorted.
  claim result is :damaged(_) or (last io.File.size returned size and size == @file.size)

  findings = sort.sort(edit self, plan) catch _ {
    @halt = @halt else :stopped
    Findings { was_in_order: false, missing: Missing {} }
  }

  @progress.end(if @halt is none { "done" } else { "stopped" })
  @progress.say("Waiting for the disk to save it all")
  @file.sync() catch failure {
    match failure {
      io.Error(e) => @note_damage(:write_failed(e))
      Resized(_) => @note_damage(:resized)
    }
  }

  if @halt is some(halt) { return halt }
  if findings.was_in_order { :already_sorted(findings.missing) } else { :sorted(findings.missing) }
}

Session is Device {
  spec fn contents(self) -> [u8] { @contents }
  spec fn has_written(self) -> Bool { @has_written }
  spec fn is_faithful(self) -> Bool { not @has_misread and @halt is not some(:damaged(_)) }

  // The bar counts the bytes that are read, and the bytes that are written or left.
  fn begin(edit self, stage: Stage, bytes: Size) { @progress.begin(stage, 2 * bytes) }

  fn read(edit self, at: Int, edit into: [u8]) {
    claim if succeeds {
      any io.File.read_at(_, start, got) returned count {
        start == at and got == into and count == into.size
      }
    }

    if @halt is none and @signals.next(wait: 0s) is not none {
      @halt = :stopped
      @progress.say("Stopping. Leave this running while the records in memory are written back")
    }

    if @halt is not none { fail Halted {} }
    @file.read(at, edit into) catch failure {
      @halt = match failure {
        io.Error(e) => :read_failed(e)
        Resized(_) => :damaged(:resized)
      }

      fail Halted {}
    }

    @has_misread = proof_only(@has_misread or not appears_at(@contents, into, at))
    @progress.advance(into.size)
  }

  fn write(edit self, at: Int, bytes: [u8]) {
    // `contents` follows the real file: it's given just these bytes, and takes them or is reported.
    claim before io.File.write_at(_, start, written) { start == at and written == bytes }
    claim @halt is some(:damaged(_)) or last io.File.write_at returned _

    @write_patiently(at, bytes) catch failure {
      match failure {
        io.Error(e) => @note_damage(:write_failed(e))
        Resized(_) => @note_damage(:resized)
      }
    }

    @contents = proof_only(overwritten(@contents, at, bytes))
    @has_written = proof_only(true)
    @progress.advance(bytes.size)
  }

  fn leave(edit self, _at: Int, size: Size) { @progress.advance(size) }
}

// These bytes may be the only copy of their records. A disk that copies on write can be too full
// even to overwrite, and someone can mend that, so this waits for as long as it takes.
fn Session.write_patiently(edit self, at: Int, bytes: [u8]) {
  proved require 0 <= at, at + bytes.size <= @file.size

  // Only failed tries and the second after each use up the patience, so a wait for room doesn't.
  var spent = 0s, has_asked = false
  loop {
    began = Clock.monotonic()
    @file.write(at, bytes) catch io.Error(e) {
      if e.reason is not :full {
        if spent >= patience or @halt is some(:damaged(:write_failed(_))) { fail e }
        if spent == 0s {
          @progress.say(
            "A write failed. The sort is trying again for two minutes, and killing it would lose"
              + " records"
          )
        }

        spent += Clock.monotonic() - began + 1s
      } else if not replace(edit has_asked, true) {
        @progress.say(
          "The disk is too full to overwrite the file. Free some space, and the sort will go on."
            + " Killing it now would lose records"
        )
      }

      if tasks.sleep(1s) is not :woke { fail e }  // Nothing cancels the main task.
      continue
    }

    return
  }
}

// Damage outranks any other reason to halt, and the first write that failed outranks other damage.
fn Session.note_damage(edit self, damage: Damage) {
  if @halt is not some(:damaged(:write_failed(_))) { @halt = :damaged(damage) }
}
