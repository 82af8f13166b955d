// Runs the sort on the real file.
import io
import sockets { SignalQueue }
import tasks
import unix { SignalKind }
import ./device { Device, Halted, Stage }
import ./plan { Plan }
import ./progress { Progress }
import ./record_file { RecordFile }
import ./sort

// After any of these but `write_failed`, the file has every record exactly once, and is synced.
pub type Outcome = sorted | stopped | read_failed(io.Error) | write_failed(io.Error)

// Each of these would otherwise end the program with records in memory, so it's a request to stop.
const stop_signals: List<SignalKind> = [:int, :term, :hup, :quit, :xcpu, :pwr, :alrm, :usr1, :usr2]

// How often a write is tried, a second apart, if it fails for any reason but a full disk.
const max_tries = 5

pub fn run(file: RecordFile, plan: Plan) -> Outcome {
  // A queue, unlike `until_signal`, has no grace period, and a second Ctrl-C doesn't kill it.
  sockets.receive_signals(stop_signals, signals => {
    var session = Session { file, signals, progress: Progress() }
    sort.sort(edit session, plan) catch _ {}  // The session has the reason.
    session.progress.end(if session.halt is none { "done" } else { "stopped" })
    session.progress.say("Waiting for the disk to save it all")
    file.sync() catch e { session.note_failed_write(e) }
    session.halt else :sorted
  })
}

// Once `halt` is set, nothing more is read.
type Session {
  file: read RecordFile,
  signals: read SignalQueue,
  progress: Progress,
  halt: Outcome? = none,
}

Session is Device {
  // The bar counts the bytes that are read, and the bytes that are written.
  fn begin(edit self, stage: Stage, bytes: Int) { @progress.begin(stage, 2 * bytes) }

  fn read(edit self, at: Int, edit into: [u8]) {
    if @halt is none and @signals.next(wait: 0s) is not none {
      @halt = :stopped
      @progress.say("Stopping. Leave this running while the records in memory are written back")
    }

    if @halt is not none { fail Halted {} }
    @file.read(at, edit into) catch e {
      @halt = :read_failed(e)
      fail Halted {}
    }

    @progress.advance(into.size)
  }

  fn write(edit self, at: Int, bytes: [u8]) {
    @write_patiently(at, bytes) catch e { @note_failed_write(e) }
    @progress.advance(bytes.size)
  }
}

// These bytes may be the only copy of their records. A disk that copies on write can be too full
// even to overwrite, and someone can mend that, so this waits for as long as it takes.
fn Session.write_patiently(edit self, at: Int, bytes: [u8]) {
  var tries = 0, has_asked = false
  loop {
    @file.write(at, bytes) catch e {
      if e.reason is not :full {
        tries += 1
        if tries == max_tries or @halt is some(:write_failed(_)) { fail e }
      } else if not replace(edit has_asked, true) {
        @progress.say(
          "The disk is too full to overwrite the file. Free some space, and the sort will go on."
            + " Killing it now would lose records"
        )
      }

      if tasks.sleep(1s) is not :woke { fail e }  // Nothing cancels the main task.
      continue
    }

    return
  }
}

// This outranks any other reason to halt, since only this one may have lost records.
fn Session.note_failed_write(edit self, error: io.Error) {
  if @halt is not some(:write_failed(_)) { @halt = :write_failed(error) }
}
