// Runs the sort on the real file.
import io
import ./device { Device, Halted, Stage }
import ./plan { Plan }
import ./record_file { RecordFile }
import ./sort

// After any of these but `write_failed`, the file has every record exactly once, and is synced.
pub type Outcome = sorted | read_failed(io.Error) | write_failed(io.Error)

pub fn run(take file: RecordFile, plan: Plan) -> Outcome {
  var session = Session { file }
  sort.sort(edit session, plan) catch _ {}  // The session has the reason.
  session.file.sync() catch e { session.note_failed_write(e) }
  session.halt else :sorted
}

// Once `halt` is set, nothing more is read.
type Session { file: RecordFile, halt: Outcome? = none }

Session is Device {
  fn begin(edit self, _stage: Stage, _bytes: Int) {}

  fn read(edit self, at: Int, edit into: [u8]) {
    if @halt is none {
      @file.read(at, edit into) catch e { @halt = :read_failed(e) }
    }

    if @halt is not none { fail Halted {} }
  }

  fn write(edit self, at: Int, bytes: [u8]) {
    @file.write(at, bytes) catch e { @note_failed_write(e) }
  }
}

// This outranks any other reason to halt, since only this one may have lost records.
fn Session.note_failed_write(edit self, error: io.Error) {
  if @halt is not some(:write_failed(_)) { @halt = :write_failed(error) }
}
