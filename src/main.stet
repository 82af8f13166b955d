// tightsort FILE --record-size BYTES
//
// Sorts a file of fixed-size records within the file itself, or checks its order.
import cli
import io
import sockets { SignalQueue }
import system
import tasks
import ./bad_lines { FileKind }
import ./check { Verdict }
import ./ending { Ending, code_for }
import ./file_kind
import ./halt { Halt }
import ./memory
import ./messages
import ./options { Options }
import ./plan { Plan }
import ./preview
import ./progress { Progress }
import ./record_file { RecordFile }
import ./session

// The only change that the program makes to any file is to write over bytes that this one has.
claim never uses files except [
  files.read,
  io.open_to_write,
  io.File.lock,
  io.File.sync,
  RecordFile.write,
]

claim before io.open_to_write(_, create, _) { not create }

// Each write goes through the device, so the sort's proofs know of it.
claim never uses RecordFile.write except [session.Session.write]

spec fn kind_for(options: Options, contents: [u8]) -> FileKind {
  if not options.binary and file_kind.begins_as_text(contents) { :text } else { :binary }
}

// Says how to treat the file, but first refuses a record size that can't be right.
fn checked_kind(options: Options, file: RecordFile) -> FileKind {
  file.check_whole_records(options.record_size)
  if options.binary { :binary } else { file_kind.guess(file, options.record_size) }
}

fn make_plan(options: Options, file: RecordFile) -> Plan {
  claim if succeeds {
    result.shape == options.shape() and result.file_size == file.size
  }

  claim if succeeds {
    any memory.budget(_) returned budget { result.memory() <= budget }
  }

  claim if succeeds and options.memory is some(limit) { result.memory() <= max(limit.bytes, 0) }

  plan.choose(options.shape(), file.size, memory.budget(options.memory?.bytes))
}

fn show_preview(chosen: Plan, unstored: Int) { io.write_stdout(preview.text(chosen, unstored)) }

// Runs a sort or a check, with its requests to stop and its progress display. Signals are no longer
// held when it waits to print, so they can end that wait.
fn attended<R: Owned, E>(work: fn(SignalQueue, edit Progress) -> R fails E) -> R fails E {
  progress.shown((edit display) => {
    // A queue, unlike `until_signal`, has no grace period, and a second Ctrl-C doesn't kill it.
    sockets.receive_signals(session.stop_signals, signals => work(signals, edit display))
  })
}

// The preview waits for its reader, but a request to stop doesn't.
fn show_preview_unless_stopped(chosen: Plan, unstored: Int, signals: SignalQueue) -> Halt? {
  claim if succeeds and result is none { show_preview(chosen: chosen) returned _ }

  var is_stopped = false
  tasks.cancel_when_with(
    edit is_stopped,
    () => show_preview(chosen, unstored),
    stopped => { stopped = signals.next() is not none },
  ) catch e {
    if not is_stopped { fail e }
  }

  if is_stopped { :stopped } else { none }
}

// A failure is a refusal, and comes before anything has changed.
fn run(options: Options) -> Ending {
  claim if options.check {
    RecordFile.write never called and io.open_to_write never called
  }

  if options.check { run_check(options) } else { run_sort(options) }
}

fn run_sort(options: Options) -> Ending {
  claim if fails { RecordFile.write never called }
  claim if options.preview { RecordFile.write never called }

  // Whatever the file holds, no plan is shown or run if it has an early bad line.
  claim before show_preview(shown, _) {
    options.binary or every contents: List<u8> {
      if io.holds(options.file.path().display(), contents) {
        not file_kind.has_early_bad_line(contents, shown.shape.size)
      }
    }
  }

  // And no other file is refused for that.
  claim if fails file_kind.EarlyBadLine(_) {
    not options.binary and every contents: List<u8> {
      if io.holds(options.file.path().display(), contents) {
        file_kind.has_early_bad_line(contents, options.record_size)
      }
    }
  }

  claim if succeeds and not options.preview {
    any sort_file(_, _, _) returned ending { result == ending }
  }

  path = options.file.path()
  if options.preview {
    file = RecordFile.open_to_preview(path)
    _ = checked_kind(options, file)
    show_preview(make_plan(options, file), file.unstored)
    return :previewed
  }

  attended((signals, edit display) => sort_file(options, signals, edit display))
}

fn sort_file(options: Options, signals: SignalQueue, edit display: Progress) -> Ending {
  claim if fails { RecordFile.write never called }
  claim before session.run(_, followed, _, _, _) { show_preview(chosen: followed) returned _ }
  claim before session.run(_, followed, _, _, _) {
    any memory.budget(_) returned budget { followed.memory() <= budget }
  }

  claim before session.run(_, followed, _, _, _) {
    if options.memory is some(limit) { followed.memory() <= max(limit.bytes, 0) }
  }

  // The sort looks at every line just if the file begins as text, and there's no --binary.
  claim before session.run(_, _, kind, _, _) {
    every contents: List<u8> {
      if io.holds(options.file.path().display(), contents) { kind == kind_for(options, contents) }
    }
  }

  // `run_sort` claims the same, and is far quicker to prove with it stated here.
  claim if fails file_kind.EarlyBadLine(_) {
    not options.binary and every contents: List<u8> {
      if io.holds(options.file.path().display(), contents) {
        file_kind.has_early_bad_line(contents, options.record_size)
      }
    }
  }

  // It ends with the sort's own outcome, unless it was stopped before the sort began.
  claim if succeeds {
    (any session.run(_, _, _, _, _) returned outcome { result is :sort(own, _) and own == outcome })
      or (session.run never called
        and RecordFile.write never called
        and result is :sort(:unchanged(:stopped), _))
  }

  file = RecordFile.open_to_sort(options.file.path())
  kind = checked_kind(options, file)
  chosen = make_plan(options, file)
  if show_preview_unless_stopped(chosen, file.unstored, signals) is some(halt) {
    return :sort(:unchanged(halt), chosen.record_count())
  }

  :sort(session.run(file, chosen, kind, signals, edit display), chosen.record_count())
}

fn run_check(options: Options) -> Ending {
  claim never uses files except [files.read]
  claim before check.run(_, _, _, budget, _, _) {
    if options.memory is some(limit) { budget <= max(limit.bytes, 0) }
  }

  // Whatever the file holds, the verdict that's reported is the true one.
  claim before show_answer(reported) {
    every contents: List<u8> {
      if io.holds(options.file.path().display(), contents) {
        reported.is_true_of(options.shape(), kind_for(options, contents), contents)
      }
    }
  }

  claim if succeeds {
    any show_answer(reported) returned _ { result == :check(reported) }
  }

  path = options.file.path()
  verdict = attended((signals, edit display) => {
    file = RecordFile.open_to_read(path)
    kind = checked_kind(options, file)
    check.run(
      file,
      options.shape(),
      kind,
      memory.budget(options.memory?.bytes),
      signals,
      edit display,
    )
  })

  show_answer(verdict)
  :check(verdict)
}

fn show_answer(verdict: Verdict) {
  if messages.answer(verdict) is some(line) { io.write_stdout("{line}\n") }
}

// Prints the last lines, and returns the exit code.
fn report(ending: Ending) -> u8 {
  claim result == code_for(ending)

  exit = ending.exit()

  // A job that was asked to stop mustn't stay suspended just to say that it has.
  if exit is :stopped and progress.would_suspend() { return exit.code }

  for line in messages.missing_numbers(ending) { io.print_error(line) }
  line = messages.last_line(ending) else return exit.code
  io.report(exit.code, "tightsort: {system.unquoted_line(line)}")
}

fn main() -> u8 {
  claim every run_sort(_) returned ending { result == code_for(ending) }
  claim every run_check(_) returned ending { result == code_for(ending) }

  options = cli.read<Options>("tightsort") catch e { return cli.report(e) }
  report(run(options) catch refusal { :refused("{refusal}") })
}
