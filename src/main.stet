// tightsort FILE --record-size BYTES
//
// Sorts a file of fixed-size records within the file itself, or checks its order.
import cli
import io
import sockets { SignalQueue }
import system
import tasks
import ./check { Verdict }
import ./file_kind { FileKind }
import ./halt { Halt }
import ./memory
import ./missing { Missing }
import ./options { Options }
import ./plan { Plan }
import ./preview
import ./progress { Progress }
import ./record_file { RecordFile }
import ./session { Outcome }

// The only change that the program makes to any file is to write over bytes that this one has.
claim never uses files except [
  files.read,
  io.open_to_write,
  io.File.lock,
  io.File.sync,
  RecordFile.write,
]

claim before io.open_to_write(_, create, _) { not create }

// Each write goes through the device, so the sort's proofs know of it.
claim never uses RecordFile.write except [session.Session.write]

// A wrong command line exits with 2.
table Exit       | code: u8 {
  done           | 0
  refused        | 1
  stopped        | 3
  read_failed    | 4
  may_be_damaged | 5
  not_in_order   | 6
  bad_line       | 7
}

spec fn kind_for(options: Options, contents: [u8]) -> FileKind {
  if not options.binary and file_kind.begins_as_text(contents) { :text } else { :binary }
}

// Says how to treat the file, but first refuses a record size that can't be right.
fn checked_kind(options: Options, file: RecordFile) -> FileKind {
  file.check_whole_records(options.record_size)
  if options.binary { :binary } else { file_kind.guess(file, options.record_size) }
}

fn make_plan(options: Options, file: RecordFile) -> Plan {
  claim if succeeds {
    result.shape == options.shape() and result.file_size == file.size
  }

  claim if succeeds {
    any memory.budget(_) returned budget { result.memory() <= budget }
  }

  claim if succeeds and options.memory is some(limit) { result.memory() <= max(limit.bytes, 0) }

  plan.choose(options.shape(), file.size, memory.budget(options.memory?.bytes))
}

fn show_preview(chosen: Plan, unstored: Int) { io.write_stdout(preview.text(chosen, unstored)) }

// Runs a sort or a check, with its requests to stop and its progress display. Signals are no longer
// held when it waits to print, so they can end that wait.
fn attended<R: Owned, E>(work: fn(SignalQueue, edit Progress) -> R fails E) -> R fails E {
  progress.shown((edit display) => {
    // A queue, unlike `until_signal`, has no grace period, and a second Ctrl-C doesn't kill it.
    sockets.receive_signals(session.stop_signals, signals => work(signals, edit display))
  })
}

// The preview waits for its reader, but a request to stop doesn't.
fn show_preview_unless_stopped(chosen: Plan, unstored: Int, signals: SignalQueue) -> Halt? {
  claim if succeeds and result is none { show_preview(chosen: chosen) returned _ }

  var halt: Halt? = none
  tasks.cancel_when_with(
    edit halt,
    () => show_preview(chosen, unstored),
    noted => {
      if signals.next() is not none { noted = :stopped }
    },
  ) catch e {
    if halt is none { fail e }
  }

  halt
}

// A failure is a refusal, and comes before anything has changed.
fn run(options: Options) -> u8 {
  claim if options.check {
    RecordFile.write never called and io.open_to_write never called
  }

  if options.check { run_check(options) } else { run_sort(options) }
}

fn run_sort(options: Options) -> u8 {
  claim if fails { RecordFile.write never called }
  claim if options.preview { RecordFile.write never called }

  // Whatever the file holds, no plan is shown or run if it has an early bad line.
  claim before show_preview(shown, _) {
    options.binary or every contents: List<u8> {
      if io.holds(options.file.path().display(), contents) {
        not file_kind.has_early_bad_line(contents, shown.shape.size)
      }
    }
  }

  // And no other file is refused for that.
  claim if fails file_kind.EarlyBadLine(_) {
    not options.binary and every contents: List<u8> {
      if io.holds(options.file.path().display(), contents) {
        file_kind.has_early_bad_line(contents, options.record_size)
      }
    }
  }

  // The exit code is the one for the sort's own outcome.
  claim if succeeds and not options.preview {
    (any session.run(_, _, _, _, _) returned outcome { result == exit_for(outcome) })
      or (session.run never called and result == exit_for(:unchanged(:stopped)))
  }

  path = options.file.path()
  if options.preview {
    file = RecordFile.open_to_preview(path)
    _ = checked_kind(options, file)
    show_preview(make_plan(options, file), file.unstored)
    return Exit.done.code
  }

  (outcome, chosen) = attended((signals, edit display) => sort_file(options, signals, edit display))
  report_outcome(outcome, chosen)
}

fn sort_file(options: Options, signals: SignalQueue, edit display: Progress) -> (Outcome, Plan) {
  claim if fails { RecordFile.write never called }
  claim before session.run(_, followed, _, _, _) { show_preview(chosen: followed) returned _ }
  claim before session.run(_, followed, _, _, _) {
    any memory.budget(_) returned budget { followed.memory() <= budget }
  }

  claim before session.run(_, followed, _, _, _) {
    if options.memory is some(limit) { followed.memory() <= max(limit.bytes, 0) }
  }

  // The sort looks at every line just if the file begins as text, and there's no --binary.
  claim before session.run(_, _, kind, _, _) {
    every contents: List<u8> {
      if io.holds(options.file.path().display(), contents) { kind == kind_for(options, contents) }
    }
  }

  // `run_sort` claims the same, and is far quicker to prove with it stated here.
  claim if fails file_kind.EarlyBadLine(_) {
    not options.binary and every contents: List<u8> {
      if io.holds(options.file.path().display(), contents) {
        file_kind.has_early_bad_line(contents, options.record_size)
      }
    }
  }

  file = RecordFile.open_to_sort(options.file.path())
  kind = checked_kind(options, file)
  chosen = make_plan(options, file)
  if show_preview_unless_stopped(chosen, file.unstored, signals) is some(halt) {
    return (:unchanged(halt), chosen)
  }

  (session.run(file, chosen, kind, signals, edit display), chosen)
}

// These are README.md's exit codes.
spec fn exit_for(outcome: Outcome) -> Int {
  match outcome {
    :sorted(_) | :already_sorted(_) => 0
    :unchanged(:fault(_)) => 1
    :unchanged(:stopped) | :halted(:stopped) => 3
    :unchanged(:read_failed(_)) | :halted(:read_failed(_)) => 4
    :halted(:fault(_)) => 5
    :unchanged(:bad_line(_)) | :halted(:bad_line(_)) => 7
  }
}

fn report_outcome(outcome: Outcome, chosen: Plan) -> u8 {
  claim result == exit_for(outcome)

  records = chosen.record_count().with_noun("record", "records")
  match outcome {
    :sorted(missing) => {
      report_missing(missing)
      report(:done, "sorted {records}")
    }
    :already_sorted(missing) => {
      report_missing(missing)
      report(:done, "already sorted, {records}. Nothing was changed")
    }
    :unchanged(halt) => report_unchanged(halt)
    :halted(halt) => report(exit_after(halt), "{reason_for(halt)}. {state_after(halt)}")
  }
}

fn report_unchanged(halt: Halt) -> u8 {
  claim result == exit_for(:unchanged(halt))

  exit = if halt is :fault(_) { Exit.refused } else { exit_after(halt) }
  report(exit, "{reason_for(halt)}. Nothing was changed")
}

fn reason_for(halt: Halt) -> Text {
  match halt {
    :stopped => "stopped as asked"
    :bad_line(line) => "record {line.record.with_commas()} doesn't end with a line feed. "
      + "Mend it, or give --binary if the file isn't text"
    :read_failed(e) => "can't read {e}"
    :fault(:write_failed(e)) => "can't write {e}"
    :fault(:resized) => "another program changed the file's size during the sort"
  }
}

table exit_after(halt: Halt) -> Exit {
  :stopped        => :stopped
  :bad_line(_)    => :bad_line
  :read_failed(_) => :read_failed
  :fault(_)       => :may_be_damaged
}

// What has become of a file that the sort has written.
fn state_after(halt: Halt) -> Text {
  match halt {
    :stopped => "The file isn't sorted yet, but it has every record exactly once"
    :bad_line(_) => "Earlier records may have been reordered, but it and all after it are untouched"
    :read_failed(_) => "The sort has stopped, and all the records that it had read are written back"
    :fault(_) => "THE FILE MAY BE DAMAGED: some records may be missing, and others repeated"
  }
}

fn run_check(options: Options) -> u8 {
  claim never uses files except [files.read]
  claim before check.run(_, _, _, budget, _, _) {
    if options.memory is some(limit) { budget <= max(limit.bytes, 0) }
  }

  // Whatever the file holds, the verdict that's reported is the true one.
  claim before report_verdict(reported) {
    every contents: List<u8> {
      if io.holds(options.file.path().display(), contents) {
        reported.is_true_of(options.shape(), kind_for(options, contents), contents)
      }
    }
  }

  claim if succeeds {
    any report_verdict(_) returned code { result == code }
  }

  path = options.file.path()
  verdict = attended((signals, edit display) => {
    file = RecordFile.open_to_read(path)
    kind = checked_kind(options, file)
    check.run(
      file,
      options.shape(),
      kind,
      memory.budget(options.memory?.bytes),
      signals,
      edit display,
    )
  })

  report_verdict(verdict)
}

fn report_verdict(verdict: Verdict) -> u8 {
  claim if succeeds {
    result == match verdict {
      :in_order(_, _) => 0
      :misplaced(_) => 6
      :halted(halt) => exit_for(:unchanged(halt))
    }
  }

  match verdict {
    :in_order(records, missing) => {
      io.write_stdout("In order: {records.with_noun("record", "records")}\n")
      report_missing(missing)
      Exit.done.code
    }
    :misplaced(record) => {
      (later, earlier) = (record.with_commas(), (record - 1).with_commas())
      io.write_stdout("Not in order: record {later} belongs before record {earlier}\n")
      Exit.not_in_order.code
    }
    :halted(:stopped) =>
      report(:stopped, "stopped as asked, before the check was done. Nothing was changed")
    :halted(halt) => report_unchanged(halt)
  }
}

fn report_missing(missing: Missing) {
  for line in missing.lines() { io.print_error(line) }
}

fn report(exit: Exit, message: Str) -> u8 {
  // A job that was asked to stop mustn't stay suspended just to say that it has.
  if exit is :stopped and progress.would_suspend() { return exit.code }

  io.report(exit.code, "tightsort: {system.unquoted_line(message)}")
}

fn main() -> u8 {
  options = cli.read<Options>("tightsort") catch e { return cli.report(e) }
  run(options) catch refusal { report(:refused, "{refusal}. Nothing was changed") }
}
