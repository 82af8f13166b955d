// What a command says as it ends. A refusal's reason is worded beside the type that it fails with.
import ./check { Verdict }
import ./ending { Ending }
import ./halt { Halt }

// A check's answer, for standard output. One that was halted has none.
pub fn answer(verdict: Verdict) -> Text? {
  match verdict {
    :in_order(count, _) => "In order: {records(count)}"
    :misplaced(record) => {
      (later, earlier) = (record.with_commas(), (record - 1).with_commas())
      "Not in order: record {later} belongs before record {earlier}"
    }
    :halted(_) => none
  }
}

// Missing numbers are only reported if the whole file has ended up in order.
pub fn missing_numbers(ending: Ending) -> List<Text> {
  match ending {
    :sort(:sorted(missing) | :already_sorted(missing), _) => missing.lines()
    :check(:in_order(_, missing)) => missing.lines()
    else => []
  }
}

// The last line on standard error. A preview and a check's answer need none.
pub fn last_line(ending: Ending) -> Text? {
  match ending {
    :previewed | :check(:in_order(_, _) | :misplaced(_)) => none
    :refused(reason) => unchanged(reason)
    :sort(:sorted(_), count) => "sorted {records(count)}"
    :sort(:already_sorted(_), count) => unchanged("already sorted, {records(count)}")
    :check(:halted(:stopped)) => unchanged("{reason_for(:stopped)}, before the check was done")
    :sort(:unchanged(halt), _) | :check(:halted(halt)) => unchanged(reason_for(halt))
    :sort(:halted(halt), _) => "{reason_for(halt)}. {state_after(halt)}"
  }
}

fn records(count: Size) -> Text { count.with_noun("record", "records") }

fn unchanged(reason: Str) -> Text { "{reason}. Nothing was changed" }

fn reason_for(halt: Halt) -> Text {
  match halt {
    :stopped => "stopped as asked"
    :bad_line(line) => "record {line.record.with_commas()} doesn't end with a line feed. "
      + "Mend it, or give --binary if the file isn't text"
    :read_failed(e) => "can't read {e}"
    :fault(:write_failed(e)) => "can't write {e}"
    :fault(:resized) => "another program changed the file's size during the sort"
  }
}

// What has become of a file that the sort has written.
fn state_after(halt: Halt) -> Text {
  match halt {
    :stopped => "The file isn't sorted yet, but it has every record exactly once"
    :bad_line(_) => "Earlier records may have been reordered, but it and all after it are untouched"
    :read_failed(_) => "The sort has stopped, and all the records that it had read are written back"
    :fault(_) => "THE FILE MAY BE DAMAGED: some records may be missing, and others repeated"
  }
}
