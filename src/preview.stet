// Describes a plan to the user, before anything changes.
import printf
import ./plan { Plan }

pub fn size_text(bytes: Int) -> Text { printf.format_size(bytes, :binary) }

// `unstored` is the most that the file's use of the disk can go up by.
pub fn text(plan: Plan, unstored: Int) -> Text {
  records = plan.record_count().with_noun("record", "records")
  blocks = plan.block_count().with_noun("block", "blocks")
  var lines = "File    {size_text(plan.file_size)}, {records} in {blocks}\n"
  lines += "Memory  {size_text(plan.memory())}\n"
  lines += if unstored == 0 {
    "Disk    no extra space\n\n"
  } else {
    "Disk    up to {size_text(unstored)} more, since the file is sparse or compressed\n\n"
  }

  traffic = plan.traffic()
  passes = plan.passes().size
  lines += row("Disk traffic", "read", "written")
  lines += traffic_row("Sort {plan.piece_count().with_noun("piece", "pieces")}", traffic.pieces)
  if passes > 0 {
    lines += traffic_row("Merge in {passes.with_noun("pass", "passes")}", traffic.merging)
    lines += traffic_row("Move blocks home, at most", traffic.moving)
    lines += traffic_row("Total, at most", traffic.total())
  }

  lines
}

fn traffic_row(stage: Str, bytes: Int) -> Text {
  row("  {stage}", size_text(bytes), size_text(bytes))
}

fn row(label: Str, read: Str, written: Str) -> Text {
  "{label.pad_end(28)} {read.pad_start(10)}  {written.pad_start(10)}\n"
}
