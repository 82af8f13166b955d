// A file that's in order is left alone.
import server/scenarios { CommandResult, read_file, run_command, write_file }
import ../main { with_tool }
import ./samples {
  already_sorted, bad_line_refusal, fruit_preview, one_piece_preview, sort_fruit, sorted_fruit,
}
import ./tool { befall, paused_run, run_without_writing }

const four_sorted_fruit = "fig  0\nfig  2\npear 1\nplum 3\n"

const log_preview = """
  File    960 B, 120 records in 8 blocks
  Memory  896 B
  Disk    no extra space

  Disk traffic                       read     written
    Sort 4 pieces                   960 B       960 B
    Merge in 2 passes             1.9 KiB     1.9 KiB
    Move blocks home, at most       960 B       960 B
    Total, at most                3.8 KiB     3.8 KiB

  """

fn left_alone(preview: Str, records: Str, missing: Str = "") -> CommandResult {
  progress = "Sorting pieces: done\nWaiting for the disk to save it all\n"
  CommandResult { stdout: preview, stderr: "{progress}{missing}{already_sorted(records)}" }
}

test "an empty file is already sorted" with scenarios {
  with_tool(() => {
    result = run_command("empty -r 8")
    expect result.exit_code == 0 and result.stderr.ends_with(already_sorted("0 records"))
    expect result.stdout == """
      File    0 B, 0 records in 0 blocks
      Memory  88 B
      Disk    no extra space

      Disk traffic                       read     written
        Sort 0 pieces                     0 B         0 B

      """
    expect read_file("empty") == ""
  })
}

test "a file that's in order is left alone" with scenarios {
  (text, options, preview, records) = each(
    (four_sorted_fruit, "-r 7", one_piece_preview(28, "4 records in 1 block", 168), "4 records"),
    ("fig  0\n", "-r 7", one_piece_preview(7, "1 record in 1 block", 102), "1 record"),
    (sorted_fruit, "-r 7 -m 266", fruit_preview, "7 records"),
  )
  with_tool(() => {
    write_file("fruit", text)
    expect run_without_writing("fruit {options}") == left_alone(preview, records)
    expect read_file("fruit") == text
  })
}

test "whether a file is left alone depends on the keys" with scenarios {
  with_tool(() => {
    preview = one_piece_preview(28, "4 records in 1 block", 168)
    write_file("visits", "ann 30\nANN 30\nAnn   \nbob100\n")
    expect run_without_writing("visits -r 7 -k 0:3:nocase -k 3:3:number:desc")
      == left_alone(preview, "4 records", "1 record has no number in key 2\n")

    result = run_command("visits -r 7 --key-size 3")
    expect result.exit_code == 0 and result.stdout == preview
    expect result.stderr.ends_with("\ntightsort: sorted 4 records\n")
    expect run_without_writing("visits -r 7 --key-size 3") == left_alone(preview, "4 records")
    expect read_file("visits") == "ANN 30\nAnn   \nann 30\nbob100\n"
  })
}

test "records that tie across pieces are in order, and aren't merged" with scenarios {
  with_tool(() => {
    write_file("log", List.filled_by(120, n => "{(n / 3).zero_pad(4)} in\n").join(""))
    expect run_without_writing("log -r 8 -m 900") == left_alone(log_preview, "120 records")
  })
}

test "a large count of records that are already sorted has commas" with scenarios {
  with_tool(() => {
    write_file("many", "a\n".repeat(1234))
    expect run_without_writing("many -r 2").stderr.ends_with(already_sorted("1,234 records"))
  })
}

test "a file that's in order is previewed and refused like any other" with scenarios {
  with_tool(() => {
    write_file("fruit", sorted_fruit)
    expect run_command("{sort_fruit} --preview") == CommandResult { stdout: fruit_preview }

    write_file("fruit", four_sorted_fruit)
    result = run_command("fruit -r 7 -m 20")
    expect result.exit_code == 1 and result.stdout == "" and result.stderr.contains("memory")

    write_file("fruit", "a\nb\nc\n")
    expect run_command("fruit -r 3") == bad_line_refusal(3, 2)
  })
}

test "a file that gains a misplaced record isn't said to be already sorted" with scenarios {
  with_tool(() => {
    write_file("fruit", sorted_fruit)
    operation = each(1..=30)
    (result, was_added) = paused_run(sort_fruit, operation, process => befall(process, :append))
    if operation == 30 { expect not was_added }  // So no operation was left out.
    expect result.stderr.contains("already sorted") == not was_added
    expect result.exit_code == if (read_file("fruit") else "").lines().is_sorted() { 0 } else { 1 }
  })
}
