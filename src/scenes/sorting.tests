// A sort that finishes, with its preview and its progress.
import server/scenarios {
  CommandResult, main_host, read_file, read_file_bytes, run_command, write_file,
}
import ../fake_device { Job }
import ../main { with_empty_disk, with_tool }
import ../model
import ./samples { already_sorted, fruit, fruit_preview, sort_fruit, sorted_fruit }
import ./tool { key_options, run_without_writing }

test "a file is sorted on a full disk, and no other is made" with scenarios {
  with_tool(() => {
    result = run_command(each("fruit -r 7", sort_fruit))
    expect result.exit_code == 0 and result.stderr.ends_with("tightsort: sorted 7 records\n")
    expect read_file("fruit") == sorted_fruit
    expect main_host().edit_disk(disk => disk.files.size) == 2
  })
}

test "a sorted file survives a power cut straight afterward" with scenarios {
  with_tool(() => {
    expect run_command(sort_fruit).exit_code == 0
    scenarios.power_loss()
    expect read_file("fruit") == sorted_fruit
  })
}

test "the command agrees with the model" (job: Job, spare_memory: u8, is_text: Bool)
    with scenarios {
  shape = job.any_shape.shape()
  contents = job.contents().map(byte => if is_text and byte < 32 { u8('\n') } else { byte })
  limit = 16 * Int(job.count) + 3 * shape.size + 144 + 8 * Int(spare_memory)
  with_empty_disk(() => {
    write_file("job", contents)
    var arguments = "job -r {shape.size} {key_options(job)} -m {limit}"
    if model.has_bad_line(shape, contents) {
      expect run_command(arguments).exit_code == 1
      expect read_file_bytes("job") == contents
      arguments += " --binary"
    }

    result = run_command(arguments)
    expect result.exit_code == 0
    expect result.stderr.contains("already sorted") == (model.sort(shape, contents) == contents)
    expect read_file_bytes("job") == model.sort(shape, contents)

    records = Int(job.count).with_noun("record", "records")
    expect run_without_writing(arguments).stderr.ends_with(already_sorted(records))
  })
}

test "a preview changes nothing, and a sort begins with the same one" with scenarios {
  with_tool(() => {
    expect run_command("{sort_fruit} --preview") == CommandResult { stdout: fruit_preview }
    expect read_file("fruit") == fruit
    expect run_command(sort_fruit).stdout == fruit_preview
  })
}

test "a sort whose preview can't be shown doesn't start" with scenarios {
  with_tool(() => {
    process = scenarios.start_command(sort_fruit)
    process.close_output()
    expect process.wait_for_exit(1m) == 1
    expect read_file("fruit") == fruit
  })
}

test "each stage is reported as it ends" with scenarios {
  with_tool(() => {
    expect run_command(sort_fruit).stderr.lines() == [
      "Sorting pieces: done",
      "Merging, pass 1 of 1: done",
      "Moving blocks home: done",
      "Waiting for the disk to save it all",
      "tightsort: sorted 7 records",
    ]
  })
}

test "a terminal shows a bar" with scenarios {
  with_tool(() => {
    process = scenarios.start_command(sort_fruit, has_terminal: true)
    expect process.wait_for_exit(1m) == 0
    expect process.terminal_output().contains("0%")
  })
}
