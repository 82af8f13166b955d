// `--check` tells whether a file is in order, and never changes it.
import server/scenarios { main_host, read_file, run_command, write_file }
import ../fake_device { Job }
import ../main { with_tool }
import ../model
import ./samples {
  answer, by_last_letter, bad_line_refusal, four_fruit, fruit, owed, register, sort_fruit,
  sorted_fruit,
}
import ./tool { checked, expect_refusal, key_options, paused_run }

// With room for two records, this makes six reads after the look.
const check_fruit = "fruit -r 7 --check -m 14"

// Four find and measure the file, one is the look, and then come the reads.
const operations_to_last_read = 4 + 1 + 6

test "a check counts the records that are in order" with scenarios {
  (text, options, records) = each(
    (by_last_letter(register), "-r 21 --key-start 19 --key-size 1", "8 records"),
    (by_last_letter(register), "-r 21 -k 0:8:nocase -k 8:10:desc", "8 records"),
    (by_last_letter(owed), "-r 25 -k 23:1", "10 records"),
    (sorted_fruit, "-r 7 -m 14", "7 records"),
    ("a\n".repeat(1234), "-r 2", "1,234 records"),
    ("a\n", "-r 2 -m 2", "1 record"),
    ("", "-r 2", "0 records"),
  )
  with_tool(() => {
    expect checked(text, options) == answer(0, "In order: {records}")
  })
}

test "a check that passes reports missing numbers" with scenarios {
  with_tool(() => {
    expect checked("ann 30\nANN  4\nAnn   \nbob100\n", "-r 7 -k 0:3:nocase -k 3:3:number:desc")
      == answer(0, "In order: 4 records", "1 record has no number in key 2\n")

    // This key takes in the line's ending.
    expect checked("30\n 4\n10\n", "-r 3 -k 0:3:number")
      == answer(0, "In order: 3 records", "3 records have no number in key 1\n")
  })
}

test "a check names the first record that's out of order" with scenarios {
  (text, options, later, earlier) = each(
    (" -10\n  -9\n   0\n -.0\n  2.\n  10\n - 5\n  11\n   3\n", "-r 5 -k 0:4:number", "8", "7"),
    (fruit, "-r 7", "2", "1"),
    ("zoe  \nÉva \néva \nÉva \n", "-r 6 -k 0:5:nocase", "4", "3"),
    ("b\n".repeat(1000) + "a\n", "-r 2 -m 100", "1,001", "1,000"),
  )
  with_tool(() => {
    expect checked(text, options)
      == answer(6, "Not in order: record {later} belongs before record {earlier}")
  })
}

test "a check agrees with the model" (job: Job, moved: u8?, spare_memory: u8) with scenarios {
  // The file is in order, but for a copy of one record, which may have been put before its last.
  shape = job.any_shape.shape()
  var records = model.split(shape, model.sort(shape, job.contents()))
  if moved is some(from) and from < records.size { records.insert(records.size - 1, records[from]) }
  contents = records.flatten()
  options = "-r {shape.size} --binary {key_options(job)} -m {2 * shape.size + spare_memory}"
  expected = if model.first_misplaced(shape, contents) is some(number) {
    answer(6, "Not in order: record {number} belongs before record {number - 1}")
  } else {
    missing = model.missing(shape, contents).lines().map(line => "{line}\n").join("")
    answer(0, "In order: {records.size.with_noun("record", "records")}", missing)
  }

  with_tool(() => { expect checked(contents, options) == expected })
}

test "a check finds a misplaced record wherever its reads begin and end" with scenarios {
  (at, memory) = (each(1..8), each(2..=9))
  var letters = copy "bcdefghi".bytes
  letters[at] = 'a'
  with_tool(() => {
    expect checked(letters, "-r 1 -m {memory}")
      == answer(6, "Not in order: record {at + 1} belongs before record {at}")
  })
}

test "a check refuses what it can't read as records" with scenarios {
  with_tool(() => {
    expect checked(four_fruit, "-r 4 -k 0:2") == bad_line_refusal(4, 7)
    expect checked(four_fruit, "-r 4 -k 0:2 --binary").exit_code == 6
    expect_refusal(
      "fruit -r 8 --check",
      "the file's 49 bytes aren't a whole number of 8-byte records",
    )
    expect_refusal("nothing -r 7 --check", "\"nothing\": no such file or folder")
    expect_refusal(
      "fruit -r 7 --check -m 13",
      "the check needs 14 bytes of memory, and only 13 can be used",
    )
    for wrong in ["--preview", "-k 0:4 --key-start 0", "-k 0:8"] {
      result = checked(four_fruit, "-r 7 {wrong}")
      expect result.exit_code == 2 and result.stdout == ""
    }
  })
}

test "whichever call to the disk fails, a check is refused" with scenarios {
  with_tool(() => {
    write_file("fruit", sorted_fruit)
    call = each(0..20)
    main_host().edit_disk(disk => { disk.failing_calls = [call] })
    result = run_command(check_fruit)
    unreached = main_host().edit_disk(disk => replace(edit disk.failing_calls, []))
    if call == 19 { expect not unreached.is_empty() }  // So no call was left out.
    if unreached.is_empty() {
      expect result.exit_code == 1 and result.stdout == ""
    } else {
      expect result == answer(0, "In order: 7 records")
    }

    expect read_file("fruit") == sorted_fruit
  })
}

test "a check whose answer can't be shown is refused" with scenarios {
  with_tool(() => {
    write_file("fruit", each(fruit, sorted_fruit))
    process = scenarios.start_command(check_fruit)
    process.close_output()
    expect process.wait_for_exit(1m) == 1
  })
}

test "a check shows a bar on a terminal" with scenarios {
  with_tool(() => {
    process = scenarios.start_command(check_fruit, has_terminal: true)
    expect process.wait_for_exit(1m) == 6
    expect process.terminal_output().contains("0%")
  })
}

test "a file that's resized during a check isn't said to be in order" with scenarios {
  with_tool(() => {
    write_file("fruit", sorted_fruit)
    (operation, size) = (each(1..=30), each(42, 56))
    (result, was_resized) = paused_run(check_fruit, operation, _ => main_host().edit_disk(disk => {
      disk.files["fruit"] = copy "plum 3\n{sorted_fruit}".bytes[..size]
    }))

    if operation == 30 { expect not was_resized }  // So no operation was left out.
    expect (result.exit_code == 0) == not was_resized
    expect result.stdout.starts_with("In order") == not was_resized
  })
}

test "a request to stop, up to a check's last read, exits with 3" with scenarios {
  with_tool(() => {
    write_file("fruit", sorted_fruit)
    operation = each(1..=operations_to_last_read + 1)
    (result, _) = paused_run(check_fruit, operation, process => process.signal(:int))
    if operation <= operations_to_last_read {
      expect result.exit_code == 3 and result.stdout == ""
    } else {
      expect result.exit_code == 0 and result.stdout == "In order: 7 records\n"
    }

    expect read_file("fruit") == sorted_fruit
  })
}

test "a check doesn't get in the way of a sort" with scenarios {
  with_tool(() => {
    operation = each(1..=20)
    write_file("fruit", sorted_fruit)
    (result, _) =
      paused_run(check_fruit, operation, _ => { expect run_command(sort_fruit).exit_code == 0 })

    expect result == answer(0, "In order: 7 records")
  })
}
