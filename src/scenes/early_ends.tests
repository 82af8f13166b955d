// A sort that's stopped or ends early says truly whether it has changed the file.
import unix { SignalKind }
import server/scenarios { CommandResult, main_host, read_file, write_file }
import ../main { with_tool }
import ./samples { four_fruit, reversed_fruit, sort_fruit, sorted_fruit }
import ./tool { Mishap, befall, first_read, last_line, paused_run }

const called_off = "tightsort: stopped as asked. Nothing was changed"

test "Ctrl-C during the last read of a file that fits in memory calls the sort off" with scenarios {
  with_tool(() => {
    write_file("fruit", four_fruit)
    arguments = "fruit -r 7"  // The file is one block.
    (result, _) = paused_run(arguments, first_read(arguments), process => process.signal(:int))
    expect result.exit_code == 3 and last_line(result) == called_off
    expect read_file("fruit") == four_fruit
  })
}

test "a stop at any moment before the first write leaves the file unchanged" with scenarios {
  before = each(reversed_fruit, sorted_fruit, "{sorted_fruit}apple7\n", "")
  (arguments, signal) = (each("fruit -r 7", "fruit -r 7 -m 300"), each(SignalKind.int, :usr1))
  with_tool(() => {
    for operation in 1..100 {
      // The first write takes two operations, one to see the file's size and one to write.
      write_file("fruit", before)
      _ = paused_run(arguments, operation + 2, process => process.signal(:kill))
      if read_file("fruit") != before { return }

      (result, was_reached) = paused_run(arguments, operation, process => process.signal(signal))
      if not was_reached { return }
      expect result.exit_code == 3 and last_line(result) == called_off
      expect read_file("fruit") == before
    }

    panic("the sort neither wrote nor ended")
  })
}

test "a sort that ends early, and never wrote, says that nothing was changed" with scenarios {
  (mishap, exit_code, reason) = each(
    (Mishap.stop, 3, "stopped as asked"),
    (Mishap.append, 1, "another program changed the file's size during the sort"),
    (Mishap.removal, 1, "can't write \"fruit\": no such file or folder"),
    (Mishap.failed_call, 4, "can't read \"fruit\": the system reported an error"),
    (Mishap.failed_sync, 1, "can't write \"fruit\": the system reported an error"),
  )
  with_tool(() => {
    write_file("fruit", sorted_fruit)
    (result, _) = paused_run(sort_fruit, first_read(sort_fruit), process => befall(process, mishap))
    expect last_line(result) == "tightsort: {reason}. Nothing was changed"
    expect result.exit_code == exit_code
  })
}

test "whatever befalls a sort, its last line says truly whether it wrote" with scenarios {
  (before, arguments) = (each(sorted_fruit, reversed_fruit), each("fruit -r 7", sort_fruit))
  mishap = each(Mishap.stop, :append, :cut, :failed_call, :failed_sync)
  unwritten = match mishap {
    :append => "{before}apple7\n"
    :cut => "{before[..7]}"
    else => before.text()
  }

  with_tool(() => {
    write_file("fruit", before)
    var operation = first_read(arguments), was_reached = true
    while was_reached {
      main_host().edit_disk(disk => {
        (disk.failing_calls, disk.failing_syncs) = ([], 0)
        disk.files["fruit"] = copy before.bytes
      })

      var result = CommandResult {}
      (result, was_reached) = paused_run(arguments, operation, process => befall(process, mishap))
      line = last_line(result)
      is_unwritten = read_file("fruit") == if was_reached { unwritten } else { before }
      expect line.ends_with(". Nothing was changed") == is_unwritten
      expect line.contains("DAMAGED") == (result.exit_code == 5)
      if is_unwritten {
        expect result.exit_code != 5 and not line.contains("isn't sorted")
      }

      operation += 1
    }
  })
}
