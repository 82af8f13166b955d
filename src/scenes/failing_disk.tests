// A disk that's full or failing loses no record, or else the sort says so.
import exec { Exec }
import net { Conn, Net }
import server/scenarios { main_host, read_file, run_command }
import ../main { with_tool }
import ./samples { fruit, sort_fruit, sorted_fruit }
import ./tool { held_sort, make_room }

// The simulated machine has no standard error that can be written without waiting, so a command's
// progress only shows there as it ends. This gives the next command a pipe in its place.
type LiveProgress { reader: Conn, writer: Conn }

fn LiveProgress.new() -> LiveProgress {
  :ok(reader, writer) = Exec.pipe() else panic("no pipe")
  Exec.standard_stream.answer_next(:ok(writer.id()))
  LiveProgress { reader, writer }
}

// What has been shown since the last call.
fn LiveProgress.shown(self) -> Text {
  var bytes = List<u8>()
  _ = Net.read_some(@reader, edit bytes, 1 << 16)
  bytes.utf8_lossy()
}

test "a disk that's too full to overwrite is waited for, even after Ctrl-C" with scenarios {
  with_tool(() => {
    live = LiveProgress()
    process = held_sort(sort_fruit)
    expect live.shown().count("Free some space") == 1

    is_stopped = each(false, true)
    for _ in 0..2 {
      if is_stopped { process.signal(:int) }
      scenarios.wait(1m)
    }

    expect process.exit_code() is none
    make_room()
    expect process.wait_for_exit(1m) == if is_stopped { 3 } else { 0 }
    first_piece_sorted = "fig  0\nfig  2\npear 1\nplum 3\nkiwi 4\ndate 5\nlime 6\n"
    expect read_file("fruit") == if is_stopped { first_piece_sorted } else { sorted_fruit }
  })
}

test "five failed writes in a row lose nothing, and it says that it's trying again" with scenarios {
  with_tool(() => {
    main_host().edit_disk(disk => { disk.failing_changes = [4, 0, 0, 0, 0] })
    live = LiveProgress()
    process = scenarios.start_command(sort_fruit)
    scenarios.wait(500ms)
    said = live.shown()
    expect process.wait_for_exit(1m) == 0 and read_file("fruit") == sorted_fruit

    expect said.contains("trying again") and said.contains("killing it would lose records")
    expect not live.shown().contains("trying again")
  })
}

test "whichever call to the disk fails, the exit code tells the truth" with scenarios {
  with_tool(() => {
    call = each(0..40)
    main_host().edit_disk(disk => { disk.failing_calls = [call] })
    result = run_command(sort_fruit)
    unreached = main_host().edit_disk(disk => replace(edit disk.failing_calls, []))
    if call == 39 { expect not unreached.is_empty() }  // So no call was left out.
    after = read_file("fruit") else ""
    match result.exit_code {
      0 => expect after == sorted_fruit
      1 => expect after == fruit
      4 => expect after.lines().sorted() == sorted_fruit.lines()
      else => expect result.exit_code == 5 and result.stderr.contains("MAY BE DAMAGED")
    }
  })
}
