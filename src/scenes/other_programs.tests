// Another program resizes or renames the file during a sort.
import io
import server/scenarios { main_host, read_file, read_file_bytes, write_file }
import ../main { with_tool }
import ./samples { fruit, reversed_fruit, sort_fruit, sorted_fruit }
import ./tool { allow_growth, befall, held_sort, make_room, paused_run }

// The reversed fruit takes four writes for the pieces, four for the merge and two for the move.
const fruit_writes = 10

test "a file that's emptied meanwhile isn't refilled and called sorted" with scenarios {
  with_tool(() => {
    process = held_sort(each("fruit -r 7", sort_fruit))
    make_room()
    allow_growth()
    write_file("fruit", "")
    expect process.wait_for_exit(1m) == 5
    expect read_file("fruit") == ""
  })
}

test "a file that's resized before any write is reported, and never made longer" with scenarios {
  with_tool(() => {
    write_file("fruit", reversed_fruit)

    // The sort waits for a second after a write fails, and the file is resized meanwhile.
    write = each(0..=fruit_writes)
    main_host().edit_disk(disk => { disk.failing_changes = [write] })
    process = scenarios.start_command(sort_fruit)
    scenarios.wait(500ms)
    expect (process.exit_code() is none) == (write < fruit_writes)
    if write == fruit_writes { return }

    size = each(0, 10, 28, 42, 48, 50, 56)
    allow_growth()
    main_host().edit_disk(disk => {
      edit contents = disk.files["fruit"]
      contents.truncate(size)
      contents.grow_to(size, '\n')
    })

    expect process.wait_for_exit(1m) == 5
    expect process.stderr().contains("another program changed the file's size during the sort")
    expect read_file_bytes("fruit")?.size == size
  })
}

test "a record that's added at any moment is kept, and the exit code is true" with scenarios {
  with_tool(() => {
    operation = each(1..=60)
    (result, was_added) = paused_run(sort_fruit, operation, process => befall(process, :append))
    if operation == 60 { expect not was_added }  // So no operation was left out.
    if not was_added { return }

    after = read_file("fruit") else ""
    expect after.lines().sorted() == "apple7\n{sorted_fruit}".lines()
    is_unwritten = after == "{fruit}apple7\n"
    expect result.exit_code
      == if after.lines().is_sorted() { 0 } else if is_unwritten { 1 } else { 5 }
  })
}

test "a file that's renamed meanwhile is sorted under its new name" with scenarios {
  with_tool(() => {
    process = held_sort(sort_fruit)
    make_room()
    allow_growth()
    main_host().run_function(() => io.rename("fruit", "basket") catch e { panic("{e}") })
    write_file("fruit", reversed_fruit)
    expect process.wait_for_exit(1m) == 0
    expect read_file("basket") == sorted_fruit and read_file("fruit") == reversed_fruit
  })
}
