// These tests run the real main on a simulated machine.
import exec { Exec }
import net { Conn, Net }
import unix { SignalKind }
import server/scenarios {
  CommandResult, check_concurrent, main_host, read_file, read_file_bytes, run_command, write_file,
}
import ./fake_device { Few, Job }
import ./model
import ./scenes/samples {
  already_sorted, answer, by_last_letter, cut_lines_refusal, four_fruit, fruit, fruit_preview,
  one_piece_preview, owed, register, reversed_fruit, sort_fruit, sorted_fruit,
}
import ./scenes/tool {
  Mishap, allow_growth, befall, checked, expect_refusal, first_read, held_sort, key_options,
  last_line, make_room, paused_run, run_without_writing,
}

// The disk has no room for even one more byte.
pub fn with_tool(scene: fn()) {
  scenarios.run(main, autostart: false, files: [("fruit", fruit), ("empty", "")], () => {
    main_host().edit_disk(disk => { disk.free_bytes = 0 })
    scene()
  })
}

pub fn with_empty_disk(scene: fn()) { scenarios.run(main, autostart: false, scene: scene) }

test "a file is sorted on a full disk, and no other is made" with scenarios {
  with_tool(() => {
    result = run_command(each("fruit -r 7", sort_fruit))
    expect result.exit_code == 0 and result.stderr.ends_with("tightsort: sorted 7 records\n")
    expect read_file("fruit") == sorted_fruit
    expect main_host().edit_disk(disk => disk.files.size) == 2
  })
}

test "a sorted file survives a power cut straight afterward" with scenarios {
  with_tool(() => {
    expect run_command(sort_fruit).exit_code == 0
    scenarios.power_loss()
    expect read_file("fruit") == sorted_fruit
  })
}

test "a preview changes nothing, and a sort begins with the same one" with scenarios {
  with_tool(() => {
    expect run_command("{sort_fruit} --preview") == CommandResult { stdout: fruit_preview }
    expect read_file("fruit") == fruit
    expect run_command(sort_fruit).stdout == fruit_preview
  })
}

test "a sort whose preview can't be shown doesn't start" with scenarios {
  with_tool(() => {
    process = scenarios.start_command(sort_fruit)
    process.close_output()
    expect process.wait_for_exit(1m) == 1
    expect read_file("fruit") == fruit
  })
}

test "each stage is reported as it ends" with scenarios {
  with_tool(() => {
    expect run_command(sort_fruit).stderr.lines() == [
      "Sorting pieces: done",
      "Merging, pass 1 of 1: done",
      "Moving blocks home: done",
      "Waiting for the disk to save it all",
      "tightsort: sorted 7 records",
    ]
  })
}

test "a terminal shows a bar" with scenarios {
  with_tool(() => {
    process = scenarios.start_command(sort_fruit, has_terminal: true)
    expect process.wait_for_exit(1m) == 0
    expect process.terminal_output().contains("0%")
  })
}

test "an empty file is already sorted" with scenarios {
  with_tool(() => {
    result = run_command("empty -r 8")
    expect result.exit_code == 0 and result.stderr.ends_with(already_sorted("0 records"))
    expect result.stdout == """
      File    0 B, 0 records in 0 blocks
      Memory  88 B
      Disk    no extra space

      Disk traffic                       read     written
        Sort 0 pieces                     0 B         0 B

      """
    expect read_file("empty") == ""
  })
}

test "the key is the rest of the record, unless its size is given" with scenarios {
  with_tool(() => {
    expect run_command("fruit -r 7 --key-size 4").exit_code == 0
    expect read_file("fruit") == "date 5\nfig  2\nfig  0\nkiwi 4\nlime 6\npear 1\nplum 3\n"
    expect run_command("fruit -r 7 --key-start 5").exit_code == 0
    expect read_file("fruit") == "fig  0\npear 1\nfig  2\nplum 3\nkiwi 4\ndate 5\nlime 6\n"
  })
}

test "each later key breaks the ties that are left" with scenarios {
  with_tool(() => {
    write_file("rows", "b2x\na2y\nb1z\na2w\nb1a\n")
    expect run_command("rows -r 4 -k 1:1 --key 0:1").exit_code == 0
    expect read_file("rows") == "b1z\nb1a\na2y\na2w\nb2x\n"
    expect run_command("rows -r 4 {"-k 0:1 ".repeat(15)}-k 0:4").exit_code == 0
    expect read_file("rows") == "a2w\na2y\nb1a\nb1z\nb2x\n"
  })
}

test "a register is sorted by surname in any case, and then by newest visit" with scenarios {
  with_tool(() => {
    write_file("members", register)
    result = run_command("members -r 21 -k 0:8:nocase --key 8:10:desc")
    expect result.exit_code == 0 and result.stderr.contains("sorted")
    expect result.stdout == one_piece_preview(168, "8 records in 1 block", 480)
    expect read_file("members") == by_last_letter(register)
  })
}

test "amounts are sorted by exact value, and what's no number comes last" with scenarios {
  with_tool(() => {
    write_file("owed", owed)
    result = run_command("owed -r 25 -k 0:22:desc:number")
    expect result.exit_code == 0
    expect result.stderr.ends_with(
      "\n2 records have no number in key 1\ntightsort: sorted 10 records\n"
    )
    expect result.stdout == one_piece_preview(250, "10 records in 2 blocks", 888)
    expect read_file("owed") == by_last_letter(owed)
  })
}

test "missing numbers are counted once, and only reported by a finished sort" with scenarios {
  with_tool(() => {
    arguments = "{sort_fruit} -k 5:1:number -k 0:4:number"
    expect run_command("{arguments} --preview").stderr == ""
    expect run_command(arguments).stderr.lines().filter(line => line.contains("number"))
      == ["7 records have no number in key 2"]

    write_file("fruit", fruit)
    process = held_sort(arguments)
    process.signal(:int)
    make_room()
    expect process.wait_for_exit(1m) == 3 and not process.stderr().contains("number")
  })
}

test "a number's key can have 32 bytes, and no more" with scenarios {
  with_tool(() => {
    (low, high) = ("{"9".repeat(31)}8 \n", "{"9".repeat(32)} \n")
    write_file("wide", high + low)
    expect run_command("wide -r 34 -k 0:33:number").exit_code == 2
    expect run_command("wide -r 34 -k 0:32:number").exit_code == 0
    expect read_file("wide") == low + high
  })
}

test "ties keep their order under desc, even through a merge" with scenarios {
  with_tool(() => {
    expect run_command("{sort_fruit} -k 0:1:desc").exit_code == 0
    expect read_file("fruit") == "pear 1\nplum 3\nlime 6\nkiwi 4\nfig  2\nfig  0\ndate 5\n"
  })
}

test "a file that's sorted by one key can be checked by another" with scenarios {
  lettered = "pear a\nfig  e\nplum b\nfig  f\nkiwi d\ndate g\nlime c\n"
  with_tool(() => {
    write_file("fruit", lettered)
    result = run_command("fruit -r 7 -m 266 -k 0:1:desc")
    expect result.exit_code == 0 and result.stdout == fruit_preview
    expect last_line(result) == "tightsort: sorted 7 records"
    expect read_file("fruit") == by_last_letter(lettered)
    expect checked(by_last_letter(lettered), "-r 7 -k 5:1 -m 14")
      == answer(0, "In order: 7 records")
  })
}

test "keys change nothing in the preview" with scenarios {
  with_tool(() => {
    expect run_command("{sort_fruit} {"-k 0:7 ".repeat(16)}").stdout == fruit_preview
    expect read_file("fruit") == sorted_fruit
  })
}

test "the command agrees with the model" (job: Job, spare_memory: u8, is_text: Bool)
    with scenarios {
  shape = job.any_shape.shape()
  contents = job.contents().map(byte => if is_text and byte < 32 { u8('\n') } else { byte })
  limit = 16 * Int(job.count) + 3 * shape.size + 144 + 8 * Int(spare_memory)
  with_empty_disk(() => {
    write_file("job", contents)
    var arguments = "job -r {shape.size} {key_options(job)} -m {limit}"
    if model.cuts_lines(shape, contents) {
      expect run_command(arguments).exit_code == 1
      expect read_file_bytes("job") == contents
      arguments += " --binary"
    }

    result = run_command(arguments)
    expect result.exit_code == 0
    expect result.stderr.contains("already sorted") == (model.sort(shape, contents) == contents)
    expect read_file_bytes("job") == model.sort(shape, contents)

    records = Int(job.count).with_noun("record", "records")
    expect run_without_writing(arguments).stderr.ends_with(already_sorted(records))
  })
}

test "what can't be sorted is refused" with scenarios {
  with_tool(() => {
    expect_refusal(
      "fruit -r 7 -m 265",
      "the block map and buffers need 266 bytes of memory, and only 265 can be used",
    )
    for arguments in ["fruit -r 8", "fruit -r 8 --binary"] {
      expect_refusal(arguments, "the file's 49 bytes aren't a whole number of 8-byte records")
    }

    expect_refusal("nothing -r 7", "\"nothing\": no such file or folder")
    expect_refusal(". -r 7", "\".\": it's a folder")
  })
}

test "a wrong command line exits with 2" with scenarios {
  with_tool(() => {
    wrong =
      each("", "-r 0", "-r 7 --key-start 7", "-r 7 --key-start 4 --key-size 4", "-r 7 -m lots")
    expect run_command("fruit {wrong}").exit_code == 2
    expect read_file("fruit") == fruit
  })
}

test "a wrong key exits with 2" with scenarios {
  wrong = each(
    "-k 0",
    "-k 0:",
    "-k :4",
    "-k 0:4:",
    "-k 0,4",
    "-k +0:4",
    "-k -1:4",
    "-k 0:0",
    "-k 4:4",
    "-k 7:1",
    "-k 0:4 -k 0:8",
    "-k 72057594037927936:72057594037927936",
    "-k 0:99999999999999999999",
    "-k 0:4:sideways",
    "-k 0:4:DESC",
    "-k 0:4:bytes",
    "-k 0:4:desc:desc",
    "-k 0:4:number:number",
    "-k 0:4:nocase:number",
    "-k 0:4:number:nocase",
    "-k 0:4:nocase:desc:nocase",
    "-k 0:1 ".repeat(17),
    "-k 0:4 --key-start 0",
    "--key-size 4 -k 0:4",
  )
  with_tool(() => {
    result = run_command("fruit -r 7 {wrong}")
    expect result.exit_code == 2 and result.stdout == ""
    expect read_file("fruit") == fruit
  })
}

test "two sorts of one file don't run at once" with scenarios {
  with_tool(() => check_concurrent(sort_fruit, "{sort_fruit} --key-start 5", busy: ["busy"]))
}

// The simulated machine has no standard error that can be written without waiting, so a command's
// progress only shows there as it ends. This gives the next command a pipe in its place.
type LiveProgress { reader: Conn, writer: Conn }

fn LiveProgress.new() -> LiveProgress {
  :ok(reader, writer) = Exec.pipe() else panic("no pipe")
  Exec.standard_stream.answer_next(:ok(writer.id()))
  LiveProgress { reader, writer }
}

// What has been shown since the last call.
fn LiveProgress.shown(self) -> Text {
  var bytes = List<u8>()
  _ = Net.read_some(@reader, edit bytes, 1 << 16)
  bytes.utf8_lossy()
}

test "a disk that's too full to overwrite is waited for, even after Ctrl-C" with scenarios {
  with_tool(() => {
    live = LiveProgress()
    process = held_sort(sort_fruit)
    expect live.shown().count("Free some space") == 1

    is_stopped = each(false, true)
    for _ in 0..2 {
      if is_stopped { process.signal(:int) }
      scenarios.wait(1m)
    }

    expect process.exit_code() is none
    make_room()
    expect process.wait_for_exit(1m) == if is_stopped { 3 } else { 0 }
    first_piece_sorted = "fig  0\nfig  2\npear 1\nplum 3\nkiwi 4\ndate 5\nlime 6\n"
    expect read_file("fruit") == if is_stopped { first_piece_sorted } else { sorted_fruit }
  })
}

test "five failed writes in a row lose nothing, and it says that it's trying again" with scenarios {
  with_tool(() => {
    main_host().edit_disk(disk => { disk.failing_changes = [4, 0, 0, 0, 0] })
    live = LiveProgress()
    process = scenarios.start_command(sort_fruit)
    scenarios.wait(500ms)
    said = live.shown()
    expect process.wait_for_exit(1m) == 0 and read_file("fruit") == sorted_fruit

    expect said.contains("trying again") and said.contains("killing it would lose records")
    expect not live.shown().contains("trying again")
  })
}

test "whichever call to the disk fails, the exit code tells the truth" with scenarios {
  with_tool(() => {
    call = each(0..40)
    main_host().edit_disk(disk => { disk.failing_calls = [call] })
    result = run_command(sort_fruit)
    unreached = main_host().edit_disk(disk => replace(edit disk.failing_calls, []))
    if call == 39 { expect not unreached.is_empty() }  // So no call was left out.
    after = read_file("fruit") else ""
    match result.exit_code {
      0 => expect after == sorted_fruit
      1 => expect after == fruit
      4 => expect after.lines().sorted() == sorted_fruit.lines()
      else => expect result.exit_code == 5 and result.stderr.contains("MAY BE DAMAGED")
    }
  })
}

test "a file that's emptied meanwhile isn't refilled and called sorted" with scenarios {
  with_tool(() => {
    process = held_sort(each("fruit -r 7", sort_fruit))
    make_room()
    allow_growth()
    write_file("fruit", "")
    expect process.wait_for_exit(1m) == 5
    expect read_file("fruit") == ""
  })
}

// The reversed fruit takes four writes for the pieces, four for the merge and two for the move.
const fruit_writes = 10

test "a file that's resized before any write is reported, and never made longer" with scenarios {
  with_tool(() => {
    write_file("fruit", reversed_fruit)

    // The sort waits for a second after a write fails, and the file is resized meanwhile.
    write = each(0..=fruit_writes)
    main_host().edit_disk(disk => { disk.failing_changes = [write] })
    process = scenarios.start_command(sort_fruit)
    scenarios.wait(500ms)
    expect (process.exit_code() is none) == (write < fruit_writes)
    if write == fruit_writes { return }

    size = each(0, 10, 28, 42, 48, 50, 56)
    allow_growth()
    main_host().edit_disk(disk => {
      edit contents = disk.files["fruit"]
      contents.truncate(size)
      contents.grow_to(size, '\n')
    })

    expect process.wait_for_exit(1m) == 5
    expect process.stderr().contains("another program changed the file's size during the sort")
    expect read_file_bytes("fruit")?.size == size
  })
}

test "a record that's added at any moment is kept, and the exit code is true" with scenarios {
  with_tool(() => {
    operation = each(1..=60)
    (result, was_added) = paused_run(sort_fruit, operation, process => befall(process, :append))
    if operation == 60 { expect not was_added }  // So no operation was left out.
    if not was_added { return }

    after = read_file("fruit") else ""
    expect after.lines().sorted() == "apple7\n{sorted_fruit}".lines()
    is_unwritten = after == "{fruit}apple7\n"
    expect result.exit_code
      == if after.lines().is_sorted() { 0 } else if is_unwritten { 1 } else { 5 }
  })
}

test "a file that's renamed meanwhile is sorted under its new name" with scenarios {
  with_tool(() => {
    process = held_sort(sort_fruit)
    make_room()
    allow_growth()
    main_host().run_function(() => io.rename("fruit", "basket") catch e { panic("{e}") })
    write_file("fruit", reversed_fruit)
    expect process.wait_for_exit(1m) == 0
    expect read_file("basket") == sorted_fruit and read_file("fruit") == reversed_fruit
  })
}

test "a record size that leaves out the line feed is refused" with scenarios {
  with_tool(() => {
    lines = List.filled_by(10_000, n => "{(10_000 - n).zero_pad(100)}\n").join("")
    write_file("lines", lines)
    expect run_command("lines -r 100") == cut_lines_refusal(100, 101)
    expect read_file("lines") == lines
  })
}

const members = ["Okafor", "Diaz", "Nguyen", "Abara", "Silva", "Khan"]
  .map(name => "{name.pad_end(12)}\r\n")
  .join("")

test "text that would be cut is refused, even in a preview" with scenarios {
  (text, record_size, line_size) = each(
    (four_fruit, 4, 7),
    (members, 12, 14),
    ("pear 1\nfig 2\nplum 33\n", 7, 7),
    ("pear 1\nfig  2\nplum 33", 7, 7),
    ("\ncafé\t\u{7f}", 4, 1),
    ("{"x".repeat(9000)}\n".repeat(10), 10, 9001),
  )
  with_tool(() => {
    write_file("text", text)
    expect run_command("text -r {record_size} {each("", "--preview")}")
      == cut_lines_refusal(record_size, line_size)
    expect read_file("text") == text
  })
}

test "whole lines, and what isn't text, are sorted with the usual preview" with scenarios {
  (before, options, after, records, memory) = each(
    (four_fruit, "-r 7", "fig  0\nfig  2\npear 1\nplum 3\n", "4 records in 1 block", 168),
    (four_fruit, "-r 14", four_fruit, "2 records in 1 block", 152),
    (four_fruit, "-r 4 --binary", "\nfig  0\n 1\nf2\nplig  pearum 3", "7 records in 2 blocks", 272),
    ("b\ncd\u{1}aaa", "-r 4", "\u{1}aaab\ncd", "2 records in 1 block", 112),
    ("plumpearfig kiwi", "-r 4", "fig kiwipearplum", "4 records in 1 block", 144),
  )
  with_tool(() => {
    write_file("records", before)
    result = run_command("records {options}")
    expect result.exit_code == 0 and result.stderr.contains("sorted")
    expect read_file("records") == after
    expect result.stdout == one_piece_preview(before.size, records, memory)
  })
}

test "only a bad line in the first 65,536 bytes is a refusal, or known to a preview"
    with scenarios {
  // Each line is 16 bytes, and one byte is changed.
  (at, byte, record_size, exit_code) = each(
    (65_535, 'x', 16, 1),
    (65_551, 'x', 16, 0),
    (65_535, 'x', 48, 0),  // This record begins within them, and ends further on.
    (65_535, '\u{0}', 8, 0),
    (65_536, '\u{0}', 8, 1),
    (0, 'x', 65_544, 0),  // No record is wholly within them.
  )
  var contents = "fifteen letters\n".repeat(8193).into_bytes()
  contents[at] = u8(Int(byte))
  with_tool(() => {
    write_file("long", contents)
    expect run_command("long -r {record_size} --preview").exit_code == exit_code
  })
}

test "a read that fails during the look is a refusal" with scenarios {
  with_tool(() => {
    // Each call fails in turn, until there's none left to fail and the look gives its verdict.
    arguments = each("fruit -r 1", "fruit -r 1 --preview")
    var results = List<CommandResult>()
    for call in 0..20 {
      main_host().edit_disk(disk => { disk.failing_calls = [call] })
      results.push(run_command(arguments))
      main_host().edit_disk(disk => { disk.failing_calls = [] })
      expect read_file("fruit") == fruit
    }

    expect results.all(result => result.exit_code == 1 and result.stdout == "")
    expect results.last() == cut_lines_refusal(1, 7)
    expect results.last_where(result => result != cut_lines_refusal(1, 7))?.stderr
      == "tightsort: \"fruit\": the system reported an error. Nothing was changed\n"
  })
}

test "a file that's cut short before the look is refused" with scenarios {
  with_tool(() => {
    var refusals = 0
    for operation in 1..=20 {
      write_file("fruit", fruit)
      (result, _) = paused_run("fruit -r 7 --preview", operation, process => befall(process, :cut))
      if result.exit_code == 0 { continue }
      refusals += 1
      expect result == CommandResult {
        exit_code: 1,
        stderr: "tightsort: another program changed the file's size. Nothing was changed\n",
      }
    }

    expect refusals > 0
  })
}

type Line { letter: Few, width: Few, has_return: Bool }

fn Line.text(self) -> Text {
  "{@letter}".repeat(@width - 1) + if @has_return { "\r\n" } else { "\n" }
}

test "no record size breaks a line of a short text" (first: Line, rest: [Line]) with scenarios {
  text = first.text() + rest.first_items(5).map(line => line.text()).join("")
  with_empty_disk(() => {
    for size in 1..=text.size {
      if text.size % size != 0 { continue }
      write_file("text", text)
      code = run_command("text -r {size}").exit_code
      after = read_file("text") else ""
      expect after.split('\n').list().sorted() == text.split('\n').list().sorted()
      expect code == 0 or (code == 1 and after == text)
    }
  })
}

fn left_alone(preview: Str, records: Str, missing: Str = "") -> CommandResult {
  progress = "Sorting pieces: done\nWaiting for the disk to save it all\n"
  CommandResult { stdout: preview, stderr: "{progress}{missing}{already_sorted(records)}" }
}

const four_sorted_fruit = "fig  0\nfig  2\npear 1\nplum 3\n"

test "a file that's in order is left alone" with scenarios {
  (text, options, preview, records) = each(
    (four_sorted_fruit, "-r 7", one_piece_preview(28, "4 records in 1 block", 168), "4 records"),
    ("fig  0\n", "-r 7", one_piece_preview(7, "1 record in 1 block", 102), "1 record"),
    (sorted_fruit, "-r 7 -m 266", fruit_preview, "7 records"),
  )
  with_tool(() => {
    write_file("fruit", text)
    expect run_without_writing("fruit {options}") == left_alone(preview, records)
    expect read_file("fruit") == text
  })
}

test "whether a file is left alone depends on the keys" with scenarios {
  with_tool(() => {
    preview = one_piece_preview(28, "4 records in 1 block", 168)
    write_file("visits", "ann 30\nANN 30\nAnn   \nbob100\n")
    expect run_without_writing("visits -r 7 -k 0:3:nocase -k 3:3:number:desc")
      == left_alone(preview, "4 records", "1 record has no number in key 2\n")

    result = run_command("visits -r 7 --key-size 3")
    expect result.exit_code == 0 and result.stdout == preview
    expect result.stderr.ends_with("\ntightsort: sorted 4 records\n")
    expect run_without_writing("visits -r 7 --key-size 3") == left_alone(preview, "4 records")
    expect read_file("visits") == "ANN 30\nAnn   \nann 30\nbob100\n"
  })
}

const log_preview = """
  File    960 B, 120 records in 8 blocks
  Memory  896 B
  Disk    no extra space

  Disk traffic                       read     written
    Sort 4 pieces                   960 B       960 B
    Merge in 2 passes             1.9 KiB     1.9 KiB
    Move blocks home, at most       960 B       960 B
    Total, at most                3.8 KiB     3.8 KiB

  """

test "records that tie across pieces are in order, and aren't merged" with scenarios {
  with_tool(() => {
    write_file("log", List.filled_by(120, n => "{(n / 3).zero_pad(4)} in\n").join(""))
    expect run_without_writing("log -r 8 -m 900") == left_alone(log_preview, "120 records")
  })
}

test "a large count of records that are already sorted has commas" with scenarios {
  with_tool(() => {
    write_file("many", "a\n".repeat(1234))
    expect run_without_writing("many -r 2").stderr.ends_with(already_sorted("1,234 records"))
  })
}

test "a file that's in order is previewed and refused like any other" with scenarios {
  with_tool(() => {
    write_file("fruit", sorted_fruit)
    expect run_command("{sort_fruit} --preview") == CommandResult { stdout: fruit_preview }

    write_file("fruit", four_sorted_fruit)
    result = run_command("fruit -r 7 -m 20")
    expect result.exit_code == 1 and result.stdout == "" and result.stderr.contains("memory")

    write_file("fruit", "a\nb\nc\n")
    expect run_command("fruit -r 3") == cut_lines_refusal(3, 2)
  })
}

test "a file that gains a misplaced record isn't said to be already sorted" with scenarios {
  with_tool(() => {
    write_file("fruit", sorted_fruit)
    operation = each(1..=30)
    (result, was_added) = paused_run(sort_fruit, operation, process => befall(process, :append))
    if operation == 30 { expect not was_added }  // So no operation was left out.
    expect result.stderr.contains("already sorted") == not was_added
    expect result.exit_code == if (read_file("fruit") else "").lines().is_sorted() { 0 } else { 1 }
  })
}

test "a sort that ends early, and never wrote, says that nothing was changed" with scenarios {
  (mishap, exit_code, reason) = each(
    (Mishap.stop, 3, "stopped as asked"),
    (Mishap.append, 1, "another program changed the file's size during the sort"),
    (Mishap.removal, 1, "can't write \"fruit\": no such file or folder"),
    (Mishap.failed_call, 4, "can't read \"fruit\": the system reported an error"),
    (Mishap.failed_sync, 1, "can't write \"fruit\": the system reported an error"),
  )
  with_tool(() => {
    write_file("fruit", sorted_fruit)
    (result, _) = paused_run(sort_fruit, first_read(sort_fruit), process => befall(process, mishap))
    expect last_line(result) == "tightsort: {reason}. Nothing was changed"
    expect result.exit_code == exit_code
  })
}

test "whatever befalls a sort, its last line says truly whether it wrote" with scenarios {
  (before, arguments) = (each(sorted_fruit, reversed_fruit), each("fruit -r 7", sort_fruit))
  mishap = each(Mishap.stop, :append, :cut, :failed_call, :failed_sync)
  unwritten = match mishap {
    :append => "{before}apple7\n"
    :cut => "{before[..7]}"
    else => before.text()
  }

  with_tool(() => {
    write_file("fruit", before)
    var operation = first_read(arguments), was_reached = true
    while was_reached {
      main_host().edit_disk(disk => {
        (disk.failing_calls, disk.failing_syncs) = ([], 0)
        disk.files["fruit"] = copy before.bytes
      })

      var result = CommandResult {}
      (result, was_reached) = paused_run(arguments, operation, process => befall(process, mishap))
      line = last_line(result)
      is_unwritten = read_file("fruit") == if was_reached { unwritten } else { before }
      expect line.ends_with(". Nothing was changed") == is_unwritten
      expect line.contains("DAMAGED") == (result.exit_code == 5)
      if is_unwritten {
        expect result.exit_code != 5 and not line.contains("isn't sorted")
      }

      operation += 1
    }
  })
}

const called_off = "tightsort: stopped as asked. Nothing was changed"

test "Ctrl-C during the last read of a file that fits in memory calls the sort off" with scenarios {
  with_tool(() => {
    write_file("fruit", four_fruit)
    arguments = "fruit -r 7"  // The file is one block.
    (result, _) = paused_run(arguments, first_read(arguments), process => process.signal(:int))
    expect result.exit_code == 3 and last_line(result) == called_off
    expect read_file("fruit") == four_fruit
  })
}

test "a stop at any moment before the first write leaves the file unchanged" with scenarios {
  before = each(reversed_fruit, sorted_fruit, "{sorted_fruit}apple7\n", "")
  (arguments, signal) = (each("fruit -r 7", "fruit -r 7 -m 300"), each(SignalKind.int, :usr1))
  with_tool(() => {
    for operation in 1..100 {
      // The first write takes two operations, one to see the file's size and one to write.
      write_file("fruit", before)
      _ = paused_run(arguments, operation + 2, process => process.signal(:kill))
      if read_file("fruit") != before { return }

      (result, was_reached) = paused_run(arguments, operation, process => process.signal(signal))
      if not was_reached { return }
      expect result.exit_code == 3 and last_line(result) == called_off
      expect read_file("fruit") == before
    }

    panic("the sort neither wrote nor ended")
  })
}

test "a check counts the records that are in order" with scenarios {
  (text, options, records) = each(
    (by_last_letter(register), "-r 21 --key-start 19 --key-size 1", "8 records"),
    (by_last_letter(register), "-r 21 -k 0:8:nocase -k 8:10:desc", "8 records"),
    (by_last_letter(owed), "-r 25 -k 23:1", "10 records"),
    (sorted_fruit, "-r 7 -m 14", "7 records"),
    ("a\n".repeat(1234), "-r 2", "1,234 records"),
    ("a\n", "-r 2 -m 2", "1 record"),
    ("", "-r 2", "0 records"),
  )
  with_tool(() => {
    expect checked(text, options) == answer(0, "In order: {records}")
  })
}

test "a check that passes reports missing numbers" with scenarios {
  with_tool(() => {
    expect checked("ann 30\nANN  4\nAnn   \nbob100\n", "-r 7 -k 0:3:nocase -k 3:3:number:desc")
      == answer(0, "In order: 4 records", "1 record has no number in key 2\n")

    // This key takes in the line's ending.
    expect checked("30\n 4\n10\n", "-r 3 -k 0:3:number")
      == answer(0, "In order: 3 records", "3 records have no number in key 1\n")
  })
}

test "a check names the first record that's out of order" with scenarios {
  (text, options, later, earlier) = each(
    (" -10\n  -9\n   0\n -.0\n  2.\n  10\n - 5\n  11\n   3\n", "-r 5 -k 0:4:number", "8", "7"),
    (fruit, "-r 7", "2", "1"),
    ("zoe  \nÉva \néva \nÉva \n", "-r 6 -k 0:5:nocase", "4", "3"),
    ("b\n".repeat(1000) + "a\n", "-r 2 -m 100", "1,001", "1,000"),
  )
  with_tool(() => {
    expect checked(text, options)
      == answer(6, "Not in order: record {later} belongs before record {earlier}")
  })
}

test "a check agrees with the model" (job: Job, moved: u8?, spare_memory: u8) with scenarios {
  // The file is in order, but for a copy of one record, which may have been put before its last.
  shape = job.any_shape.shape()
  var records = model.split(shape, model.sort(shape, job.contents()))
  if moved is some(from) and from < records.size { records.insert(records.size - 1, records[from]) }
  contents = records.flatten()
  options = "-r {shape.size} --binary {key_options(job)} -m {2 * shape.size + spare_memory}"
  expected = if model.first_misplaced(shape, contents) is some(number) {
    answer(6, "Not in order: record {number} belongs before record {number - 1}")
  } else {
    missing = model.missing(shape, contents).lines().map(line => "{line}\n").join("")
    answer(0, "In order: {records.size.with_noun("record", "records")}", missing)
  }

  with_tool(() => { expect checked(contents, options) == expected })
}

test "a check finds a misplaced record wherever its reads begin and end" with scenarios {
  (at, memory) = (each(1..8), each(2..=9))
  var letters = copy "bcdefghi".bytes
  letters[at] = 'a'
  with_tool(() => {
    expect checked(letters, "-r 1 -m {memory}")
      == answer(6, "Not in order: record {at + 1} belongs before record {at}")
  })
}

test "a check refuses what it can't read as records" with scenarios {
  with_tool(() => {
    expect checked(four_fruit, "-r 4 -k 0:2") == cut_lines_refusal(4, 7)
    expect checked(four_fruit, "-r 4 -k 0:2 --binary").exit_code == 6
    expect_refusal(
      "fruit -r 8 --check",
      "the file's 49 bytes aren't a whole number of 8-byte records",
    )
    expect_refusal("nothing -r 7 --check", "\"nothing\": no such file or folder")
    expect_refusal(
      "fruit -r 7 --check -m 13",
      "the check needs 14 bytes of memory, and only 13 can be used",
    )
    for wrong in ["--preview", "-k 0:4 --key-start 0", "-k 0:8"] {
      result = checked(four_fruit, "-r 7 {wrong}")
      expect result.exit_code == 2 and result.stdout == ""
    }
  })
}

// With room for two records, this makes six reads after the look.
const check_fruit = "fruit -r 7 --check -m 14"

test "whichever call to the disk fails, a check is refused" with scenarios {
  with_tool(() => {
    write_file("fruit", sorted_fruit)
    call = each(0..20)
    main_host().edit_disk(disk => { disk.failing_calls = [call] })
    result = run_command(check_fruit)
    unreached = main_host().edit_disk(disk => replace(edit disk.failing_calls, []))
    if call == 19 { expect not unreached.is_empty() }  // So no call was left out.
    if unreached.is_empty() {
      expect result.exit_code == 1 and result.stdout == ""
    } else {
      expect result == answer(0, "In order: 7 records")
    }

    expect read_file("fruit") == sorted_fruit
  })
}

test "a check whose answer can't be shown is refused" with scenarios {
  with_tool(() => {
    write_file("fruit", each(fruit, sorted_fruit))
    process = scenarios.start_command(check_fruit)
    process.close_output()
    expect process.wait_for_exit(1m) == 1
  })
}

test "a check shows a bar on a terminal" with scenarios {
  with_tool(() => {
    process = scenarios.start_command(check_fruit, has_terminal: true)
    expect process.wait_for_exit(1m) == 6
    expect process.terminal_output().contains("0%")
  })
}

test "a file that's resized during a check isn't said to be in order" with scenarios {
  with_tool(() => {
    write_file("fruit", sorted_fruit)
    (operation, size) = (each(1..=30), each(42, 56))
    (result, was_resized) = paused_run(check_fruit, operation, _ => main_host().edit_disk(disk => {
      disk.files["fruit"] = copy "plum 3\n{sorted_fruit}".bytes[..size]
    }))

    if operation == 30 { expect not was_resized }  // So no operation was left out.
    expect (result.exit_code == 0) == not was_resized
    expect result.stdout.starts_with("In order") == not was_resized
  })
}

// Four find and measure the file, one is the look, and then come the reads.
const operations_to_last_read = 4 + 1 + 6

test "a request to stop, up to a check's last read, exits with 3" with scenarios {
  with_tool(() => {
    write_file("fruit", sorted_fruit)
    operation = each(1..=operations_to_last_read + 1)
    (result, _) = paused_run(check_fruit, operation, process => process.signal(:int))
    if operation <= operations_to_last_read {
      expect result.exit_code == 3 and result.stdout == ""
    } else {
      expect result.exit_code == 0 and result.stdout == "In order: 7 records\n"
    }

    expect read_file("fruit") == sorted_fruit
  })
}

test "a check doesn't get in the way of a sort" with scenarios {
  with_tool(() => {
    operation = each(1..=20)
    write_file("fruit", sorted_fruit)
    (result, _) =
      paused_run(check_fruit, operation, _ => { expect run_command(sort_fruit).exit_code == 0 })

    expect result == answer(0, "In order: 7 records")
  })
}

// Numbered lines of 32 bytes, but for one that's a byte short, and a later one that's a byte long.
fn register_with_bad_lines(count: Int, short: Int, long: Int) -> Text {
  var text = ""
  for n in 1..=count {
    width = if n == short { 30 } else if n == long { 32 } else { 31 }
    text.add("{"{n.zero_pad(4)} member".pad_end(width)}\n")
  }

  text
}

fn unended_line(record: Str, state: Str) -> Text {
  "tightsort: record {record} doesn't end with a line feed. Mend it, or give --binary if the file "
    + "isn't text. {state}"
}

const unchanged = "Nothing was changed"
const reordered = "Earlier records may have been reordered, but it and all after it are untouched"

test "a sort ends at a bad line that's past the look, and leaves it as it is" with scenarios {
  (count, short, long, options, record, state) = each(
    (10_000, 3001, 8001, "", "3,001", unchanged),
    (2100, 2060, 2090, "-k 0:4 -m 8K", "2,060", unchanged),
    (2100, 2060, 2090, "-k 0:4:desc -m 8K", "2,060", reordered),
    (2100, 2060, 2090, "-k 0:4:desc", "2,060", unchanged),
    (2100, 2060, 2090, "-k 4:8:number", "2,060", unchanged),
  )
  before = register_with_bad_lines(count, short, long)
  with_tool(() => {
    write_file("register", before)
    preview = run_command("register -r 32 {options} --preview")
    result = run_command("register -r 32 {options}")
    expect result.exit_code == 7 and last_line(result) == unended_line(record, state)
    expect preview.exit_code == 0 and result.stdout == preview.stdout
    expect not result.stderr.contains("number")

    after = read_file("register") else ""
    expect (after == before) == (state == unchanged)
    expect after[32 * (short - 1)..] == before[32 * (short - 1)..]
    expect after.lines().sorted() == before.lines().sorted()
  })
}

test "a stop or a fault that follows a bad line is reported in its place" with scenarios {
  (mishap, exit_code, reason) = each(
    (Mishap.stop, 3, "stopped as asked"),
    (Mishap.append, 1, "another program changed the file's size during the sort"),
    (Mishap.failed_sync, 1, "can't write \"fruit\": the system reported an error"),
  )
  before = register_with_bad_lines(2100, 2060, 2090)
  arguments = "fruit -r 32"
  with_tool(() => {
    write_file("fruit", before)

    // The last three operations are the sync, and the looks for a removal and a change of size.
    var operations = 0
    while paused_run(arguments, operations + 1, _ => {}).1 { operations += 1 }
    (result, _) = paused_run(arguments, operations - 2, process => befall(process, mishap))
    expect last_line(result) == "tightsort: {reason}. Nothing was changed"
    expect result.exit_code == exit_code
  })
}

test "a last line with no line feed ends a sort" with scenarios {
  lines = List.filled_by(2049, n => "{(2049 - n).zero_pad(4)} paid".pad_end(31))
  ledger = "{lines.join("\n")} "
  with_tool(() => {
    write_file("ledger", ledger)
    result = run_command("ledger -r 32")
    expect result.exit_code == 7 and last_line(result) == unended_line("2,049", unchanged)
    expect read_file("ledger") == ledger
  })
}

test "a bad line is sorted under --binary, or if the file doesn't begin as text" with scenarios {
  (first_byte, options) = each((u8('0'), "--binary"), (u8(0), ""))
  var before = register_with_bad_lines(2100, 2060, 2090).into_bytes()
  before[0] = first_byte
  with_tool(() => {
    write_file("register", before)
    result = run_command("register -r 32 {options}")
    expect result.exit_code == 0 and last_line(result) == "tightsort: sorted 2,100 records"
    expect read_file_bytes("register") == model.sort(model.one_key(32, 0, 32), before)
    expect run_command("register -r 32 --check {options}") == answer(0, "In order: 2,100 records")
  })
}

test "a check ends at a bad line, unless an earlier record is out of order" with scenarios {
  text = register_with_bad_lines(2100, 2060, 2090)
  with_tool(() => {
    expect checked(text, "-r 32 {each("-k 0:4", "-k 0:4 -k 4:8:number")}") == CommandResult {
      exit_code: 7,
      stderr: "Checking the order: stopped\n{unended_line("2,060", unchanged)}\n",
    }

    expect checked(text, "-r 32 -k 0:4:desc")
      == answer(6, "Not in order: record 2 belongs before record 1")
  })
}

// Records of this size end a little before or after the look does, or are longer than it.
table LongText | record_size: Int | count: Int {
  even         | 1024             | 80
  straddling   | 1000             | 80
  few          | 30_000           | 6
  past_look    | 66_000           | 4
}

test "no bad line, anywhere in a long text, gets any line cut apart" (
  long: LongText,
  bad: List<u8>,
  misplaced: u8?,
  memory: Few,
) with scenarios {
  // Each record has two lines. They're in order but for one, and a bad one runs on into the next.
  (size, shape) = (long.record_size, model.one_key(long.record_size, 0, 2))
  var records = List.filled_by(long.count, n => {
    "{(n + 10).zero_pad(2)}\n{"{n}".pad_end(size - 4)}\n".into_bytes()
  })

  if misplaced is some(n) { records[Int(n) % long.count][0] = '0' }
  for n in bad.first_items(3) {
    records[long.count - 1 - Int(n) % min(long.count, 20)][size - 1] = '+'
  }

  before = records.flatten()
  first_bad = records.find_where(record => not record.ends_with("\n"))
  good = before[..(first_bad else long.count) * size]
  is_refused = first_bad is some(n) and (n + 1) * size <= 65_536
  arguments = "text -r {size} -k 0:2 -m {(2 + memory) * size + 2000}"

  with_empty_disk(() => {
    write_file("text", before)
    checked_code = run_command("{arguments} --check").exit_code
    result = run_command(arguments)
    after = read_file_bytes("text") else []
    expect after.split('\n').list().sorted() == before.split('\n').list().sorted()
    expect after[good.size..] == before[good.size..]

    code: u8 = if is_refused { 1 } else if first_bad is none { 0 } else { 7 }
    expect result.exit_code == code
    expect checked_code
      == if is_refused or model.first_misplaced(shape, good) is none { code } else { 6 }
    if code == 0 { expect after == model.sort(shape, before) }
    if code == 7 {
      expect last_line(result).contains("record {good.size / size + 1} doesn't")
    }

    if last_line(result).ends_with(unchanged) {
      expect after == before
    } else {
      expect model.first_misplaced(shape, good) is not none
    }
  })
}
