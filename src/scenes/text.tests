// No line of a file that begins as text is cut apart.
import server/scenarios {
  CommandResult, main_host, read_file, read_file_bytes, run_command, write_file,
}
import ../fake_device { Few }
import ../main { with_empty_disk, with_tool }
import ../model
import ./samples { answer, bad_line_refusal, four_fruit, fruit, one_piece_preview }
import ./tool { Mishap, befall, checked, last_line, paused_run }

const members = ["Okafor", "Diaz", "Nguyen", "Abara", "Silva", "Khan"]
  .map(name => "{name.pad_end(12)}\r\n")
  .join("")

type Line { letter: Few, width: Few, has_return: Bool }

fn Line.text(self) -> Text {
  "{@letter}".repeat(@width - 1) + if @has_return { "\r\n" } else { "\n" }
}

// Numbered lines of 32 bytes, but for one that's a byte short, and a later one that's a byte long.
fn register_with_bad_lines(count: Int, short: Int, long: Int) -> Text {
  var text = ""
  for n in 1..=count {
    width = if n == short { 30 } else if n == long { 32 } else { 31 }
    text.add("{"{n.zero_pad(4)} member".pad_end(width)}\n")
  }

  text
}

fn bad_line_message(record: Str, state: Str) -> Text {
  "tightsort: record {record} doesn't end with a line feed. Mend it, or give --binary if the file "
    + "isn't text. {state}"
}

const unchanged = "Nothing was changed"
const reordered = "Earlier records may have been reordered, but it and all after it are untouched"

// Records of this size end a little before or after the look does, or are longer than it.
table LongText | record_size: Int | count: Int {
  even         | 1024             | 80
  straddling   | 1000             | 80
  few          | 30_000           | 6
  past_look    | 66_000           | 4
}

test "a record size that leaves out the line feed is refused" with scenarios {
  with_tool(() => {
    lines = List.filled_by(10_000, n => "{(10_000 - n).zero_pad(100)}\n").join("")
    write_file("lines", lines)
    expect run_command("lines -r 100") == bad_line_refusal(100, 101)
    expect read_file("lines") == lines
  })
}

test "text with an early bad line is refused, even in a preview" with scenarios {
  (text, record_size, line_size) = each(
    (four_fruit, 4, 7),
    (members, 12, 14),
    ("pear 1\nfig 2\nplum 33\n", 7, 7),
    ("pear 1\nfig  2\nplum 33", 7, 7),
    ("\ncafé\t\u{7f}", 4, 1),
    ("{"x".repeat(9000)}\n".repeat(10), 10, 9001),
  )
  with_tool(() => {
    write_file("text", text)
    expect run_command("text -r {record_size} {each("", "--preview")}")
      == bad_line_refusal(record_size, line_size)
    expect read_file("text") == text
  })
}

test "whole lines, and what isn't text, are sorted with the usual preview" with scenarios {
  (before, options, after, records, memory) = each(
    (four_fruit, "-r 7", "fig  0\nfig  2\npear 1\nplum 3\n", "4 records in 1 block", 168),
    (four_fruit, "-r 14", four_fruit, "2 records in 1 block", 152),
    (four_fruit, "-r 4 --binary", "\nfig  0\n 1\nf2\nplig  pearum 3", "7 records in 2 blocks", 272),
    ("b\ncd\u{1}aaa", "-r 4", "\u{1}aaab\ncd", "2 records in 1 block", 112),
    ("plumpearfig kiwi", "-r 4", "fig kiwipearplum", "4 records in 1 block", 144),
  )
  with_tool(() => {
    write_file("records", before)
    result = run_command("records {options}")
    expect result.exit_code == 0 and result.stderr.contains("sorted")
    expect read_file("records") == after
    expect result.stdout == one_piece_preview(before.size, records, memory)
  })
}

test "only a bad line in the first 65,536 bytes is a refusal, or known to a preview"
    with scenarios {
  // Each line is 16 bytes, and one byte is changed.
  (at, byte, record_size, exit_code) = each(
    (65_535, 'x', 16, 1),
    (65_551, 'x', 16, 0),
    (65_535, 'x', 48, 0),  // This record begins within them, and ends further on.
    (65_535, '\u{0}', 8, 0),
    (65_536, '\u{0}', 8, 1),
    (0, 'x', 65_544, 0),  // No record is wholly within them.
  )
  var contents = "fifteen letters\n".repeat(8193).into_bytes()
  contents[at] = u8(Int(byte))
  with_tool(() => {
    write_file("long", contents)
    expect run_command("long -r {record_size} --preview").exit_code == exit_code
  })
}

test "a read that fails during the look is a refusal" with scenarios {
  with_tool(() => {
    // Each call fails in turn, until there's none left to fail and the look gives its verdict.
    arguments = each("fruit -r 1", "fruit -r 1 --preview")
    var results = List<CommandResult>()
    for call in 0..20 {
      main_host().edit_disk(disk => { disk.failing_calls = [call] })
      results.push(run_command(arguments))
      main_host().edit_disk(disk => { disk.failing_calls = [] })
      expect read_file("fruit") == fruit
    }

    expect results.all(result => result.exit_code == 1 and result.stdout == "")
    expect results.last() == bad_line_refusal(1, 7)
    expect results.last_where(result => result != bad_line_refusal(1, 7))?.stderr
      == "tightsort: \"fruit\": the system reported an error. Nothing was changed\n"
  })
}

test "a file that's cut short before the look is refused" with scenarios {
  with_tool(() => {
    var refusals = 0
    for operation in 1..=20 {
      write_file("fruit", fruit)
      (result, _) = paused_run("fruit -r 7 --preview", operation, process => befall(process, :cut))
      if result.exit_code == 0 { continue }
      refusals += 1
      expect result == CommandResult {
        exit_code: 1,
        stderr: "tightsort: another program changed the file's size. Nothing was changed\n",
      }
    }

    expect refusals > 0
  })
}

test "no record size breaks a line of a short text" (first: Line, rest: [Line]) with scenarios {
  text = first.text() + rest.first_items(5).map(line => line.text()).join("")
  with_empty_disk(() => {
    for size in 1..=text.size {
      if text.size % size != 0 { continue }
      write_file("text", text)
      code = run_command("text -r {size}").exit_code
      after = read_file("text") else ""
      expect after.split('\n').list().sorted() == text.split('\n').list().sorted()
      expect code == 0 or (code == 1 and after == text)
    }
  })
}

test "a sort ends at a bad line that's past the look, and leaves it as it is" with scenarios {
  (count, short, long, options, record, state) = each(
    (10_000, 3001, 8001, "", "3,001", unchanged),
    (2100, 2060, 2090, "-k 0:4 -m 8K", "2,060", unchanged),
    (2100, 2060, 2090, "-k 0:4:desc -m 8K", "2,060", reordered),
    (2100, 2060, 2090, "-k 0:4:desc", "2,060", unchanged),
    (2100, 2060, 2090, "-k 4:8:number", "2,060", unchanged),
  )
  before = register_with_bad_lines(count, short, long)
  with_tool(() => {
    write_file("register", before)
    preview = run_command("register -r 32 {options} --preview")
    result = run_command("register -r 32 {options}")
    expect result.exit_code == 7 and last_line(result) == bad_line_message(record, state)
    expect preview.exit_code == 0 and result.stdout == preview.stdout
    expect not result.stderr.contains("number")

    after = read_file("register") else ""
    expect (after == before) == (state == unchanged)
    expect after[32 * (short - 1)..] == before[32 * (short - 1)..]
    expect after.lines().sorted() == before.lines().sorted()
  })
}

test "a stop or a fault that follows a bad line is reported in its place" with scenarios {
  (mishap, exit_code, reason) = each(
    (Mishap.stop, 3, "stopped as asked"),
    (Mishap.append, 1, "another program changed the file's size during the sort"),
    (Mishap.failed_sync, 1, "can't write \"fruit\": the system reported an error"),
  )
  before = register_with_bad_lines(2100, 2060, 2090)
  arguments = "fruit -r 32"
  with_tool(() => {
    write_file("fruit", before)

    // The last three operations are the sync, and the looks for a removal and a change of size.
    var operations = 0
    while paused_run(arguments, operations + 1, _ => {}).1 { operations += 1 }
    (result, _) = paused_run(arguments, operations - 2, process => befall(process, mishap))
    expect last_line(result) == "tightsort: {reason}. Nothing was changed"
    expect result.exit_code == exit_code
  })
}

test "a last line with no line feed ends a sort" with scenarios {
  lines = List.filled_by(2049, n => "{(2049 - n).zero_pad(4)} paid".pad_end(31))
  ledger = "{lines.join("\n")} "
  with_tool(() => {
    write_file("ledger", ledger)
    result = run_command("ledger -r 32")
    expect result.exit_code == 7 and last_line(result) == bad_line_message("2,049", unchanged)
    expect read_file("ledger") == ledger
  })
}

test "a bad line is sorted under --binary, or if the file doesn't begin as text" with scenarios {
  (first_byte, options) = each((u8('0'), "--binary"), (u8(0), ""))
  var before = register_with_bad_lines(2100, 2060, 2090).into_bytes()
  before[0] = first_byte
  with_tool(() => {
    write_file("register", before)
    result = run_command("register -r 32 {options}")
    expect result.exit_code == 0 and last_line(result) == "tightsort: sorted 2,100 records"
    expect read_file_bytes("register") == model.sort(model.one_key(32, 0, 32), before)
    expect run_command("register -r 32 --check {options}") == answer(0, "In order: 2,100 records")
  })
}

test "a check ends at a bad line, unless an earlier record is out of order" with scenarios {
  text = register_with_bad_lines(2100, 2060, 2090)
  with_tool(() => {
    expect checked(text, "-r 32 {each("-k 0:4", "-k 0:4 -k 4:8:number")}") == CommandResult {
      exit_code: 7,
      stderr: "Checking the order: stopped\n{bad_line_message("2,060", unchanged)}\n",
    }

    expect checked(text, "-r 32 -k 0:4:desc")
      == answer(6, "Not in order: record 2 belongs before record 1")
  })
}

test "no bad line, anywhere in a long text, gets any line cut apart" (
  long: LongText,
  bad: List<u8>,
  misplaced: u8?,
  memory: Few,
) with scenarios {
  // Each record has two lines. They're in order but for one, and a bad one runs on into the next.
  (size, shape) = (long.record_size, model.one_key(long.record_size, 0, 2))
  var records = List.filled_by(long.count, n => {
    "{(n + 10).zero_pad(2)}\n{"{n}".pad_end(size - 4)}\n".into_bytes()
  })

  if misplaced is some(n) { records[Int(n) % long.count][0] = '0' }
  for n in bad.first_items(3) {
    records[long.count - 1 - Int(n) % min(long.count, 20)][size - 1] = '+'
  }

  before = records.flatten()
  first_bad = records.find_where(record => not record.ends_with("\n"))
  good = before[..(first_bad else long.count) * size]
  is_refused = first_bad is some(n) and (n + 1) * size <= 65_536
  arguments = "text -r {size} -k 0:2 -m {(2 + memory) * size + 2000}"

  with_empty_disk(() => {
    write_file("text", before)
    checked_code = run_command("{arguments} --check").exit_code
    result = run_command(arguments)
    after = read_file_bytes("text") else []
    expect after.split('\n').list().sorted() == before.split('\n').list().sorted()
    expect after[good.size..] == before[good.size..]

    code: u8 = if is_refused { 1 } else if first_bad is none { 0 } else { 7 }
    expect result.exit_code == code
    expect checked_code
      == if is_refused or model.first_misplaced(shape, good) is none { code } else { 6 }
    if code == 0 { expect after == model.sort(shape, before) }
    if code == 7 {
      expect last_line(result).contains("record {good.size / size + 1} doesn't")
    }

    if last_line(result).ends_with(unchanged) {
      expect after == before
    } else {
      expect model.first_misplaced(shape, good) is not none
    }
  })
}
