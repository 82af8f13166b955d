// The files that several scenes use, and what the tool says of them.
import server/scenarios { CommandResult }

pub const fruit = "pear 1\nfig  2\nplum 3\nfig  0\nkiwi 4\ndate 5\nlime 6\n"
pub const sorted_fruit = "date 5\nfig  0\nfig  2\nkiwi 4\nlime 6\npear 1\nplum 3\n"
pub const reversed_fruit = "plum 3\npear 1\nlime 6\nkiwi 4\nfig  2\nfig  0\ndate 5\n"
pub const four_fruit = "pear 1\nfig  2\nplum 3\nfig  0\n"

// With so little memory, the fruit is sorted in two pieces, which are then merged.
pub const sort_fruit = "fruit -r 7 --memory 280"

pub const register = """
  Zulu    2026-03-01 g
  de Souza2026-01-09 b
  OKAFOR  2025-12-30 f
  okafor  2026-11-02 d
  _spare  2026-01-01 h
  Obi     2026-05-05 c
  Okafor  2026-11-02 e
  Abara   2026-07-07 a

  """

pub const owed = [
  "                 12.50 c",
  "                -20.00 h",
  "                       i",
  " 100000000000000000000 b",
  "                  +7.0 d",
  "                 1,250 j",
  " 100000000000000000001 a",
  "007                    e",
  "-3                     g",
  "                    .5 f",
]
  .map(line => "{line}\n")
  .join("")

// The file's lines, in the order of their last letters.
pub fn by_last_letter(text: Str) -> Text {
  text.lines().sorted_by(line => line[line.size - 1]).map(line => "{line}\n").join("")
}

pub const fruit_preview = """
  File    49 B, 7 records in 4 blocks
  Memory  266 B
  Disk    no extra space

  Disk traffic                       read     written
    Sort 2 pieces                    49 B        49 B
    Merge in 1 pass                  49 B        49 B
    Move blocks home, at most        49 B        49 B
    Total, at most                  147 B       147 B

  """

pub fn one_piece_preview(bytes: Int, records: Str, memory: Int) -> Text {
  size = "{bytes} B"
  """
    File    {size}, {records}
    Memory  {memory} B
    Disk    no extra space

    Disk traffic                       read     written
      Sort 1 piece               {size.pad_start(10)}  {size.pad_start(10)}

    """
}

pub fn already_sorted(records: Str) -> Text {
  "tightsort: already sorted, {records}. Nothing was changed\n"
}

pub fn answer(exit_code: u8, line: Str, missing: Str = "") -> CommandResult {
  CommandResult { exit_code, stdout: "{line}\n", stderr: "Checking the order: done\n{missing}" }
}

const advice = "Check --record-size, or give --binary if the file isn't text"

pub fn bad_line_refusal(record_size: Int, line_size: Int) -> CommandResult {
  reason = "the file looks like text, and {record_size}-byte records would cut its lines apart. "
    + "Its first line is {line_size.with_noun("byte", "bytes")}, with its ending. {advice}"
  CommandResult { exit_code: 1, stderr: "tightsort: {reason}. Nothing was changed\n" }
}
