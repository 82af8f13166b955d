import ./model

fn rank_of(text: Str) -> i128 { rank(text) else panic("no number in {text}") }

test "each way to write a number ties with the others, and the numbers ascend" {
  ascending: List<List<Text>> = [
    ["-" + "9".repeat(31)],
    ["-100000000000000000001"],
    ["-100000000000000000000"],
    ["-20.00", "-020"],
    ["-3"],
    ["-.5", "-0.50"],
    ["-." + "0".repeat(29) + "1"],
    ["0", "-.0", "+0.", "-0", "0".repeat(32), "." + "0".repeat(31)],
    ["." + "0".repeat(30) + "1"],
    [".05"],
    [".5"],
    ["." + "9".repeat(31)],
    ["1", "0".repeat(31) + "1"],
    ["1." + "0".repeat(29) + "1"],
    ["7", "007", "+7.0", "7.", "  7", "7  ", " 7 "],
    ["9.99"],
    ["10"],
    ["12.50"],
    ["9".repeat(31) + "."],
    ["9".repeat(31) + "8"],
    ["9".repeat(32)],
  ]
  for at, same in ascending {
    expect same.all(text => rank_of(text) == rank_of(same[0]))
    expect at == 0 or rank_of(ascending[at - 1][0]) < rank_of(same[0])
  }
}

test "anything else is no number" {
  text = each(
    "",
    "   ",
    "-",
    "+",
    ".",
    "-.",
    "1,250",
    "- 5",
    "5-",
    "1 2",
    "+-1",
    "--1",
    "1.2.3",
    "1..",
    "1e3",
    "0x1",
    "/",
    ":",
    "\t1",
    "1\n",
    "1\r",
    "1\u{0}",
    "1. 5",
    "0-1",
    "−1",
  )
  expect rank(text) is none
}

test "every short text is read as the model reads it" {
  alphabet = "019.-+ ,"
  others = ["-1", "-.1", "0", ".09", "1", "9.1", "10"]
  for count in 0..=4 {
    for n in 0..alphabet.size.pow(count) {
      text = List.filled_by(count, at => alphabet[n / alphabet.size.pow(at) % alphabet.size])
      value = model.number(text)
      expect (rank(text) is none) == (value is none)
      if value is not some(number) { continue }
      for other in others {
        expect (rank(text) == rank_of(other)) == (number == model.number(other))
        expect (rank(text) is some(ranked) and ranked < rank_of(other))
          == (model.number(other) is some(theirs) and number.compare(theirs) < 0)
      }
    }
  }
}
