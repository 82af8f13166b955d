import ./model

// The code that the text has in the widest key, which it fills with spaces.
fn code_of(text: [u8], is_descending: Bool = false) -> List<u8> {
  field = concat([text, " ".repeat(max_size - text.size)])
  code = Code.of(field, is_descending)
  List.filled_by(max_size + 1, at => code.byte(at))
}

test "each way to write a number ties with the others, and the numbers ascend" {
  ascending: List<List<Text>> = [
    ["-" + "9".repeat(31)],
    ["-100000000000000000001"],
    ["-100000000000000000000"],
    ["-20.00", "-020"],
    ["-3"],
    ["-.5", "-0.50"],
    ["-." + "0".repeat(29) + "1"],
    ["0", "-.0", "+0.", "-0", "0".repeat(32), "." + "0".repeat(31)],
    ["." + "0".repeat(30) + "1"],
    [".05"],
    [".5"],
    ["." + "9".repeat(31)],
    ["1", "0".repeat(31) + "1"],
    ["1." + "0".repeat(29) + "1"],
    ["7", "007", "+7.0", "7.", "  7", "7  ", " 7 "],
    ["9.99"],
    ["10"],
    ["12.50"],
    ["9".repeat(31) + "."],
    ["9".repeat(31) + "8"],
    ["9".repeat(32)],
  ]
  for at, same in ascending {
    expect same.all(text => is_number(text) and code_of(text) == code_of(same[0]))
    expect code_of(same[0]) < code_of("") and code_of(same[0], true) < code_of("", true)
    if at == 0 { continue }

    lower = ascending[at - 1][0]
    expect code_of(lower) < code_of(same[0]) and code_of(lower, true) > code_of(same[0], true)
  }
}

test "anything else is no number" {
  text = each(
    "",
    "   ",
    "-",
    "+",
    ".",
    "-.",
    "1,250",
    "- 5",
    "5-",
    "1 2",
    "+-1",
    "--1",
    "1.2.3",
    "1..",
    "1e3",
    "0x1",
    "/",
    ":",
    "\t1",
    "1\n",
    "1\r",
    "1\u{0}",
    "1. 5",
    "0-1",
    "−1",
  )
  expect not is_number(text) and code_of(text, each(false, true)) == code_of("")
}

test "every short text is read as the model reads it" {
  alphabet = "019.-+ ,"
  others = ["-1", "-.1", "0", ".09", "1", "9.1", "10"]
  for count in 0..=4 {
    for n in 0..alphabet.size.pow(count) {
      text = List.filled_by(count, at => alphabet[n / alphabet.size.pow(at) % alphabet.size])
      value = model.number(text)
      expect is_number(text) == (value is not none)
      if value is not some(number) { continue }
      for other in others {
        order = number.compare(model.number(other) else panic("{other} is a number"))
        expect (code_of(text) == code_of(other)) == (order == 0)
        expect (code_of(text) < code_of(other)) == (order < 0)
      }
    }
  }
}
