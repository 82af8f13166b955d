// Numbers that are written as text in a record, and their exact order.

// The most bytes that a number's key can have.
pub const max_size = 32

const powers_of_ten: List<i128> = List.filled_by(max_size + 1, n => power_of_ten(n))

fn power_of_ten(n: Int) -> i128 {
  var power: i128 = 1
  for _ in 0..n { power *= 10 }
  power
}

pub const rank_limit: i128 = 1 << 112

// An integer that orders numbers as their values do, or none if the field has no number.
//
// One scale for all values would take 63 digits, so this is like a float with nothing rounded. It
// has the count of whole digits without leading zeros, and then all the digits from there, with
// zeros after them to make 32.
pub fn rank(field: [u8]) -> i128? {
  proved require field.size <= max_size
  claim if result is some(found) { -rank_limit < found < rank_limit }

  text = field.trim_chars(" ")
  is_negative = text.first() == '-'
  unsigned = if is_negative or text.first() == '+' { text[1..] } else { text }
  (whole, after_point) = unsigned.cut('.')
  fraction = after_point else []
  if whole.is_empty() and fraction.is_empty() { return none }

  significant = whole[whole.skip(0, "0")..]
  places = max_size - significant.size
  magnitude = significant.size * powers_of_ten[max_size]
    + (try integer(significant)) * powers_of_ten[places]
    + (try integer(fraction)) * powers_of_ten[places - fraction.size]
  if is_negative { -magnitude } else { magnitude }
}

// This is none unless every byte is a digit.
inline fn integer(digits: [u8]) -> i128? {
  proved require digits.size <= max_size

  var value: i128 = 0
  for digit in digits {
    if digit is not '0'..='9' { return none }
    value = 10 * value + (digit - '0')
  }

  value
}
