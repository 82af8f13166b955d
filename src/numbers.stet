// Numbers that are written as text in a record, and their exact order.

// The most bytes that a number's key can have.
pub const max_size = 32

const digits = ascii_set("0123456789")

// The digits on each side of the point. `whole` has no leading zero, and zero isn't negative.
type Number { is_negative: Bool, whole: [u8], fraction: [u8] }

inline fn parse(field: [u8]) -> Number? {
  sign = field.skip(0, " ")
  has_minus = field.get(sign) == '-'
  start = if has_minus or field.get(sign) == '+' { sign + 1 } else { sign }
  point = field.skip(start, digits)
  after_point = if field.get(point) == '.' { point + 1 } else { point }
  end = field.skip(after_point, digits)
  if (start == point and after_point == end) or field.skip(end, " ") < field.size { return none }

  whole = field[field.skip(start, "0")..point]
  fraction = field[after_point..end]
  is_negative = has_minus and not (whole.is_empty() and fraction.all(digit => digit == '0'))
  Number { is_negative, whole, fraction }
}

pub fn is_number(field: [u8]) -> Bool { parse(field) is not none }

// A number's code has one byte more than its field. The first counts its whole digits, and then
// come all its digits, and zeros. Every byte is flipped if the number is negative, and again to
// descend.
pub type Code { first: u8, whole: [u8], fraction: [u8], is_flipped: Bool }

// This is the middle of a byte's range, so that flipping puts negative numbers before the others.
const no_whole_digits: u8 = 128

// What's no number comes last in either direction.
const no_number: u8 = 255

pub fn Code.of(field: [u8], is_descending: Bool) -> Code {
  proved require field.size <= max_size

  number = parse(field)
    else return Code { first: no_number, whole: [], fraction: [], is_flipped: false }
  Code {
    first: no_whole_digits + u8(number.whole.size),
    whole: number.whole,
    fraction: number.fraction,
    is_flipped: number.is_negative != is_descending,
  }
}

pub inline fn Code.byte(self, at: Size) -> u8 {
  byte = if at == 0 {
    @first
  } else {
    @whole.get(at - 1) else @fraction.get(at - 1 - @whole.size) else '0'
  }

  if @is_flipped { 255 - byte } else { byte }
}
