// Numbers that are written as text in a record, and their exact order.
part proofs/numbers

import ./lists { flipped_if }

// The most bytes that a number's key can have.
pub const max_size = 32

const digits = ascii_set("0123456789")

// For proofs, a number as it's written, with the digits on each side of its point.
spec data Numeral { is_negative: Bool, whole: List<u8>, fraction: List<u8> }

// This is README.md's rule for what a number is.
spec fn numeral_in(field: [u8]) -> Numeral? {
  opaque

  claim if result is some(numeral) { numeral.fits(field.size) }

  text = field.trim_chars(" ")
  unsigned = if text.first() is some('-' | '+') { text[1..] } else { text }
  (whole, after_point) = unsigned.cut('.')
  fraction = after_point else []
  if whole.size + fraction.size == 0 or not are_digits(whole) or not are_digits(fraction) {
    return none
  }

  Numeral { is_negative: text[0] == '-', whole, fraction }
}

// The exact value, with the point moved right by enough places to make it whole.
spec fn Numeral.value(self, places: Int) -> Int {
  if @is_negative { -@magnitude(places) } else { @magnitude(places) }
}

spec fn Numeral.magnitude(self, places: Int) -> Int {
  value_of_digits(@whole + @fraction + zeros(places - @fraction.size), 10)
}

// For proofs, the order of two fields of one size. What's no number comes last in either direction.
pub spec fn is_before(a: [u8], b: [u8], is_descending: Bool) -> Bool {
  x = numeral_in(a) else return false
  y = numeral_in(b) else return true
  if is_descending { x.value(a.size) > y.value(a.size) } else { x.value(a.size) < y.value(a.size) }
}

// The digits on each side of the point. `whole` has no leading zero, and zero isn't negative.
type Number { is_negative: Bool, whole: [u8], fraction: [u8] }

inline fn parse(field: [u8]) -> Number? {
  claim (result is none) == (numeral_in(field) is none)
  claim if result is some(number) and numeral_in(field) is some(numeral) {
    numeral.normal()
      == Numeral { is_negative: number.is_negative, whole: number.whole, fraction: number.fraction }
  }

  sign = field.skip(0, " ")
  has_minus = field.get(sign) == '-'
  start = if has_minus or field.get(sign) == '+' { sign + 1 } else { sign }
  point = field.skip(start, digits)
  after_point = if field.get(point) == '.' { point + 1 } else { point }
  end = field.skip(after_point, digits)
  proof scan_finds_numeral(field, sign, start, point, after_point, end)
  if (start == point and after_point == end) or field.skip(end, " ") < field.size { return none }

  whole = field[field.skip(start, "0")..point]
  fraction = field[after_point..end]
  is_negative = has_minus and not (whole.is_empty() and fraction.all(digit => digit == '0'))
  Number { is_negative, whole, fraction }
}

pub fn is_number(field: [u8]) -> Bool {
  claim result == (numeral_in(field) is not none)

  parse(field) is not none
}

// A number's code has one byte more than its field. The first counts its whole digits, and then
// come all its digits, and zeros. Every byte is flipped if the number is negative, and again to
// descend.
pub type Code { first: u8, whole: [u8], fraction: [u8], is_flipped: Bool }

// This is the middle of a byte's range, so that flipping puts negative numbers before the others.
const no_whole_digits: u8 = 128

// This is above any number's first byte, flipped or not.
const no_number: u8 = 255

pub fn Code.of(field: [u8], is_descending: Bool) -> Code {
  proved require field.size <= max_size
  claim every at in 0..field.size + 1 { result.byte(at) == code_in(field, is_descending)[at] }

  number = parse(field)
    else return Code { first: no_number, whole: [], fraction: [], is_flipped: false }
  Code {
    first: no_whole_digits + u8(number.whole.size),
    whole: number.whole,
    fraction: number.fraction,
    is_flipped: number.is_negative != is_descending,
  }
}

pub inline fn Code.byte(self, at: Size) -> u8 {
  byte = if at == 0 {
    @first
  } else {
    @whole.get(at - 1) else @fraction.get(at - 1 - @whole.size) else '0'
  }

  if @is_flipped { 255 - byte } else { byte }
}

// For proofs, all the bytes of a field's code.
pub spec fn code_in(field: [u8], is_descending: Bool) -> [u8] {
  opaque

  require field.size <= max_size
  claim result.size == field.size + 1

  numeral = numeral_in(field) else return [no_number] + zeros(field.size)
  normal = numeral.normal()
  flipped_if(normal.is_negative != is_descending, normal.spelling(field.size))
}
