// Why numbers' codes are in the order of their values.
part of numbers

spec fn are_digits(text: [u8]) -> Bool {
  every byte in text { '0' <= byte <= '9' }
}

spec fn zeros(count: Int) -> [u8] { repeated_byte('0', max(count, 0)) }

spec fn Numeral.fits(self, size: Int) -> Bool {
  are_digits(@whole) and are_digits(@fraction) and @whole.size + @fraction.size <= size
}

// The same number, with no leading zero, and no sign if it's zero.
spec fn Numeral.normal(self) -> Numeral {
  whole = @whole[@whole.skip(0, "0")..]
  is_zero = whole.size == 0 and every digit in @fraction { digit == '0' }
  Numeral { is_negative: @is_negative and not is_zero, whole, fraction: @fraction }
}

spec fn Numeral.is_normal(self, size: Int) -> Bool {
  @fits(size)
    and (@whole.size == 0 or @whole[0] != '0')
    and (not @is_negative or @magnitude(size) > 0)
}

// The code before any flipping.
spec fn Numeral.spelling(self, size: Int) -> [u8] {
  require @whole.size <= max_size

  padding = zeros(size - @whole.size - @fraction.size)
  [u8(no_whole_digits + @whole.size)] + @whole + @fraction + padding
}

proof fn digits_order(a: [u8], b: [u8]) {
  require are_digits(a), are_digits(b), a.size == b.size
  decreases a.size
  claim (a < b) == (value_of_digits(a, 10) < value_of_digits(b, 10))
  claim (a == b) == (value_of_digits(a, 10) == value_of_digits(b, 10))

  if a.size > 0 {
    last = a.size - 1
    digits_order(a[..last], b[..last])
    if a[..last] == b[..last] { less_past(a, b, last) } else { less_before(a, b, last) }
  }
}

proof fn leading_zeros(start: [u8], rest: [u8]) {
  require every byte in start { byte == '0' }
  decreases start.size + rest.size
  claim value_of_digits(start + rest, 10) == value_of_digits(rest, 10)

  if rest.size > 0 {
    leading_zeros(start, rest[..rest.size - 1])
  } else if start.size > 0 {
    leading_zeros(start[..start.size - 1], rest)
  }
}

proof fn only_zeros_are_zero(text: [u8]) {
  require are_digits(text)
  decreases text.size
  claim (value_of_digits(text, 10) == 0) == every byte in text { byte == '0' }

  if text.size > 0 { only_zeros_are_zero(text[..text.size - 1]) }
}

proof fn normal_keeps_value(numeral: Numeral, size: Int) {
  require numeral.fits(size)
  claim numeral.normal().is_normal(size), numeral.normal().value(size) == numeral.value(size)

  after_whole = numeral.fraction + zeros(size - numeral.fraction.size)
  dropped = numeral.whole[..numeral.whole.skip(0, "0")]
  kept = numeral.normal().whole + after_whole
  leading_zeros(dropped, kept)
  only_zeros_are_zero(kept)
}

// The field is spaces, a sign, digits, a point, digits and then whatever begins at `end`.
spec fn is_scanned(
  field: [u8],
  sign: Int,
  start: Int,
  point: Int,
  after_point: Int,
  end: Int,
) -> Bool {
  0 <= sign <= start <= point <= after_point <= end <= field.size
    and (every at in 0..sign { field[at] == ' ' })
    and field.get(sign) != ' '
    and start == (if field.get(sign) is some('-' | '+') { sign + 1 } else { sign })
    and are_digits(field[start..point])
    and field.get(point) is not some('0'..='9')
    and after_point == (if field.get(point) == '.' { point + 1 } else { point })
    and are_digits(field[after_point..end])
    and field.get(end) is not some('0'..='9')
}

proof fn scan_finds_numeral(
  field: [u8],
  sign: Int,
  start: Int,
  point: Int,
  after_point: Int,
  end: Int,
) {
  spec found = Numeral {
    is_negative: field.get(sign) == '-',
    whole: field[start..point],
    fraction: field[after_point..end],
  }

  require is_scanned(field, sign, start, point, after_point, end)

  claim if (start == point and after_point == end)
      or any at in end..field.size { field[at] != ' ' } {
    numeral_in(field) is none
  } else {
    numeral_in(field) == some(found)
  }

  unfold numeral_in(field)
  last = field.skip_back(" ")
  if sign == field.size {
    prove field.trim_chars(" ").size == 0
  } else {
    prove sign < last and end <= last
    prove field[..last].skip(0, " ") == sign
    prove field.trim_chars(" ") == field[sign..last]
    unsigned = field[start..last]
    (whole, rest) = unsigned.cut('.')
    if after_point > point {
      prove unsigned.find('.') == some(point - start)
      prove whole == field[start..point] and rest == some(field[after_point..last])
      if end < last { prove not are_digits(field[after_point..last]) }
    } else if end < last {
      prove whole.size > point - start and whole[point - start] == field[point]
    } else {
      prove whole == field[start..point] and rest is none
    }
  }
}

proof fn magnitudes_order(a: Numeral, b: Numeral, size: Int) {
  require a.is_normal(size), b.is_normal(size), size <= max_size
  claim (a.spelling(size) < b.spelling(size)) == (a.magnitude(size) < b.magnitude(size))

  (x, y) = (
    a.whole + a.fraction + zeros(size - a.fraction.size),
    b.whole + b.fraction + zeros(size - b.fraction.size),
  )
  if a.whole.size < b.whole.size {
    longer_is_greater(x, y)
  } else if b.whole.size < a.whole.size {
    longer_is_greater(y, x)
  } else {
    digits_order(x, y)
    less_past(a.spelling(size), b.spelling(size), 1)
    prove a.spelling(size)[1..] == x[..size] and b.spelling(size)[1..] == y[..size]
    if x[..size] == y[..size] { less_past(x, y, size) } else { less_before(x, y, size) }
  }
}

proof fn longer_is_greater(short: [u8], long: [u8]) {
  require are_digits(short), are_digits(long), short.size < long.size, long[0] != '0'
  claim value_of_digits(short, 10) < value_of_digits(long, 10)
}

pub proof fn codes_order_values(a: [u8], b: [u8], is_descending: Bool) {
  require a.size == b.size, a.size <= max_size
  claim (code_in(a, is_descending) < code_in(b, is_descending)) == is_before(a, b, is_descending)

  // The first byte tells apart the signs, and what's no number. The spellings decide the rest.
  unfold code_in(a, is_descending)
  unfold code_in(b, is_descending)
  less_past(code_in(a, is_descending), code_in(b, is_descending), 0)
  if numeral_in(a) is some(first) and numeral_in(b) is some(second) {
    normal_keeps_value(first, a.size)
    normal_keeps_value(second, a.size)
    (x, y) = (first.normal(), second.normal())
    magnitudes_order(x, y, a.size)
    magnitudes_order(y, x, a.size)
    lists.flipping_reverses_order(x.spelling(a.size), y.spelling(a.size))
  }
}
