// One key that records are sorted by.
//
// Each key gives a record a code: bytes of a fixed size, which compare as the key says that the
// records do. Codes are worked out when they're needed, and never stored.
import ./lists { flipped_if }
import ./numbers { Code }
import ./records { PositiveSize }

pub const max_keys = 16

pub type Kind = bytes | nocase | number

pub data Key { start: Size, size: PositiveSize, kind: Kind = :bytes, is_descending: Bool = false }
  where kind is not :number or size <= numbers.max_size

pub Key is Shown, FromText {
  misfit = "must be START:SIZE, and may go on with :desc and with one of :nocase and :number. "
    + "The size is at least 1, and for a number at most 32"

  fn text(self) -> Text {
    kind = if @kind is :bytes { "" } else { ":{@kind.name}" }
    "{@start}:{@size}{kind}{if @is_descending { ":desc" } else { "" }}"
  }

  fn read(text: Str) -> Key? {
    parts = text.split(':').list()
    start = try Size.of(try parts[0].parse_digits(10))
    size = try PositiveSize.of(try parts.get(1)?.parse_digits(10))
    var kind = Kind.bytes, is_descending = false
    for word in parts[2..] {
      match word {
        "desc" if not is_descending => is_descending = true
        "nocase" if kind is :bytes => kind = :nocase
        "number" if kind is :bytes and size <= numbers.max_size => kind = :number
        else => return none
      }
    }

    Key { start, size, kind, is_descending }
  }
}

pub inline fn Key.fits(self, record_size: Int) -> Bool { @start + @size <= record_size }

// The part of the record that this key looks at.
inline fn Key.field(self, record: [u8]) -> [u8] {
  proved require @fits(record.size)

  record[@start..@start + @size]
}

pub inline fn Key.has_number(self, record: [u8]) -> Bool {
  proved require @fits(record.size), @kind is :number

  numbers.is_number(@field(record))
}

pub inline fn Key.code_size(self) -> PositiveSize {
  if @kind is :number { @size + 1 } else { @size }
}

// For proofs, README.md's rule. True if this key alone puts record `a` before `b`.
pub spec fn Key.puts_before(self, a: [u8], b: [u8]) -> Bool {
  (x, y) = (@field_in(a), @field_in(b))
  match @kind {
    :bytes => if @is_descending { x > y } else { x < y }
    :nocase => if @is_descending { capitals(x) > capitals(y) } else { capitals(x) < capitals(y) }
    :number => numbers.is_before(x, y, @is_descending)
  }
}

spec fn Key.field_in(self, record: [u8]) -> [u8] {
  claim result.size == @size

  record.slice(@start, @start + @size) else repeated_byte(0, @size)
}

spec fn capitals(bytes: [u8]) -> [u8] {
  bytes.map(byte => if 'a' <= byte <= 'z' { u8(byte - 32) } else { byte })
}

pub spec fn Key.code(self, record: [u8]) -> [u8] {
  opaque

  claim result.size == @code_size()

  field = @field_in(record)
  match @kind {
    :bytes => flipped_if(@is_descending, field)
    :nocase => flipped_if(@is_descending, capitals(field))
    :number => numbers.code_in(field, @is_descending)
  }
}

pub proof fn codes_order_records(key: Key, a: [u8], b: [u8]) {
  claim (key.code(a) < key.code(b)) == key.puts_before(a, b)

  (x, y) = (key.field_in(a), key.field_in(b))
  match key.kind {
    :bytes => lists.flipping_reverses_order(x, y)
    :nocase => lists.flipping_reverses_order(capitals(x), capitals(y))
    :number => numbers.codes_order_values(x, y, key.is_descending)
  }
}

inline fn Key.code_of_byte(self, byte: u8) -> u8 {
  folded = if @kind is :nocase { byte.upper_ascii() } else { byte }
  if @is_descending { 255 - folded } else { folded }
}

// Fills `into` from the record's code, leaving out the first `skipped` bytes.
pub inline fn Key.copy_code(self, record: [u8], skipped: Int, edit into: [u8]) {
  proved require @fits(record.size), 0 <= skipped, skipped + into.size <= @code_size()
  claim into == @code(record)[skipped..skipped + into.size]

  field = @field(record)
  if @kind is :number {
    code = Code.of(field, @is_descending)
    for at in 0..into.size { into[at] = code.byte(skipped + at) }
  } else {
    for at, byte in field[skipped..skipped + into.size] { into[at] = @code_of_byte(byte) }
  }
}

// Where one record belongs, beside another.
pub type Order = before | tie | after

pub inline fn Key.compare(self, a: [u8], b: [u8]) -> Order {
  proved require @fits(a.size), @fits(b.size)
  claim (result is :before) == (@code(a) < @code(b))
  claim (result is :tie) == (@code(a) == @code(b))

  (x, y) = (@field(a), @field(b))
  shared = x.common_prefix(y).size
  if shared == @size { return :tie }
  if @kind is :number {
    (of_x, of_y) = (Code.of(x, @is_descending), Code.of(y, @is_descending))
    for at in 0..@size + 1 {
      invariant @code(a)[..at] == @code(b)[..at]

      proof less_past(@code(a), @code(b), at)
      (p, q) = (of_x.byte(at), of_y.byte(at))
      if p != q {
        return if p < q { :before } else { :after }
      }
    }
  } else {
    for at in shared..@size {
      invariant @code(a)[..at] == @code(b)[..at]

      proof less_past(@code(a), @code(b), at)
      (p, q) = (@code_of_byte(x[at]), @code_of_byte(y[at]))
      if p != q {
        return if p < q { :before } else { :after }
      }
    }
  }

  :tie
}

expect Key.read("10:20:desc:nocase")
  == Key { start: 10, size: 20, kind: :nocase, is_descending: true }

expect Key.read("10:20:nocase:desc") == Key.read("10:20:desc:nocase")
