// One key that records are sorted by.
//
// Each key gives a record a code: bytes of a fixed size, which compare as the key says that the
// records do. Codes are worked out when they're needed, and never stored.
import ./records { PositiveSize }

pub const max_keys = 16

pub data Key { start: Size, size: PositiveSize }

pub Key is Shown, FromText {
  misfit = "must be START:SIZE, with a size of at least 1"

  fn text(self) -> Text { "{@start}:{@size}" }

  fn read(text: Str) -> Key? {
    [start, size] = text.split(':').list() else return none
    Key {
      start: try Size.of(try start.parse_digits(10)),
      size: try PositiveSize.of(try size.parse_digits(10)),
    }
  }
}

pub inline fn Key.fits(self, record_size: Int) -> Bool { @start + @size <= record_size }

// The part of the record that this key looks at.
inline fn Key.field(self, record: [u8]) -> [u8] {
  proved require @fits(record.size)

  record[@start..@start + @size]
}

pub inline fn Key.code_size(self) -> PositiveSize { @size }

pub spec fn Key.code(self, record: [u8]) -> [u8] {
  opaque

  require @start + @size <= record.size
  claim result.size == @code_size()

  record[@start..@start + @size]
}

// Fills `into` from the record's code, leaving out the first `skipped` bytes.
pub inline fn Key.copy_code(self, record: [u8], skipped: Int, edit into: [u8]) {
  proved require @fits(record.size), 0 <= skipped, skipped + into.size <= @code_size()
  claim into == @code(record)[skipped..skipped + into.size]

  into.copy_from(@field(record)[skipped..skipped + into.size])
}

// Where one record belongs, beside another.
pub type Order = before | tie | after

pub inline fn Key.compare(self, a: [u8], b: [u8]) -> Order {
  proved require @fits(a.size), @fits(b.size)
  claim (result is :before) == (@code(a) < @code(b))
  claim (result is :tie) == (@code(a) == @code(b))

  (x, y) = (@field(a), @field(b))
  at = x.common_prefix(y).size
  if at == @size { :tie } else { order_of(x[at], y[at]) }
}

inline fn order_of(a: i128, b: i128) -> Order {
  if a < b { :before } else if a == b { :tie } else { :after }
}
