// The slow and obvious sort that the tests compare with, and the data that they give it.
import big
import random
import ./keys { Key, Kind }
import ./missing { Missing }
import ./records { PositiveSize, Shape }

pub fn split(shape: Shape, contents: [u8]) -> List<List<u8>> {
  List.filled_by(contents.size / shape.size, n => {
    copy contents[n * shape.size..(n + 1) * shape.size]
  })
}

// Sorts by the last key first. Each sort is stable, so an earlier key's ties keep that order.
pub fn sort(shape: Shape, contents: [u8]) -> List<u8> {
  var records = split(shape, contents)
  for key in reverse shape.keys {
    records.sort_with((a, b) => is_before(key, field(key, a), field(key, b)))
  }

  records.flatten()
}

// The number, from 1, of the first record that a sort would put before the previous one.
pub fn first_misplaced(shape: Shape, contents: [u8]) -> Int? {
  for number in 2..=contents.size / shape.size {
    pair = contents[(number - 2) * shape.size..number * shape.size]
    if sort(shape, pair) != pair { return number }
  }

  none
}

fn field(key: Key, record: [u8]) -> [u8] { record[key.start..key.start + key.size] }

fn is_before(key: Key, a: [u8], b: [u8]) -> Bool {
  (x, y) = if key.is_descending { (b, a) } else { (a, b) }
  match key.kind {
    :bytes => x < y
    :nocase => capitals(x) < capitals(y)
    :number => match (number(x), number(y)) {
      (some(low), some(high)) => low.compare(high) < 0
      else => number(a) is not none and number(b) is none
    }
  }
}

// The number's value times 10^32.
pub fn number(text: [u8]) -> big.Integer? {
  [word] = text.split(' ').filter(word => not word.is_empty()) else return none
  var digits = "", places = 0, has_point = false
  for at, byte in word {
    match byte {
      '0'..='9' => {
        digits.push_char(Char(byte))
        if has_point { places += 1 }
      }
      '.' if not has_point => has_point = true
      '-' | '+' if at == 0 => {}
      else => return none
    }
  }

  if digits.is_empty() { return none }
  big.Integer.read("{if word[0] == '-' { "-" } else { "" }}{digits}{"0".repeat(32 - places)}")
}

fn capitals(bytes: [u8]) -> List<u8> {
  bytes.map(byte => if byte is 'a'..='z' { byte - 'a' + 'A' } else { byte })
}

pub fn missing(shape: Shape, contents: [u8]) -> Missing {
  var found = Missing {}
  for position, key in shape.keys {
    found.counts[position] = split(shape, contents)
      .count(record => key.kind is :number and number(field(key, record)) is none)
  }

  found
}

pub fn one_key(record_size: PositiveSize, start: Size, size: PositiveSize) -> Shape {
  Shape(record_size, [Key { start, size }])
}

pub type Small = Int where 0 <= it <= 20

pub data AnyKey { start: Small, longer: Small, kind: Kind, is_descending: Bool }

fn AnyKey.key(self) -> Key {
  Key { start: @start, size: 1 + @longer, kind: @kind, is_descending: @is_descending }
}

// Several keys often overlap. Half of these have a single plain key, as a sort without --key does.
pub data AnyShape { first_key: AnyKey, more_keys: List<AnyKey>?, after_keys: Small }

pub fn AnyShape.shape(self) -> Shape {
  first = @first_key.key()
  keys: List<Key> = if @more_keys is some(more) {
    [first] + more.first_items(15).map(any_key => any_key.key())
  } else {
    [Key { start: first.start, size: first.size }]
  }

  Shape((keys.map(key => key.start + key.size).max() else 0) + @after_keys, keys)
}

// Apart from `noise`, these make long ties, and keys that are all zeros or all ones. `letters` has
// the ends of the alphabet in both cases, and the bytes beside them. `numerals` fills each
// number's key with what's usually a number.
pub type Texture = noise | two_values | mostly_zeros | mostly_ones | letters | numerals

pub fn contents(shape: Shape, count: Int, texture: Texture, seed: Int) -> List<u8> {
  var rng = random.new(seed)
  var bytes = List.filled_by(count * shape.size, at => {
    is_in_key = shape.keys.any(key => key.start <= at % shape.size < key.start + key.size)
    u8(match if is_in_key { texture } else { Texture.noise } {
      :noise => rng.below(256)
      :numerals => '0' + rng.below(2)
      :two_values => 127 + rng.below(2)
      :mostly_zeros => if rng.below(12) == 0 { 1 } else { 0 }
      :mostly_ones => if rng.below(12) == 0 { 254 } else { 255 }
      :letters => Int(if rng.below(4) == 0 { "zZ@[`\{é"[rng.below(8)] } else { "aA"[rng.below(2)] })
    })
  })

  if texture is not :numerals { return bytes }

  for at in 0..bytes.size by shape.size {
    for key in reverse shape.keys {
      if key.kind is not :number { continue }
      bytes[at + key.start..at + key.start + key.size].copy_from(numeral(edit rng, key.size))
    }
  }

  bytes
}

fn numeral(edit rng: random.Rng, size: Int) -> Text {
  var text = ["", "", "-", "+"][rng.below(4)].text()
  (point, digit_count) = (rng.below(size + 1), rng.below(size + 1) >> rng.below(3))
  for at in 0..digit_count {
    if at == point { text.push('.') }
    text.add(["0", "0", "1", "9"][rng.below(4)])
  }

  text.pad_start(rng.below(size + 1)).pad_end(size).first_bytes(size)
}

pub fn has_same_records(shape: Shape, a: [u8], b: [u8]) -> Bool {
  a.size == b.size and split(shape, a).sorted() == split(shape, b).sorted()
}

// The contents, with each stretch of this many bytes sorted by itself.
pub fn sort_runs(shape: Shape, unsorted: [u8], run_size: Int) -> List<u8> {
  var runs = List<u8>()
  for run in unsorted.chunks(run_size) { runs.append(sort(shape, run)) }
  runs
}

// True if a file of less than 64 KiB is text, and has a record that doesn't end a line.
pub fn has_bad_line(shape: Shape, short_file: [u8]) -> Bool {
  controls = short_file.filter(byte => byte < 32)
  controls.has('\n')
    and controls.all(byte => "\t\r\n".has(byte))
    and split(shape, short_file).any(record => not record.ends_with("\n"))
}
