part of piece_order

spec fn Keys.number(self, entry: u64) -> Int { number_in(entry, @number_bits) }

spec fn Keys.numbers(self, entries: [u64]) -> [Int] { entries.map(entry => @number(entry)) }

spec fn Keys.has(self, number: Int) -> Bool { 0 <= number < @piece.size / @shape.size }

spec fn Keys.key(self, number: Int) -> [u8] { key_of(@shape, @piece, number) }

// These records are in the piece, and their keys begin with the same `known` bytes.
spec fn Keys.agree(self, numbers: [Int], known: Int) -> Bool {
  0 <= known <= @shape.key_size
    and (every number in numbers { @has(number) })
    and every number in numbers {
      every byte in 0..known { @key(number)[byte] == @key(numbers[0])[byte] }
    }
}

spec fn Keys.ascend(self, numbers: [Int]) -> Bool {
  every i in 1..numbers.size { @key(numbers[i - 1]) <= @key(numbers[i]) }
}

// What a round keeps in the high bits of this record's entry.
spec fn Keys.tag(self, number: Int, skipped: Int) -> Int {
  key = @key(number)
  prefix_of(key[skipped.clamp(0, key.size)..]) >> @number_bits
}

spec fn Keys.are_tagged(self, entries: [u64], skipped: Int) -> Bool {
  @agree(@numbers(entries), skipped)
    and (every entry in entries { entry >> @number_bits == @tag(@number(entry), skipped) })
    and every i in 1..entries.size { entries[i - 1] <= entries[i] }
}

// The records are those of `tagged`, with the same tag at each place, and they ascend up to `done`,
// where a new tag begins.
spec fn Keys.ties_are_sorted(self, numbers: [Int], tagged: [u64], skipped: Int, done: Int) -> Bool {
  opaque

  bits = @number_bits
  numbers.size == tagged.size
    and 0 <= done <= tagged.size
    and is_permutation(numbers, @numbers(tagged))
    and (every i, number in numbers { @tag(number, skipped) == tagged[i] >> bits })
    and every i in 1..tagged.size {
      if i <= done and tagged[i - 1] >> bits == tagged[i] >> bits {
        i < done and @key(numbers[i - 1]) <= @key(numbers[i])
      }
    }
}

proof fn numbers_follow(keys: Keys, a: [u64], b: [u64]) {
  require is_permutation(a, b)
  claim is_permutation(keys.numbers(a), keys.numbers(b))
}

proof fn agreement_is_kept(keys: Keys, a: [Int], b: [Int], known: Int) {
  require is_permutation(a, b), keys.agree(b, known)
  claim keys.agree(a, known)
}

proof fn the_rest_decides(keys: Keys, numbers: [Int], known: Int, i: Int, j: Int) {
  require keys.agree(numbers, known), 0 <= i < numbers.size, 0 <= j < numbers.size

  spec a = keys.key(numbers[i])
  spec b = keys.key(numbers[j])
  claim (a <= b) == (a[known..] <= b[known..])

  prove a[..known] == b[..known]
}

proof fn settled_keys_ascend(keys: Keys, a: u64, b: u64, skipped: Int) {
  spec first = keys.key(keys.number(a))
  spec second = keys.key(keys.number(b))

  require keys.has(keys.number(a)), keys.has(keys.number(b)), 0 <= skipped <= keys.shape.key_size
  require every byte in 0..skipped { first[byte] == second[byte] }
  require keys.precedes(a, b, skipped) or not keys.precedes(b, a, skipped)

  claim first <= second

  prove keys.shape.first_key(keys.record(a)) == first
  prove keys.shape.first_key(keys.record(b)) == second
  prove first[..skipped] == second[..skipped]
}

proof fn tags_order_keys(keys: Keys, numbers: [Int], skipped: Int, i: Int, j: Int) {
  require keys.agree(numbers, skipped), 0 <= i < numbers.size, 0 <= j < numbers.size
  require keys.tag(numbers[i], skipped) < keys.tag(numbers[j], skipped)
  claim keys.key(numbers[i]) <= keys.key(numbers[j])

  records.prefixes_order_keys(keys.key(numbers[i])[skipped..], keys.key(numbers[j])[skipped..])
  the_rest_decides(keys, numbers, skipped, i, j)
}

proof fn tags_hold_bytes(keys: Keys, numbers: [Int], skipped: Int, i: Int, j: Int) {
  require keys.agree(numbers, skipped), 0 <= i < numbers.size, 0 <= j < numbers.size
  require keys.tag(numbers[i], skipped) == keys.tag(numbers[j], skipped)

  spec a = keys.key(numbers[i])
  spec b = keys.key(numbers[j])
  spec compared = min(skipped + (64 - keys.number_bits) / 8, keys.shape.key_size)
  claim every byte in 0..compared { a[byte] == b[byte] }

  records.prefixes_hold_bytes(a[skipped..], b[skipped..], keys.number_bits)
}

proof fn all_tags_decide(keys: Keys, tagged: [u64], skipped: Int) {
  require keys.are_tagged(tagged, skipped)
  require skipped + (64 - keys.number_bits) / 8 >= keys.shape.key_size
  claim keys.ascend(keys.numbers(tagged))

  numbers = keys.numbers(tagged)
  prove every i in 1..numbers.size { keys.key(numbers[i - 1]) <= keys.key(numbers[i]) } by {
    prove tagged[i - 1] >> keys.number_bits <= tagged[i] >> keys.number_bits
    if keys.tag(numbers[i - 1], skipped) == keys.tag(numbers[i], skipped) {
      tags_hold_bytes(keys, numbers, skipped, i - 1, i)
    } else {
      tags_order_keys(keys, numbers, skipped, i - 1, i)
    }
  }
}

proof fn ties_agree(keys: Keys, entries: [u64], tagged: [u64], skipped: Int, start: Int, end: Int) {
  spec bits = keys.number_bits

  require keys.are_tagged(tagged, skipped), 0 <= start < end <= tagged.size
  require keys.ties_are_sorted(keys.numbers(entries), tagged, skipped, start)
  require every i in start..end { tagged[i] >> bits == tagged[start] >> bits }
  require skipped + (64 - bits) / 8 <= keys.shape.key_size, entries.size == tagged.size

  claim keys.agree(keys.numbers(entries[start..end]), skipped + (64 - bits) / 8)

  numbers = keys.numbers(entries)
  agreement_is_kept(keys, numbers, keys.numbers(tagged), skipped)
  prove keys.numbers(entries[start..end]) == numbers[start..end]
  prove every i in start..end {
    every byte in 0..skipped + (64 - bits) / 8 {
      keys.key(numbers[i])[byte] == keys.key(numbers[start])[byte]
    }
  } by {
    tags_hold_bytes(keys, numbers, skipped, i, start)
  }
}

proof fn one_more_tie(
  keys: Keys,
  before: [u64],
  after: [u64],
  tagged: [u64],
  skipped: Int,
  start: Int,
  end: Int,
) {
  spec bits = keys.number_bits

  require 0 <= start < end <= tagged.size, before.size == tagged.size, after.size == tagged.size
  require keys.ties_are_sorted(keys.numbers(before), tagged, skipped, start)
  require every i in start..end { tagged[i] >> bits == tagged[start] >> bits }
  require end == tagged.size or tagged[end] >> bits != tagged[start] >> bits
  require after[..start] == before[..start], after[end..] == before[end..]
  require is_permutation(keys.numbers(after[start..end]), keys.numbers(before[start..end]))
  require keys.ascend(keys.numbers(after[start..end]))

  claim keys.ties_are_sorted(keys.numbers(after), tagged, skipped, end)

  was = keys.numbers(before)
  now = keys.numbers(after)
  prove now[start..end] == keys.numbers(after[start..end])
  prove was[start..end] == keys.numbers(before[start..end])
  prove now == was[..start] + now[start..end] + was[end..]
  prove every i in start..end { was[start..end].has(now[start..end][i - start]) }
  prove every i, number in now { keys.tag(number, skipped) == tagged[i] >> bits }
}

proof fn sorted_ties_ascend(keys: Keys, numbers: [Int], tagged: [u64], skipped: Int) {
  require keys.are_tagged(tagged, skipped)
  require keys.ties_are_sorted(numbers, tagged, skipped, tagged.size)
  claim keys.ascend(numbers), is_permutation(numbers, keys.numbers(tagged))

  agreement_is_kept(keys, numbers, keys.numbers(tagged), skipped)
  prove every i in 1..numbers.size { keys.key(numbers[i - 1]) <= keys.key(numbers[i]) } by {
    if tagged[i - 1] >> keys.number_bits != tagged[i] >> keys.number_bits {
      tags_order_keys(keys, numbers, skipped, i - 1, i)
    }
  }
}
