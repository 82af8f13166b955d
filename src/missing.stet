// Counts the records that have no number where a key looks for one.
import ./keys { max_keys }
import ./lists
import ./records { Shape }

// There's a count for each key, in their order.
pub data Missing { counts: [Size; max_keys] = [0; max_keys] }

pub spec fn Missing.is_at_most(self, limit: Int) -> Bool {
  every count in @counts { count <= limit }
}

// Counts these records too. `counted` is how many bytes of records came before them.
pub fn Missing.add(edit self, shape: Shape, records: [u8], counted: ProofOnly<Int>) {
  proved require shape.is_whole(records), @is_at_most(counted)
  proved require 0 <= counted, counted + records.size <= Size.largest()
  claim @is_at_most(counted + records.size)

  for position, key in shape.keys {
    invariant every i, count in @counts {
      count <= counted + if i < position { records.size } else { 0 }
    }

    if key.kind is not :number { continue }
    for at in 0..records.size by shape.size {
      invariant at % shape.size == 0, @counts[position] <= counted + at

      proof lists.multiples_are_apart(at, records.size, shape.size)
      if not key.has_number(shape.record(records, at)) { @counts[position] += 1 }
    }
  }
}

pub fn Missing.lines(self) -> List<Text> {
  var lines = List<Text>()
  for position, count in @counts {
    if count == 0 { continue }
    lines.push("{count.with_noun("record has", "records have")} no number in key {position + 1}")
  }

  lines
}
