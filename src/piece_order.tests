import ./model { AnyShape, Texture }

fn in_index_order(shape: Shape, piece: [u8]) -> List<u8> {
  records = model.split(shape, piece)
  var index = Index.new(records.size + 3)
  index.sort(shape, piece)
  List.filled_by(records.size, rank => copy records[index.record_at(rank)]).flatten()
}

test "records with equal keys keep their order" {
  shape = model.one_key(2, 1, 1)
  expect in_index_order(shape, "3b2a1b0a") == "2a0a3b1b".bytes
}

test "the order is the model's" (any_shape: AnyShape, count: u8, texture: Texture, seed: Int) {
  shape = any_shape.shape()
  piece = model.contents(shape, count, texture, seed)
  expect in_index_order(shape, piece) == model.sort(shape, piece)
}

test "long keys that tie for more rounds than are allowed" {
  // Each round can only split off the few keys whose single 1 comes next. Every key is there twice.
  shape = model.one_key(201, 0, 200)
  var piece = List.filled(400 * shape.size, u8(0))
  for number in 0..400 {
    piece[number * shape.size + number * 7 % 200] = 1
    piece[number * shape.size + 200] = u8(255 - number / 2)
  }

  expect in_index_order(shape, piece) == model.sort(shape, piece)
}

// std's sort leaves it nothing to do, so it's tried by itself.
test "the insertion sort puts entries in order" (unsorted: List<u64>) {
  var entries = copy unsorted
  insertion_sort(edit entries, (a, b) => a < b)
  expect entries == unsorted.sorted()
}
