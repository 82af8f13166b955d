import ./model

fn whole(size: PositiveSize) -> Shape { model.one_key(size, 0, size) }

test "a file that fits in memory is read and written once" {
  plan = choose(whole(100), 1_000_000, 64 << 20)
  expect plan.piece_count() == 1
  expect plan.traffic() == Traffic { pieces: 1_000_000, merging: 0, moving: 0 }
}

test "ten gigabytes take one merge pass in 256 MiB, with blocks of over a megabyte" {
  plan = choose(whole(100), 10_000_000_000, 256 << 20)
  expect plan.passes().size == 1
  expect plan.block_size > 1 << 20
}

test "a run that has no partner sits out the pass" {
  plan = Plan { shape: whole(1), file_size: 19, block_size: 2, piece_blocks: 2 }
  expect plan.passes() == [
    Pass { run_blocks: 2, group_blocks: 4, blocks: 8 },
    Pass { run_blocks: 4, group_blocks: 8, blocks: 8 },
    Pass { run_blocks: 8, group_blocks: 16, blocks: 10 },
  ]
  expect plan.traffic() == Traffic { pieces: 19, merging: 16 + 16 + 19, moving: 19 }
  expect plan.size_of(8) == 2 and plan.size_of(9) == 1
}

fn memory_needed(shape: Shape, file_size: Size) -> Int {
  _ = choose(shape, file_size, 0) catch refusal { return refusal.needed }
  0
}

test "a refusal names the least memory that works" (size: u16, count: u32) {
  shape = whole(Int(size) + 1)
  file_size = shape.size * count
  needed = memory_needed(shape, file_size)
  expect choose(shape, file_size, needed).memory() == needed
  expect choose(shape, file_size, needed - 1) fails TooLittleMemory { .. }
}

test "the largest sizes don't overflow" {
  largest = Size.largest()
  shape = whole(each(1, 4096, largest))
  file_size = each(0, largest)
  needed = memory_needed(shape, file_size)
  if needed > largest {
    expect choose(shape, file_size, largest) fails TooLittleMemory { .. }
  } else {
    expect choose(shape, file_size, each(needed, largest)).traffic().total() >= file_size
  }
}
