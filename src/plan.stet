// Decides how a file is cut into blocks and pieces, and works out what that costs in memory and in
// disk traffic. Nothing here touches the file.
import ./lists { cut }
import ./piece_order
import ./records { PositiveSize, Shape }

// The block map has a block's slot before a merge, and its slot after.
const map_bytes_per_block = 16

// What a merge keeps for each of its runs, beside the buffer: a cursor, a place in the tournament
// and a free slot.
const merge_bytes_per_run = 64

// Larger blocks would save few seeks, and make the progress jerky. A larger record is one block.
const max_block_size = 4 << 20

// Each pass at least doubles the runs' length, and a size has 56 bits.
const max_passes = 56

// An old disk could transfer about this many bytes in the time that it takes to seek.
const seek_cost = 512.0 * 1024.0

// A block is a whole number of records, and is read or written at once. Only the last can be short.
// A piece is as many blocks as fit in memory, which is also how many runs a merge can take.
pub data Plan {
  shape: Shape,
  file_size: Size,
  block_size: PositiveSize,
  piece_blocks: PositiveSize,
}
  where file_size % shape.size == 0,
    block_size % shape.size == 0,
    piece_blocks >= 2 or file_size <= block_size,
    (piece_blocks + 1) * block_size <= Size.largest(),
    file_size / block_size * map_bytes_per_block <= Size.largest()

// For proofs, a file's contents a block at a time.
pub spec fn Plan.blocks(self, contents: [u8]) -> [List<u8>] {
  opaque

  cut(contents, @block_size)
}

// True if these blocks have the sizes of the file's.
pub spec fn Plan.has_shape_of(self, blocks: [List<u8>]) -> Bool {
  blocks.size == @block_count() and every at, block in blocks { block.size == @block_bytes(at) }
}

pub fn Plan.record_count(self) -> Size { @file_size / @shape.size }
pub fn Plan.block_count(self) -> Size { @file_size.ceil_div(@block_size) }
pub fn Plan.piece_size(self) -> Size { @piece_blocks * @block_size }
pub fn Plan.piece_count(self) -> Size { @block_count().ceil_div(@piece_blocks) }

// Where the block with this number starts. The one after the last starts at the end of the file.
pub fn Plan.offset(self, block: Int) -> Size {
  require 0 <= block <= @block_count()

  min(block * @block_size, @file_size)
}

pub fn Plan.size_of(self, block: Int) -> Size {
  require 0 <= block < @block_count()
  claim result == @block_bytes(block)

  @offset(block + 1) - @offset(block)
}

// The same for proofs, with no product to reason about.
pub spec fn Plan.block_bytes(self, block: Int) -> Int {
  if block == @block_count() - 1 { @last_block_bytes() } else { @block_size }
}

pub spec fn Plan.last_block_bytes(self) -> Int {
  opaque

  claim 1 <= result <= @block_size and result % @shape.size == 0

  @file_size - (@block_count() - 1) * @block_size
}

// The bytes that the sort allocates: a piece and its index, an output block, and the map.
pub fn Plan.memory(self) -> Int {
  fixed_memory(@file_size, @block_size) + @piece_blocks * memory_per_block(@shape, @block_size)
}

fn fixed_memory(file_size: Size, block_size: PositiveSize) -> Int {
  block_size + file_size.ceil_div(block_size) * map_bytes_per_block
}

fn memory_per_block(shape: Shape, block_size: PositiveSize) -> Int {
  block_size + block_size / shape.size * piece_order.bytes_per_record + merge_bytes_per_run
}

// One pass merges each group of runs in the first `blocks` blocks into one run. A last run that has
// no other in its group is left where it is, and isn't counted there.
pub data Pass { run_blocks: Size, group_blocks: Size, blocks: Size }

// A group is a whole number of runs, which fit in memory together.
pub spec fn Plan.allows(self, pass: Pass) -> Bool {
  left_out = @block_count() - pass.blocks
  pass.run_blocks >= 1
    and pass.group_blocks % pass.run_blocks == 0
    and pass.run_blocks <= pass.group_blocks <= pass.run_blocks * @piece_blocks
    and 0 <= left_out <= pass.run_blocks
    and (left_out == 0 or pass.blocks % pass.group_blocks == 0)
}

// The blocks in each run, once this many passes are done.
pub spec fn Plan.run_blocks_after(self, passes: [Pass], done: Int) -> Int {
  if 0 < done <= passes.size { passes[done - 1].group_blocks } else { @piece_blocks }
}

pub fn Plan.passes(self) -> List<Pass> {
  // Each pass takes the runs that the last one left, until there's only one.
  claim every done, pass in result {
    @allows(pass) and pass.run_blocks == @run_blocks_after(result, done)
  }

  claim @run_blocks_after(result, result.size) >= @block_count()
  claim result.size <= max_passes

  total = @block_count()
  var passes = List<Pass>(), run_blocks: Size = @piece_blocks
  while run_blocks < total {
    invariant run_blocks == @run_blocks_after(passes, passes.size)
    invariant passes.size <= max_passes and run_blocks >= 1 << passes.size
    invariant every done, pass in passes {
      @allows(pass) and pass.run_blocks == @run_blocks_after(passes, done)
    }

    group_blocks = run_blocks * min(@piece_blocks, total.ceil_div(run_blocks))
    prove 2 * run_blocks <= group_blocks < total + run_blocks
    left_over = total % group_blocks
    blocks = if left_over <= run_blocks { total - left_over } else { total }
    passes.push(Pass { run_blocks, group_blocks, blocks })
    run_blocks = group_blocks
  }

  passes
}

// The bytes that each stage reads. It writes just as many. `moving` is an upper limit, since blocks
// that are already home aren't moved.
pub data Traffic { pieces: Size, merging: Int, moving: Size }
  where 0 <= merging <= max_passes * Size.largest()

pub fn Traffic.total(self) -> Int { @pieces + @merging + @moving }

pub fn Plan.traffic(self) -> Traffic {
  passes = @passes()
  Traffic {
    pieces: @file_size,
    merging: passes.sum(pass => @offset(pass.blocks)),
    moving: if passes.is_empty() { 0 } else { @file_size },
  }
}

// Estimates the disk's time, in bytes transferred. Only the first stage reads and writes in order.
fn Plan.cost(self) -> F64 {
  traffic = @traffic()
  seeks = @piece_count() + (traffic.merging + traffic.moving) / @block_size
  F64(traffic.total()) + F64(seeks) * seek_cost
}

pub data TooLittleMemory { needed: Int, budget: Size }

pub TooLittleMemory is Shown {
  fn text(self) -> Text {
    "the block map and buffers need {@needed} bytes of memory, and only {@budget} can be used"
  }
}

// Returns the quickest plan that fits in `budget` bytes. Small blocks need a large map and many
// seeks, and large ones need more passes.
pub fn choose(shape: Shape, file_size: Size, budget: Size) -> Plan {
  require file_size % shape.size == 0
  claim if succeeds { result.memory() <= budget }
  claim if succeeds { result.shape == shape and result.file_size == file_size }

  var best: Plan? = none, needed = Int.max_value(), block_size = shape.size
  loop {
    invariant if best is some(kept) {
      kept.memory() <= budget and kept.shape == shape and kept.file_size == file_size
    }

    fixed = fixed_memory(file_size, block_size)
    per_block = memory_per_block(shape, block_size)
    block_count = max(file_size.ceil_div(block_size), 1)
    least = fixed + min(block_count, 2) * per_block
    needed = min(needed, least)
    if least <= budget {
      piece_blocks = min((budget - fixed) / per_block, block_count)
      plan = Plan { shape, file_size, block_size, piece_blocks }
      if best is none or (best is some(rival) and plan.cost() <= rival.cost()) { best = plan }
    }

    if 2 * block_size > min(max_block_size, file_size) { break }
    block_size *= 2
  }

  best else fail TooLittleMemory { needed, budget }
}
