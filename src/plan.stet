// Decides how a file is cut into blocks and pieces, and works out what that costs in memory and in
// disk traffic. Nothing here touches the file.
import ./lists { cut }
import ./piece_order
import ./records { PositiveSize, Shape }

// The block map has a block's slot before a merge, and its slot after.
const map_bytes_per_block = 16

// What a merge keeps for each of its runs, beside the buffer: a cursor, a place in the tournament
// and a free slot.
const merge_bytes_per_run = 64

// Larger blocks would save few seeks, and make the progress jerky. A larger record is one block.
const max_block_size = 4 << 20

// An old disk could transfer about this many bytes in the time that it takes to seek.
const seek_cost = 512.0 * 1024.0

// A block is a whole number of records, and is read or written at once. Only the last can be short.
// A piece is as many blocks as fit in memory, which is also how many runs a merge can take.
pub data Plan {
  shape: Shape,
  file_size: Size,
  block_size: PositiveSize,
  piece_blocks: PositiveSize,
}
  where file_size % shape.size == 0,
    block_size % shape.size == 0,
    piece_blocks >= 2 or file_size <= block_size,
    piece_blocks * block_size <= Size.largest()

// For proofs, a file's contents a block at a time.
pub spec fn Plan.blocks(self, contents: [u8]) -> [List<u8>] { cut(contents, @block_size) }

pub fn Plan.record_count(self) -> Size { @file_size / @shape.size }
pub fn Plan.block_count(self) -> Size { @file_size.ceil_div(@block_size) }
pub fn Plan.piece_size(self) -> Size { @piece_blocks * @block_size }
pub fn Plan.piece_count(self) -> Size { @block_count().ceil_div(@piece_blocks) }

// Where the block with this number starts. The one after the last starts at the end of the file.
pub fn Plan.offset(self, block: Int) -> Int { min(block * @block_size, @file_size) }
pub fn Plan.size_of(self, block: Int) -> Int { @offset(block + 1) - @offset(block) }

// The bytes that the sort allocates: a piece and its index, an output block, and the map.
pub fn Plan.memory(self) -> Int {
  fixed_memory(@file_size, @block_size) + @piece_blocks * memory_per_block(@shape, @block_size)
}

fn fixed_memory(file_size: Size, block_size: PositiveSize) -> Int {
  block_size + file_size.ceil_div(block_size) * map_bytes_per_block
}

fn memory_per_block(shape: Shape, block_size: PositiveSize) -> Int {
  block_size + block_size / shape.size * piece_order.bytes_per_record + merge_bytes_per_run
}

// One pass merges each group of runs in the first `blocks` blocks into one run. A last run that has
// no other in its group is left where it is, and isn't counted there.
pub data Pass { run_blocks: Size, group_blocks: Size, blocks: Size }

pub fn Plan.passes(self) -> List<Pass> {
  total = @block_count()
  var passes = List<Pass>(), run_blocks: Size = @piece_blocks
  while run_blocks < total {
    group_blocks = run_blocks * min(@piece_blocks, total.ceil_div(run_blocks))
    left_over = total % group_blocks
    blocks = if left_over <= run_blocks { total - left_over } else { total }
    passes.push(Pass { run_blocks, group_blocks, blocks })
    run_blocks = group_blocks
  }

  passes
}

// The bytes that each stage reads. It writes just as many. `moving` is an upper limit, since blocks
// that are already home aren't moved.
pub data Traffic { pieces: Int, merging: Int, moving: Int }

pub fn Traffic.total(self) -> Int { @pieces + @merging + @moving }

pub fn Plan.traffic(self) -> Traffic {
  passes = @passes()
  Traffic {
    pieces: @file_size,
    merging: passes.sum(pass => @offset(pass.blocks)),
    moving: if passes.is_empty() { 0 } else { @file_size },
  }
}

// Estimates the disk's time, in bytes transferred. Only the first stage reads and writes in order.
fn Plan.cost(self) -> F64 {
  traffic = @traffic()
  seeks = @piece_count() + (traffic.merging + traffic.moving) / @block_size
  F64(traffic.total()) + F64(seeks) * seek_cost
}

pub data TooLittleMemory { needed: Int, budget: Size }

// Returns the quickest plan that fits in `budget` bytes. Small blocks need a large map and many
// seeks, and large ones need more passes.
pub fn choose(shape: Shape, file_size: Size, budget: Size) -> Plan {
  require file_size % shape.size == 0
  claim if succeeds { result.memory() <= budget }
  claim if succeeds { result.shape == shape and result.file_size == file_size }

  var best: Plan? = none, needed = Int.max_value(), block_size = shape.size
  loop {
    invariant if best is some(kept) {
      kept.memory() <= budget and kept.shape == shape and kept.file_size == file_size
    }

    fixed = fixed_memory(file_size, block_size)
    per_block = memory_per_block(shape, block_size)
    block_count = max(file_size.ceil_div(block_size), 1)
    least = fixed + min(block_count, 2) * per_block
    needed = min(needed, least)
    if least <= budget {
      piece_blocks = min((budget - fixed) / per_block, block_count)
      plan = Plan { shape, file_size, block_size, piece_blocks }
      if best is none or (best is some(rival) and plan.cost() <= rival.cost()) { best = plan }
    }

    if 2 * block_size > min(max_block_size, file_size) { break }
    block_size *= 2
  }

  best else fail TooLittleMemory { needed, budget }
}
