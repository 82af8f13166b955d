// The second stage, which merges sorted runs, and writes each output block into a slot whose block
// it has already read.
//
// There always is one: by the time a block's worth of records has been output, a block's worth has
// been read. And the records in memory would exactly fill the free slots, so to halt, a merge just
// stops reading, and goes on until it has output all that it holds.
import ./block_map { BlockMap }
import ./device { Device, Halted }
import ./plan { Pass, Plan }
import ./records { Shape, prefix }
import ./tournament { Tournament }

// There are too many runs for the processor to follow, so it's told to load this far ahead in each.
const prefetch_bytes = 256

// A run's records that are in the buffer, from `at` to `end`, and the blocks that it has left.
data Cursor { at: Int = 0, end: Int = 0, next_block: Int = 0, end_block: Int = 0 }

inline fn Cursor.has_ended(self) -> Bool { @at == @end }

// The runs that are being merged. Each has one block of the buffer.
type Runs { plan: Plan, cursors: List<Cursor>, is_halted: Bool = false }

pub type Merger { runs: Runs, tournament: Tournament }

pub fn Merger.new(plan: Plan) -> Merger {
  Merger {
    runs: Runs { plan, cursors: List.filled(plan.piece_blocks, Cursor {}) },
    tournament: Tournament.new(plan.piece_blocks),
  }
}

pub fn Merger.merge_pass<D: Device>(
  edit self,
  edit device: D,
  edit map: BlockMap,
  pass: Pass,
  edit buffer: [u8],
  edit output: [u8],
) {
  require buffer.size == @runs.plan.piece_size(), output.size == @runs.plan.block_size

  for first in 0..pass.blocks by pass.group_blocks {
    end = min(first + pass.group_blocks, pass.blocks)
    count = (end - first).ceil_div(pass.run_blocks)

    // The first run is read last, so that its slot is the first to be used again.
    for run in reverse 0..count {
      next_block = first + run * pass.run_blocks
      @runs.cursors[run] = Cursor { next_block, end_block: min(next_block + pass.run_blocks, end) }
      @runs.refill(edit device, edit map, run, edit buffer)
    }

    @tournament.start(
      count,
      run => @runs.prefix(buffer, run),
      (a, b) => @runs.wins_tie(buffer, a, b),
    )
    @drain(edit device, edit map, edit buffer, edit output)
    if @runs.is_halted { fail Halted {} }
    map.finish_run(first)
  }
}

// Outputs records in order until every run has ended.
fn Merger.drain<D: Device>(
  edit self,
  edit device: D,
  edit map: BlockMap,
  edit buffer: [u8],
  edit output: [u8],
) {
  size = @runs.plan.shape.size
  var filled = 0
  loop {
    run = @tournament.winner()
    if @runs.cursors[run].has_ended() { break }

    at = @runs.cursors[run].at
    output[filled..filled + size].copy_from(buffer[at..at + size])
    filled += size
    if filled == output.size {
      write_block(edit device, edit map, @runs.plan, output)
      filled = 0
    }

    buffer.prefetch(at + size + prefetch_bytes)
    @runs.cursors[run].at = at + size
    if @runs.cursors[run].has_ended() { @runs.refill(edit device, edit map, run, edit buffer) }
    @tournament.replay(@runs.prefix(buffer, run), (a, b) => @runs.wins_tie(buffer, a, b))
  }

  if filled > 0 {
    write_block(edit device, edit map, @runs.plan, output[..filled])
  }
}

fn write_block<D: Device>(edit device: D, edit map: BlockMap, plan: Plan, block: [u8]) {
  slot = map.place()
  if block.size != plan.size_of(slot) { panic("an output block doesn't fit its slot") }
  device.write(plan.offset(slot), block)
}

// Reads the run's next block. If it has none, or the sort is halted, the run stays ended.
fn Runs.refill<D: Device>(
  edit self,
  edit device: D,
  edit map: BlockMap,
  run: Int,
  edit buffer: [u8],
) {
  block = @cursors[run].next_block
  if @is_halted or block == @cursors[run].end_block { return }

  slot = map.slot_of(block)
  at = run * @plan.block_size
  end = at + @plan.size_of(slot)
  device.read(@plan.offset(slot), edit buffer[at..end]) catch _ {
    @is_halted = true
    return
  }

  map.consume(block)
  @cursors[run] = Cursor { ..@cursors[run], at, end, next_block: block + 1 }
}

// A run that has ended gets the largest prefix, and loses any tie.
inline fn Runs.prefix(self, buffer: [u8], run: Int) -> u64 {
  cursor = @cursors[run]
  if cursor.has_ended() { u64.max_value() } else { prefix(@plan.shape.key(buffer, cursor.at)) }
}

// Of two equal keys, the earlier run's comes first, which keeps the sort stable.
fn Runs.wins_tie(self, buffer: [u8], a: Int, b: Int) -> Bool {
  if @cursors[a].has_ended() { return false }
  if @cursors[b].has_ended() { return true }

  key_a = @plan.shape.key(buffer, @cursors[a].at)
  key_b = @plan.shape.key(buffer, @cursors[b].at)
  if a < b { key_a <= key_b } else { key_a < key_b }
}
