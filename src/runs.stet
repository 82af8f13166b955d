// The runs that are being merged. Each has one block of the buffer.
import ./block_map { BlockMap }
import ./device { Device }
import ./mapped
import ./plan { Plan }
import ./records { Shape, prefix, prefix_of }
import ./tournament { Entrants, Head }

// There are too many runs for the processor to follow, so it's told to load this far ahead in each.
const prefetch_bytes = 256

// A run's records that are in the buffer, from `at` to `end`, and the blocks that it has left.
pub data Cursor { at: Size, end: Size, next_block: Size, end_block: Size }

inline fn Cursor.has_ended(self) -> Bool { @at == @end }

pub type Runs {
  pub readonly plan: Plan,
  pub readonly cursors: List<Cursor>,
  pub readonly is_halted: Bool = false,
}
  claim @cursors.size <= @plan.piece_blocks
  claim every run, cursor in @cursors { stays_in_its_block(@plan, cursor, run) }

spec fn stays_in_its_block(plan: Plan, cursor: Cursor, run: Int) -> Bool {
  run * plan.block_size <= cursor.at <= cursor.end <= (run + 1) * plan.block_size
    and cursor.end <= plan.piece_blocks * plan.block_size
    and (cursor.end - cursor.at) % plan.shape.size == 0
    and (cursor.has_ended() or cursor.at + plan.shape.size <= cursor.end)
}

pub fn Runs.new(plan: Plan) -> Runs {
  // The list is filled first, so that the system has to find the memory now.
  var cursors =
    List.filled(plan.piece_blocks, Cursor { at: 1, end: 1, next_block: 1, end_block: 1 })
  cursors.clear()
  Runs { plan, cursors }
}

// Takes on the runs in these blocks, and reads none of them yet.
pub fn Runs.begin(edit self, first: Size, end: Size, run_blocks: Size) {
  @cursors.clear()
  for next_block in first..end by run_blocks {
    at = @cursors.size * @plan.block_size
    @cursors.push(Cursor { at, end: at, next_block, end_block: min(next_block + run_blocks, end) })
  }
}

pub inline fn Runs.has_ended(self, run: Int) -> Bool { @cursors[run].has_ended() }

// Moves the run's next record out of the buffer.
pub inline fn Runs.take_record(edit self, run: Int, buffer: [u8], edit into: [u8]) {
  at = @cursors[run].at
  next = at + @plan.shape.size
  into.copy_from(buffer[at..next])
  buffer.prefetch(next + prefetch_bytes)
  @cursors[run].at = next
}

// Reads the run's next block. If it has none, or the sort is halted, the run stays ended.
pub fn Runs.refill<D: Device>(
  edit self,
  edit device: D,
  edit map: BlockMap,
  run: Int,
  edit buffer: [u8],
) {
  block = @cursors[run].next_block
  if @is_halted or block == @cursors[run].end_block { return }

  at = run * @plan.block_size
  end = at + @plan.size_of(block)
  mapped.read(edit device, edit map, @plan, block, edit buffer[at..end]) catch _ {
    @is_halted = true
    return
  }

  @cursors[run] = Cursor { ..@cursors[run], at, end, next_block: block + 1 }
}

// Each run's records that are in the buffer.
pub spec fn Runs.held(self, buffer: [u8]) -> [List<u8>] {
  @cursors.map(cursor => buffer.slice(cursor.at, cursor.end) else [])
}

pub spec fn Runs.heads(self, buffer: [u8]) -> [Head] {
  @held(buffer).map(records => head_of(@plan.shape, records))
}

pub spec fn head_of(shape: Shape, records: [u8]) -> Head {
  key = shape.first_key(records)
  Head { prefix: if key.size == 0 { u64.max_value() } else { u64(prefix_of(key)) }, key }
}

// The runs' next records, as the tournament sees them.
pub type Heads { runs: read Runs, buffer: [u8] }
  claim @buffer.size == @runs.plan.piece_blocks * @runs.plan.block_size

pub inline fn Runs.entrants(self, buffer: [u8]) -> Heads {
  proved require buffer.size == @plan.piece_blocks * @plan.block_size
  claim result.heads() == @heads(buffer)

  Heads { runs: self, buffer }
}

pub Heads is Entrants {
  spec fn heads(self) -> [Head] { @runs.heads(@buffer) }

  // A run that has ended gets the largest prefix, and loses any tie.
  inline fn prefix(self, run: Int) -> u64 {
    if @runs.has_ended(run) { u64.max_value() } else { prefix(@key(run)) }
  }

  // Of two equal keys, the earlier run's comes first, which keeps the sort stable.
  fn wins_tie(self, a: Int, b: Int) -> Bool {
    if @runs.has_ended(a) { return false }
    if @runs.has_ended(b) { return true }

    if a < b { @key(a) <= @key(b) } else { @key(a) < @key(b) }
  }
}

inline fn Heads.key(self, run: Int) -> [u8] {
  proved require 0 <= run < @runs.cursors.size, not @runs.has_ended(run)
  claim result == @runs.plan.shape.first_key(@runs.held(@buffer)[run])
  claim result.size == @runs.plan.shape.key_size

  @runs.plan.shape.key(@buffer, @runs.cursors[run].at)
}
