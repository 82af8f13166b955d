// The runs that are being merged. Each has one block of the buffer.
import ./block_map { BlockMap }
import ./device { Device }
import ./lists
import ./mapped { View, fits, view }
import ./plan { Plan }
import ./records { Shape, prefix_of }
import ./tournament { Entrants, Head }

// There are too many runs for the processor to follow, so it's told to load this far ahead in each.
const prefetch_bytes = 256

// A run's records that are in the buffer, from `at` to `end`, and the blocks that it has left.
data Cursor { at: Size, end: Size, next_block: Size, end_block: Size }

inline fn Cursor.has_ended(self) -> Bool { @at == @end }

pub type Runs {
  pub readonly plan: Plan,
  cursors: List<Cursor>,
  pub readonly is_halted: Bool = false,
}
  claim every run, cursor in @cursors { stays_in_its_block(@plan, cursor, run) }

spec fn stays_in_its_block(plan: Plan, cursor: Cursor, run: Int) -> Bool {
  run * plan.block_size <= cursor.at <= cursor.end <= (run + 1) * plan.block_size
    and (run + 1) * plan.block_size <= plan.piece_blocks * plan.block_size
    and (cursor.end - cursor.at) % plan.shape.size == 0
    and (cursor.has_ended() or cursor.at + plan.shape.size <= cursor.end)
}

// For proofs, a run's records that are in the buffer, and the blocks that it has left.
pub spec data Run { held: List<u8>, next_block: Int, end_block: Int }

pub spec fn Runs.list(self, buffer: [u8]) -> [Run] {
  opaque

  claim result.size == @count()

  @cursors.map(cursor => run_of(cursor, buffer))
}

spec fn run_of(cursor: Cursor, buffer: [u8]) -> Run {
  held = buffer.slice(cursor.at, cursor.end) else []
  Run { held, next_block: cursor.next_block, end_block: cursor.end_block }
}

pub fn Runs.new(plan: Plan) -> Runs {
  claim result.plan == plan

  // The list is filled first, so that the system has to find the memory now.
  var cursors =
    List.filled(plan.piece_blocks, Cursor { at: 1, end: 1, next_block: 1, end_block: 1 })
  cursors.clear()
  Runs { plan, cursors }
}

pub inline fn Runs.count(self) -> Size { @cursors.size }

// Takes on the runs in these blocks, and reads none of them yet. Only the claim uses `_buffer`,
// since `list` needs it to say what each run holds.
pub fn Runs.begin(edit self, first: Size, end: Size, run_blocks: Size, _buffer: [u8]) {
  proved require first < end <= first + run_blocks * @plan.piece_blocks
  claim @plan == old @plan, 1 <= @count() <= @plan.piece_blocks
  claim are_unread(@list(_buffer), first, end, run_blocks)

  @cursors.clear()
  var next_block = first
  while next_block < end {
    invariant next_block == min(first + @cursors.size * run_blocks, end)
    invariant first + (@cursors.size - 1) * run_blocks < end
    invariant every run, cursor in @cursors {
      stays_in_its_block(@plan, cursor, run)
        and cursor.has_ended()
        and cursor.next_block == first + run * run_blocks
        and cursor.end_block == min(cursor.next_block + run_blocks, end)
    }

    at = @cursors.size * @plan.block_size
    end_block = min(next_block + run_blocks, end)
    @cursors.push(Cursor { at, end: at, next_block, end_block })
    next_block = end_block
  }
}

// True if these runs share out the blocks from `first` to `end`, and hold nothing.
pub spec fn are_unread(runs: [Run], first: Int, end: Int, run_blocks: Int) -> Bool {
  (runs.size - 1) * run_blocks < end - first <= runs.size * run_blocks and every at, run in runs {
    run.held.size == 0
      and run.next_block == first + at * run_blocks
      and run.end_block == min(run.next_block + run_blocks, end)
  }
}

// True if the run has no record in the buffer. As in `begin`, `_buffer` is only for the claim.
pub inline fn Runs.has_ended(self, run: Int, _buffer: [u8]) -> Bool {
  proved require 0 <= run < @count(), _buffer.size == @plan.piece_size()
  claim result == (@list(_buffer)[run].held.size == 0)

  @cursors[run].has_ended()
}

// Moves the run's next record out of the buffer.
pub inline fn Runs.take_record(edit self, run: Int, buffer: [u8], edit into: [u8]) {
  spec was = (old self).list(buffer)
  proved require 0 <= run < @count(), buffer.size == @plan.piece_size()
  proved require was[run].held.size > 0, into.size == @plan.shape.size
  claim @plan == old @plan, @is_halted == old @is_halted
  claim into.size <= was[run].held.size
    and into == was[run].held[..into.size]
    and @list(buffer) == was.with_item_at(run, Run { ..was[run], held: was[run].held[into.size..] })

  at = @cursors[run].at
  next = at + @plan.shape.size
  into.copy_from(buffer[at..next])
  buffer.prefetch(next + prefetch_bytes)
  @cursors[run].at = next
}

// Reads the run's next block. If it has none, or the sort is halted, the run stays ended.
pub fn Runs.refill<D: Device>(
  edit self,
  edit device: D,
  edit map: BlockMap,
  run: Int,
  edit buffer: [u8],
) {
  spec was = (old self).list(old buffer)
  spec seen = view(old @plan, old map, (old device).contents())
  proved require 0 <= run < @count(), buffer.size == @plan.piece_size()
  proved require fits(@plan, map, device.contents()), can_refill(was[run], seen)
  claim @plan == old @plan, @count() == (old self).count(), fits(@plan, map, device.contents())
  claim if old @is_halted { @is_halted }
  claim if device.is_faithful() { (old device).is_faithful() }
  claim if @is_halted or was[run].next_block == was[run].end_block {
    @list(buffer) == was and view(@plan, map, device.contents()) == seen
  } else {
    is_refilled(was, @list(buffer), run, seen, device.is_faithful())
      and view(@plan, map, device.contents()) == seen.after_reading(was[run].next_block)
  }

  block = @cursors[run].next_block
  if @is_halted or block == @cursors[run].end_block { return }

  proof mapped.view_by_block(@plan, map, device.contents())
  at = run * @plan.block_size
  end = at + @plan.size_of(block)
  mapped.read(edit device, edit map, @plan, block, edit buffer[at..end]) catch _ {
    proof others_are_left_alone(@plan, @cursors, old buffer, buffer, run)
    @is_halted = true
    return
  }

  proof others_are_left_alone(@plan, @cursors, old buffer, buffer, run)
  @cursors[run] = Cursor { ..@cursors[run], at, end, next_block: block + 1 }
  proof unfold @list(buffer)
}

// True if the run holds nothing, and any block that it has left is still in the file.
pub spec fn can_refill(run: Run, seen: View) -> Bool {
  block = run.next_block
  run.held.size == 0
    and (block == run.end_block or (0 <= block < seen.unread.size and seen.unread[block].size > 0))
}

// True if the only change is that this run now holds its next block.
pub spec fn is_refilled(was: [Run], now: [Run], run: Int, seen: View, is_faithful: Bool) -> Bool {
  if not (0 <= run < was.size and now.size == was.size) { return false }
  (block, held) = (was[run].next_block, now[run].held)
  now == was.with_item_at(run, Run { ..was[run], held, next_block: block + 1 })
    and 0 <= block < seen.unread.size
    and held.size == seen.unread[block].size
    and if is_faithful { held == seen.unread[block] }
}

proof fn others_are_left_alone(plan: Plan, cursors: [Cursor], before: [u8], after: [u8], run: Int) {
  require every at, cursor in cursors { stays_in_its_block(plan, cursor, at) }
  require before.size == plan.piece_size(), after.size == before.size
  require every at in 0..before.size {
    run * plan.block_size <= at < (run + 1) * plan.block_size or after[at] == before[at]
  }

  claim every other, cursor in cursors {
    other == run or run_of(cursor, after) == run_of(cursor, before)
  }
}

pub spec fn heads_of(shape: Shape, runs: [Run]) -> [Head] {
  runs.map(run => head_of(shape, run.held))
}

pub spec fn head_of(shape: Shape, records: [u8]) -> Head {
  key = shape.first_key(records)
  Head { prefix: if key.size == 0 { u64.max_value() } else { u64(prefix_of(key)) }, key }
}

// The runs' next records, as the tournament sees them.
pub type Heads { runs: read Runs, buffer: [u8] }
  claim @buffer.size == @runs.plan.piece_blocks * @runs.plan.block_size

pub inline fn Runs.entrants(self, buffer: [u8]) -> Heads {
  proved require buffer.size == @plan.piece_size()
  claim result.heads() == heads_of(@plan.shape, @list(buffer))

  Heads { runs: self, buffer }
}

pub Heads is Entrants {
  spec fn heads(self) -> [Head] { heads_of(@runs.plan.shape, @runs.list(@buffer)) }

  // A run that has ended gets the largest prefix, and loses any tie.
  inline fn prefix(self, run: Int) -> u64 {
    if @runs.has_ended(run, @buffer) {
      u64.max_value()
    } else {
      @runs.plan.shape.prefix(@record(run))
    }
  }

  // Of two equal keys, the earlier run's comes first, which keeps the sort stable.
  fn wins_tie(self, a: Int, b: Int) -> Bool {
    if @runs.has_ended(a, @buffer) { return false }
    if @runs.has_ended(b, @buffer) { return true }

    // The prefixes are equal, so a key that fits in one has no more to say.
    shape = @runs.plan.shape
    (x, y) = (@record(a), @record(b))
    proof records.prefixes_hold_bytes(shape.first_key(x), shape.first_key(y), 0)
    if shape.key_size <= 8 { return a < b }

    if a < b { not shape.is_before(y, x, 8) } else { shape.is_before(x, y, 8) }
  }
}

inline fn Heads.record(self, run: Int) -> [u8] {
  proved require 0 <= run < @runs.count(), @runs.list(@buffer)[run].held.size > 0
  claim result.size == @runs.plan.shape.size, result.is_prefix_of(@runs.list(@buffer)[run].held)

  @runs.plan.shape.record(@buffer, @runs.cursors[run].at)
}
