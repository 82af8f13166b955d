// Why a merge loses no record, always has a free slot, and leaves one run in order.
part of merge

// What's being merged: the blocks from `first` to `end` of `source`, which is the file beforehand.
spec data Group { plan: Plan, first: Int, end: Int, source: List<List<u8>> }

// Where everything is. `pending` is the output that isn't yet written.
spec data State {
  view: View,
  runs: List<Run>,
  pending: List<u8>,
  is_halted: Bool,
  is_faithful: Bool,
}

spec fn Merger.state<D: Device>(
  self,
  device: D,
  map: BlockMap,
  buffer: [u8],
  pending: [u8],
) -> State {
  State {
    view: view(@runs.plan, map, device.contents()),
    runs: @runs.list(buffer),
    pending,
    is_halted: @runs.is_halted,
    is_faithful: device.is_faithful(),
  }
}

// The tournament knows each run's next record.
spec fn Merger.is_ready(self, buffer: [u8]) -> Bool {
  @tournament.is_played(heads_of(@runs.plan.shape, @runs.list(buffer)))
    and (@runs.is_halted or every run in @runs.list(buffer) { is_fed(run) })
}

spec fn is_fed(run: Run) -> Bool { run.held.size > 0 or run.next_block == run.end_block }

// What's true between any two steps of a merge.
spec fn Group.allows(self, state: State) -> Bool {
  opaque

  @tracks_blocks(state.runs, state.view.unread)
    and @has_room(state)
    and (not state.is_faithful or @keeps_records(state))
    and (not state.is_faithful or state.is_halted or @is_in_order(state))
}

// The runs have different blocks left, and those are the only ones of the group that are unread.
spec fn Group.tracks_blocks(self, runs: [Run], unread: [List<u8>]) -> Bool {
  @plan.has_shape_of(@source)
    and 0 <= @first <= @end <= @source.size
    and runs.size > 0
    and (every run in runs { @first <= run.next_block <= run.end_block <= @end })
    and (every j in 0..runs.size {
      every i in 0..j { runs[i].end_block <= runs[j].next_block }
    })
    and unread.size == @source.size
    and every block, bytes in unread {
      bytes == if @first <= block < @end and not is_left(runs, block) { [] } else { @source[block] }
    }
}

spec fn is_left(runs: [Run], block: Int) -> Bool {
  any at in 0..runs.size { runs[at].next_block <= block < runs[at].end_block }
}

// The records in memory would exactly fill the free slots.
spec fn Group.has_room(self, state: State) -> Bool {
  state.view.room == state.pending.size + state.runs.sum(run => run.held.size)
    and (every run in state.runs { @plan.shape.is_whole(run.held) })
    and @plan.shape.is_whole(state.pending)
    and every block in state.view.written { block.size == @plan.block_size }
}

// Each record is in one place: an unread block, the buffer, the pending output or a written block.
spec fn Group.keeps_records(self, state: State) -> Bool {
  shape = @plan.shape
  every record: List<u8> {
    shape.copies_in(@source, record)
      == shape.copies_in(state.view.unread, record)
        + state.runs.sum(run => shape.copies(run.held, record))
        + shape.copies(state.pending, record)
        + shape.copies_in(state.view.written, record)
  }
}

// The output is in order, and would still be if the rest of any one run came next.
spec fn Group.is_in_order(self, state: State) -> Bool {
  every run in state.runs { @plan.shape.is_in_order(state.output() + @rest_of(run)) }
}

spec fn State.output(self) -> [u8] { join(@view.written) + @pending }

spec fn Group.rest_of(self, run: Run) -> [u8] {
  run.held + join(@source.slice(run.next_block, run.end_block) else [])
}

// What's true once memory is empty.
spec fn Group.ends_with(self, view: View, is_halted: Bool, is_faithful: Bool) -> Bool {
  shape = @plan.shape
  view.room == 0
    and (is_halted or view.has_merged(@plan, @first, @end))
    and (not is_faithful or every record: List<u8> {
      shape.copies_in(@source, record)
        == shape.copies_in(view.unread, record) + shape.copies_in(view.written, record)
    })
    and (not is_faithful or is_halted or @is_merged_in(view))
}

spec fn Group.is_merged_in(self, view: View) -> Bool {
  @plan.shape.is_in_order(join(view.written))
    and view.unread.size == @source.size
    and every block, bytes in view.unread { @first <= block < @end or bytes == @source[block] }
}

// Each step of a merge

proof fn merge_begins(group: Group, state: State, run_blocks: Int) {
  spec shape = group.plan.shape

  require group.plan.has_shape_of(group.source), 0 <= group.first < group.end <= group.source.size
  require state.view == View { unread: group.source, written: [], room: 0 }, state.pending == []
  require run_blocks >= 1, runs.are_unread(state.runs, group.first, group.end, run_blocks)
  require if state.is_faithful {
    shape.is_in_runs(group.source[group.first..group.end], run_blocks)
  }

  claim group.allows(state)

  runs_share_blocks(group, state.runs, run_blocks)
  if state.is_faithful {
    blocks = group.source[group.first..group.end]
    lists.cut_size(blocks, run_blocks)
    prove every at, run in state.runs {
      shape.is_in_order(state.output() + group.rest_of(run))
    } by {
      lists.cut_at(blocks, run_blocks, at)
    }
  }
}

proof fn runs_share_blocks(group: Group, list: [Run], run_blocks: Int) {
  require group.plan.has_shape_of(group.source), 0 <= group.first < group.end <= group.source.size
  require run_blocks >= 1, runs.are_unread(list, group.first, group.end, run_blocks)
  claim group.tracks_blocks(list, group.source)

  prove every block in group.first..group.end { is_left(list, block) } by {
    at = (block - group.first) / run_blocks
    prove list[at].next_block <= block < list[at].end_block
  }
}

proof fn next_block_is_unread(group: Group, state: State, run: Int) {
  require group.allows(state), 0 <= run < state.runs.size, state.runs[run].held.size == 0
  claim runs.can_refill(state.runs[run], state.view)
}

proof fn block_is_read(group: Group, was: State, now: State, run: Int) {
  spec block = was.runs[run].next_block

  require group.allows(was), runs.is_refilled(was.runs, now.runs, run, was.view, now.is_faithful)
  require was.runs[run].held.size == 0, block != was.runs[run].end_block
  require now.view == was.view.after_reading(block), now.pending == was.pending
  require now.is_halted or not was.is_halted, was.is_faithful or not now.is_faithful

  claim group.allows(now), now.runs[run].held.size > 0

  unfold group.allows(was)
  prove is_left(was.runs, block) and was.view.unread[block] == group.source[block]
  prove every other in group.first..group.end {
    is_left(now.runs, other) == (is_left(was.runs, other) and other != block)
  }

  prove group.tracks_blocks(now.runs, now.view.unread)
  prove group.has_room(now)
  if now.is_faithful {
    records.no_copies(group.plan.shape)
    prove was.runs[run].held == []
    prove group.keeps_records(now)
    later = group.source[block + 1..was.runs[run].end_block]
    prove group.source[block..was.runs[run].end_block] == [group.source[block]] + later
    lists.join_two([group.source[block]], later)
    prove group.rest_of(now.runs[run]) == group.rest_of(was.runs[run])
    prove now.is_halted or group.is_in_order(now)
  }

  unfold group.allows(now)
}

spec fn State.after_taking(self, run: Int, size: Int) -> State {
  require 0 <= run < @runs.size, 0 <= size <= @runs[run].held.size

  held = @runs[run].held
  runs = @runs.with_item_at(run, Run { ..@runs[run], held: held[size..] })
  State { ..self, runs, pending: @pending + held[..size] }
}

proof fn record_is_output(group: Group, was: State, run: Int) {
  spec shape = group.plan.shape
  spec heads = heads_of(shape, was.runs)

  require group.allows(was), was.pending.size < group.plan.block_size
  require 0 <= run < was.runs.size, was.runs[run].held.size > 0
  require was.is_halted or every each in was.runs { is_fed(each) }
  require every head in heads { heads[run].is_at_most(head) }

  claim was.pending.size + shape.size <= group.plan.block_size
  claim shape.size <= was.runs[run].held.size and group.allows(was.after_taking(run, shape.size))

  unfold group.allows(was)
  held = was.runs[run].held
  lists.multiples_are_apart(was.pending.size, group.plan.block_size, shape.size)
  now = was.after_taking(run, shape.size)

  if was.is_faithful {
    records.copies_add_up(shape, held[..shape.size], held[shape.size..])
    records.copies_add_up(shape, was.pending, held[..shape.size])
    if not was.is_halted {
      prove every other, each in now.runs {
        shape.is_in_order(now.output() + group.rest_of(each))
      } by {
        order_is_kept(group, was, run, other)
      }
    }
  }
}

proof fn order_is_kept(group: Group, was: State, run: Int, other: Int) {
  spec shape = group.plan.shape
  spec now = was.after_taking(run, shape.size)

  require group.tracks_blocks(was.runs, was.view.unread),
    group.has_room(was),
    group.is_in_order(was)
  require 0 <= run < was.runs.size, 0 <= other < was.runs.size
  require was.runs[run].held.size >= shape.size, is_fed(was.runs[other])
  require runs.head_of(shape, was.runs[run].held)
    .is_at_most(runs.head_of(shape, was.runs[other].held))

  claim shape.is_in_order(now.output() + group.rest_of(now.runs[other]))

  (lesser, rest) = (group.rest_of(was.runs[run]), group.rest_of(was.runs[other]))
  if other != run {
    (a, b) = (was.runs[run].held, was.runs[other].held)
    records.copies_of_parts(shape, was.view.written)
    later = group.source[was.runs[other].next_block..was.runs[other].end_block]
    records.copies_of_parts(shape, later)
    if b.size > 0 {
      lists.multiples_are_apart(0, b.size, shape.size)
      (key_a, key_b) = (shape.first_key(a), shape.first_key(b))
      if records.prefix_of(key_a) < records.prefix_of(key_b) {
        records.prefixes_order_keys(key_a, key_b)
      }
    }

    records.lesser_goes_first(shape, was.output(), lesser, rest)
  }
}

spec fn State.after_writing(self, is_faithful: Bool) -> State {
  State { ..self, view: @view.after_writing(@pending), pending: [], is_faithful }
}

proof fn block_is_written(group: Group, was: State, is_faithful: Bool) {
  spec now = was.after_writing(is_faithful)

  require group.allows(was), was.pending.size == group.plan.block_size
  require was.is_faithful or not is_faithful

  claim was.view.room >= was.pending.size, group.allows(now)

  unfold group.allows(was)
  records.no_copies(group.plan.shape)
}

// If the winner has ended, so have all the runs.
proof fn merge_ends(group: Group, state: State, winner: Int) {
  spec shape = group.plan.shape
  spec heads = heads_of(shape, state.runs)
  spec last = if state.pending.size > 0 {
    state.view.after_writing(state.pending)
  } else {
    state.view
  }

  require group.allows(state), 0 <= winner < state.runs.size, state.runs[winner].held.size == 0
  require state.is_halted or every run in state.runs { is_fed(run) }
  require every head in heads { heads[winner].is_at_most(head) }

  claim state.view.room == state.pending.size
  claim group.ends_with(last, state.is_halted, state.is_faithful)

  unfold group.allows(state)
  prove every at, run in state.runs { run.held == [] } by {
    lists.multiples_are_apart(0, run.held.size, shape.size)
    prove heads[winner].is_at_most(heads[at])
  }

  records.no_copies(shape)
  lists.join_two(state.view.written, [state.pending])
  if state.pending.size == 0 { prove state.pending == [] }
  prove join(last.written) == state.output()
  if not state.is_halted {
    prove every block in group.first..group.end { not is_left(state.runs, block) }
    prove last.has_merged(group.plan, group.first, group.end)
    prove state.output() + group.rest_of(state.runs[0]) == state.output()
  }
}

// A pass

// True if the blocks from `first` to `end` are now one run, and the others are as they were.
spec fn is_one_run(shape: Shape, was: [List<u8>], now: [List<u8>], first: Int, end: Int) -> Bool {
  0 <= first <= end <= was.size
    and now.size == was.size
    and now[..first] == was[..first]
    and now[end..] == was[end..]
    and shape.is_in_order(join(now[first..end]))
}

proof fn output_is_one_run(group: Group, merged: View) {
  spec now = merged.unread[..group.first] + merged.written + merged.unread[group.end..]

  require group.ends_with(merged, false, true), merged.written.size == group.end - group.first

  claim is_one_run(group.plan.shape, group.source, now, group.first, group.end)
}

// The blocks before `done` are in the pass's longer runs, and the rest are still in shorter ones.
spec fn is_merged_up_to(shape: Shape, pass: Pass, blocks: [List<u8>], done: Int) -> Bool {
  0 <= done <= blocks.size
    and shape.is_in_runs(blocks[..done], pass.group_blocks)
    and shape.is_in_runs(blocks[done..], pass.run_blocks)
}

proof fn pass_begins(plan: Plan, pass: Pass, blocks: [List<u8>]) {
  require plan.allows(pass), plan.shape.is_in_runs(blocks, pass.run_blocks)
  claim is_merged_up_to(plan.shape, pass, blocks, 0)
}

proof fn next_group(plan: Plan, pass: Pass, blocks: [List<u8>], first: Int, end: Int) {
  require plan.allows(pass),
    blocks.size == plan.block_count(),
    is_merged_up_to(plan.shape, pass, blocks, first)
  require first < end,
    first % pass.group_blocks == 0,
    end == min(first + pass.group_blocks, pass.blocks)
  claim plan.shape.is_in_runs(blocks[first..end], pass.run_blocks)
  claim plan.shape.is_in_runs(blocks[end..], pass.run_blocks)

  records.runs_split(plan.shape, blocks[first..end], blocks[end..], pass.run_blocks)
}

proof fn one_more_group(
  plan: Plan,
  pass: Pass,
  was: [List<u8>],
  now: [List<u8>],
  first: Int,
  end: Int,
) {
  require plan.allows(pass),
    was.size == plan.block_count(),
    is_merged_up_to(plan.shape, pass, was, first)
  require first < end,
    first % pass.group_blocks == 0,
    end == min(first + pass.group_blocks, pass.blocks)
  require is_one_run(plan.shape, was, now, first, end)
  claim is_merged_up_to(plan.shape, pass, now, end)

  next_group(plan, pass, was, first, end)
  records.runs_split(plan.shape, now[..first], now[first..end], pass.group_blocks)
}

// What's left is one run at most.
proof fn pass_ends(plan: Plan, pass: Pass, blocks: [List<u8>]) {
  require plan.allows(pass), blocks.size == plan.block_count()
  require is_merged_up_to(plan.shape, pass, blocks, pass.blocks)
  claim plan.shape.is_in_runs(blocks, pass.group_blocks)

  records.one_run(plan.shape, blocks[pass.blocks..], pass.run_blocks)
  records.runs_split(plan.shape, blocks[..pass.blocks], blocks[pass.blocks..], pass.group_blocks)
}
