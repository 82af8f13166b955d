// The second stage, which merges sorted runs, and writes each output block into a slot whose block
// it has already read.
//
// There always is one: by the time a block's worth of records has been output, a block's worth has
// been read. And the records in memory would exactly fill the free slots, so to halt, a merge just
// stops reading, and goes on until it has output all that it holds.
part proofs/merge

import ./block_map { BlockMap }
import ./device { Device, Halted, keeps_records }
import ./lists { cut, join }
import ./mapped { View, fits, is_at_rest, view }
import ./plan { Pass, Plan }
import ./records { Shape }
import ./runs { Run, Runs, heads_of }
import ./tournament { Head, Tournament }

pub type Merger { runs: Runs, tournament: Tournament }

pub fn Merger.new(plan: Plan) -> Merger {
  claim result.is_for(plan)

  Merger { runs: Runs.new(plan), tournament: Tournament.new(plan.piece_blocks) }
}

pub spec fn Merger.is_for(self, plan: Plan) -> Bool {
  @runs.plan == plan and @tournament.capacity() == plan.piece_blocks
}

pub fn Merger.merge_pass<D: Device>(
  edit self,
  edit device: D,
  edit map: BlockMap,
  pass: Pass,
  edit buffer: [u8],
  edit output: [u8],
) {
  spec plan = (old self).plan()
  require buffer.size == @runs.plan.piece_size(), output.size == @runs.plan.block_size
  proved require @is_for(plan), plan.allows(pass), is_at_rest(plan, map, device.contents())
  proved require if device.is_faithful() {
    plan.shape.is_in_runs(view(plan, map, device.contents()).unread, pass.run_blocks)
  }

  claim device.contents().size == plan.file_size, keeps_records(plan.shape, old device, device)
  claim if succeeds { @is_for(plan) and is_at_rest(plan, map, device.contents()) }
  claim if succeeds and device.is_faithful() {
    plan.shape.is_in_runs(view(plan, map, device.contents()).unread, pass.group_blocks)
  }

  proof mapped.view_at_rest(plan, map, device.contents())
  proof if device.is_faithful() {
    pass_begins(plan, pass, view(plan, map, device.contents()).unread)
  }

  var first: Size = 0
  while first < pass.blocks {
    spec source = view(plan, map, device.contents()).unread

    invariant @is_for(plan), is_at_rest(plan, map, device.contents())
    invariant keeps_records(plan.shape, old device, device)
    invariant first <= pass.blocks, first == pass.blocks or first % pass.group_blocks == 0
    invariant if device.is_faithful() { is_merged_up_to(plan.shape, pass, source, first) }

    end = min(first + pass.group_blocks, pass.blocks)
    proof mapped.view_at_rest(plan, map, device.contents())
    proof lists.multiples_add_up(first, pass.group_blocks, pass.group_blocks)
    proof if device.is_faithful() { next_group(plan, pass, source, first, end) }
    @merge_group(edit device, edit map, first, end, pass.run_blocks, edit buffer, edit output)
    proof if device.is_faithful() {
      one_more_group(plan, pass, source, view(plan, map, device.contents()).unread, first, end)
    }

    first = end
  }

  proof mapped.view_at_rest(plan, map, device.contents())
  proof if device.is_faithful() {
    pass_ends(plan, pass, view(plan, map, device.contents()).unread)
  }
}

pub spec fn Merger.plan(self) -> Plan { @runs.plan }

// Merges the runs in the blocks from `first` to `end` into one.
fn Merger.merge_group<D: Device>(
  edit self,
  edit device: D,
  edit map: BlockMap,
  first: Size,
  end: Size,
  run_blocks: Size,
  edit buffer: [u8],
  edit output: [u8],
) {
  spec plan = (old self).plan()
  spec source = view(plan, old map, (old device).contents()).unread
  proved require @is_for(plan), is_at_rest(plan, map, device.contents())
  proved require buffer.size == plan.piece_size(), output.size == plan.block_size
  proved require first < end <= source.size, end <= first + run_blocks * plan.piece_blocks
  proved require if device.is_faithful() { plan.shape.is_in_runs(source[first..end], run_blocks) }
  claim device.contents().size == plan.file_size, keeps_records(plan.shape, old device, device)
  claim if succeeds { @is_for(plan) and is_at_rest(plan, map, device.contents()) }
  claim if succeeds and device.is_faithful() {
    is_one_run(plan.shape, source, view(plan, map, device.contents()).unread, first, end)
  }

  group: ProofOnly<Group> = proof_only(Group { plan, first, end, source })
  proof mapped.view_at_rest(plan, map, device.contents())
  proof mapped.view_has_every_record(plan, map, device.contents())
  @runs.begin(first, end, run_blocks, buffer)
  proof merge_begins(group, @state(device, map, buffer, []), run_blocks)

  // The first run is read last, so that its slot is the first to be used again.
  count = @runs.count()
  for run in reverse 0..count {
    spec runs = @runs.list(buffer)

    invariant @is_for(plan), @runs.count() == count, fits(plan, map, device.contents())
    invariant if device.is_faithful() { (old device).is_faithful() }
    invariant group.allows(@state(device, map, buffer, []))
    invariant every other in 0..run { runs[other].held.size == 0 }
    invariant @runs.is_halted or every other in run..count { is_fed(runs[other]) }

    @refill(edit device, edit map, run, edit buffer, group, proof_only([]))
  }

  @tournament.start(count, @runs.entrants(buffer))
  @drain(edit device, edit map, edit buffer, edit output, group)
  proof mapped.view_has_every_record(plan, map, device.contents())
  if @runs.is_halted { fail Halted {} }

  spec merged = view(plan, map, device.contents())
  mapped.finish_run(edit map, @runs.plan, first, proof_only(end), proof_only(device.contents()))
  proof if device.is_faithful() { output_is_one_run(group, merged) }
}

// Outputs records in order until every run has ended.
fn Merger.drain<D: Device>(
  edit self,
  edit device: D,
  edit map: BlockMap,
  edit buffer: [u8],
  edit output: [u8],
  group: ProofOnly<Group>,
) {
  spec plan = group.plan
  proved require @is_for(plan), fits(plan, map, device.contents())
  proved require buffer.size == plan.piece_size(), output.size == plan.block_size
  proved require group.allows(@state(device, map, buffer, [])), @is_ready(buffer)
  claim @is_for(plan), fits(plan, map, device.contents())
  claim if device.is_faithful() { (old device).is_faithful() }
  claim group.ends_with(view(plan, map, device.contents()), @runs.is_halted, device.is_faithful())

  size = @runs.plan.shape.size
  var filled: Size = 0
  loop {
    invariant @is_for(plan), fits(plan, map, device.contents()), filled < output.size
    invariant if device.is_faithful() { (old device).is_faithful() }
    invariant group.allows(@state(device, map, buffer, output[..filled])), @is_ready(buffer)

    spec before = @state(device, map, buffer, output[..filled])
    heads: ProofOnly<List<Head>> = proof_only(heads_of(plan.shape, before.runs))
    run = @tournament.winner(heads)
    if @runs.has_ended(run, buffer) {
      proof merge_ends(group, before, run)
      break
    }

    proof record_is_output(group, before, run)
    @runs.take_record(run, buffer, edit output[filled..filled + size])
    filled += size
    prove output[..filled] == before.pending + before.runs[run].held[..size]
    spec taken = @state(device, map, buffer, output[..filled])
    prove taken == before.after_taking(run, size)
    if filled == output.size {
      proof block_is_written(group, taken, taken.is_faithful)
      mapped.write(edit device, edit map, @runs.plan, output)
      filled = 0
      proof block_is_written(group, taken, device.is_faithful())
      prove @state(device, map, buffer, output[..filled])
        == taken.after_writing(device.is_faithful())
    }

    prove group.allows(@state(device, map, buffer, output[..filled]))
    if @runs.has_ended(run, buffer) {
      @refill(edit device, edit map, run, edit buffer, group, proof_only(output[..filled]))
    }

    prove @runs.list(buffer).size == before.runs.size
    prove every other, each in @runs.list(buffer) { other == run or each == before.runs[other] }
    @tournament.replay(@runs.entrants(buffer), heads)
  }

  if filled > 0 {
    mapped.write(edit device, edit map, @runs.plan, output[..filled])
  }
}

// `pending` is the output that isn't yet written.
inline fn Merger.refill<D: Device>(
  edit self,
  edit device: D,
  edit map: BlockMap,
  run: Int,
  edit buffer: [u8],
  group: ProofOnly<Group>,
  pending: ProofOnly<List<u8>>,
) {
  spec plan = group.plan
  spec before = (old self).state(old device, old map, old buffer, pending)
  proved require @runs.plan == plan,
    fits(plan, map, device.contents()),
    buffer.size == plan.piece_size()
  proved require group.allows(before), 0 <= run < before.runs.size, before.runs[run].held.size == 0
  claim @runs.plan == plan, fits(plan, map, device.contents()), @tournament == old @tournament
  claim if device.is_faithful() { (old device).is_faithful() }
  claim group.allows(@state(device, map, buffer, pending))
  claim @runs.count() == before.runs.size
    and (every other, each in @runs.list(buffer) { other == run or each == before.runs[other] })
    and (@runs.is_halted or (not before.is_halted and is_fed(@runs.list(buffer)[run])))

  proof next_block_is_unread(group, before, run)
  @runs.refill(edit device, edit map, run, edit buffer)
  spec after = @state(device, map, buffer, pending)
  proof if not after.is_halted and before.runs[run].next_block != before.runs[run].end_block {
    block_is_read(group, before, after, run)
  }
}
