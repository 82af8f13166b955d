// The second stage, which merges sorted runs, and writes each output block into a slot whose block
// it has already read.
//
// There always is one: by the time a block's worth of records has been output, a block's worth has
// been read. And the records in memory would exactly fill the free slots, so to halt, a merge just
// stops reading, and goes on until it has output all that it holds.
import ./block_map { BlockMap }
import ./device { Device, Halted }
import ./mapped
import ./plan { Pass, Plan }
import ./runs { Runs }
import ./tournament { Head, Tournament }

pub type Merger { runs: Runs, tournament: Tournament }

pub fn Merger.new(plan: Plan) -> Merger {
  Merger { runs: Runs.new(plan), tournament: Tournament.new(plan.piece_blocks) }
}

pub fn Merger.merge_pass<D: Device>(
  edit self,
  edit device: D,
  edit map: BlockMap,
  pass: Pass,
  edit buffer: [u8],
  edit output: [u8],
) {
  require buffer.size == @runs.plan.piece_size(), output.size == @runs.plan.block_size

  for first in 0..pass.blocks by pass.group_blocks {
    end = min(first + pass.group_blocks, pass.blocks)
    @runs.begin(first, end, pass.run_blocks, buffer)
    count = @runs.count()

    // The first run is read last, so that its slot is the first to be used again.
    for run in reverse 0..count { @runs.refill(edit device, edit map, run, edit buffer) }

    @tournament.start(count, @runs.entrants(buffer))
    @drain(edit device, edit map, edit buffer, edit output)
    if @runs.is_halted { fail Halted {} }
    mapped.finish_run(edit map, @runs.plan, first, proof_only(end), proof_only(device.contents()))
  }
}

// Outputs records in order until every run has ended.
fn Merger.drain<D: Device>(
  edit self,
  edit device: D,
  edit map: BlockMap,
  edit buffer: [u8],
  edit output: [u8],
) {
  size = @runs.plan.shape.size
  var filled = 0
  loop {
    heads: ProofOnly<List<Head>> = proof_only(runs.heads_of(@runs.plan.shape, @runs.list(buffer)))
    run = @tournament.winner(heads)
    if @runs.has_ended(run, buffer) { break }

    @runs.take_record(run, buffer, edit output[filled..filled + size])
    filled += size
    if filled == output.size {
      mapped.write(edit device, edit map, @runs.plan, output)
      filled = 0
    }

    if @runs.has_ended(run, buffer) { @runs.refill(edit device, edit map, run, edit buffer) }
    @tournament.replay(@runs.entrants(buffer), heads)
  }

  if filled > 0 {
    mapped.write(edit device, edit map, @runs.plan, output[..filled])
  }
}
