// The first stage, which sorts each memory-sized piece where it lies.
import ./device { Device }
import ./piece_order { Index }
import ./plan { Plan }

// Records are gathered from all over the piece, so each is asked for this many records early.
const prefetch_distance = 16

// A piece is read whole before any of it is written, so a halt leaves nothing to write back.
pub fn sort_pieces<D: Device>(
  edit device: D,
  plan: Plan,
  edit buffer: [u8],
  edit output: [u8],
  edit index: Index,
) {
  require buffer.size == plan.piece_size(), output.size == plan.block_size

  device.begin(:sorting_pieces, plan.file_size)
  for start in 0..plan.file_size by plan.piece_size() {
    edit piece = buffer[..min(plan.piece_size(), plan.file_size - start)]
    for at in 0..piece.size by plan.block_size {
      device.read(start + at, edit piece[at..min(at + plan.block_size, piece.size)])
    }

    index.sort(plan.shape, piece)
    for at in 0..piece.size by plan.block_size {
      edit block = output[..min(plan.block_size, piece.size - at)]
      gather(edit block, piece, index, at / plan.shape.size, plan.shape.size)
      device.write(start + at, block)
    }
  }
}

// Fills the block with the piece's records in order, from this rank on.
fn gather(edit block: [u8], piece: [u8], index: Index, first_rank: Int, record_size: Int) {
  end_rank = first_rank + block.size / record_size
  var rank = first_rank
  for to in 0..block.size by record_size {
    if rank + prefetch_distance < end_rank {
      coming = index.record_at(rank + prefetch_distance) * record_size
      piece.prefetch(coming)
      piece.prefetch(coming + record_size - 1)
    }

    from = index.record_at(rank) * record_size
    block[to..to + record_size].copy_from(piece[from..from + record_size])
    rank += 1
  }
}
