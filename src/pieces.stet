// The first stage, which sorts each memory-sized piece where it lies.
part proofs/pieces

import ./bad_lines { BadLine, FileKind }
import ./device { Device, keeps_records, overwritten }
import ./findings { Findings }
import ./lists { cut, join }
import ./piece_order { Index }
import ./plan { Plan }
import ./records { Shape }

// Records are gathered from all over the piece, so each is asked for this many records early.
const prefetch_distance = 16

// True if the sort has kept off what it mustn't touch. That's the whole of a file that was in
// order, and a text file from any bad line on.
pub spec fn leaves_alone<D: Device>(shape: Shape, kind: FileKind, before: D, after: D) -> Bool {
  if not after.is_faithful() { return true }

  original = before.contents()
  (not shape.is_in_order(original) or after.has_written() == before.has_written())
    and (kind is :binary or bad_lines.spares_bad_lines(original, after.contents(), shape.size))
}

// True if a sort that finished has found rightly whether the file was in order, has written nothing
// if it found so, and has missed no bad line.
pub spec fn has_judged_rightly<D: Device>(
  found: Findings,
  shape: Shape,
  kind: FileKind,
  before: D,
  after: D,
) -> Bool {
  original = before.contents()
  is_untouched = after.contents() == original and after.has_written() == before.has_written()
  is_right = found.was_in_order == shape.is_in_order(original)
    and (kind is :binary or bad_lines.has_no_bad_line(original, shape.size))
  (is_untouched or not found.was_in_order) and (is_right or not after.is_faithful())
}

// This stage reads each record exactly once, so it's the one that counts missing numbers, and that
// tells whether the file is in order. To look first would read more than the preview said. For the
// same reason, it's the one that fails with `BadLine` if the file is text and has a bad line.
pub fn sort_pieces<D: Device>(
  edit device: D,
  plan: Plan,
  kind: FileKind,
  edit buffer: [u8],
  edit output: [u8],
  edit index: Index,
) -> Findings {
  require buffer.size == plan.piece_size(), output.size == plan.block_size
  proved require device.contents().size == plan.file_size
  proved require index.capacity() == buffer.size / plan.shape.size
  claim device.contents().size == plan.file_size, keeps_records(plan.shape, old device, device)
  claim if succeeds and device.is_faithful() {
    plan.shape.is_in_runs(plan.blocks(device.contents()), plan.piece_blocks)
  }

  claim leaves_alone(plan.shape, kind, old device, device)
  claim if succeeds {
    has_judged_rightly(result, plan.shape, kind, old device, device)
  }

  claim if fails BadLine(line) and device.is_faithful() {
    kind is :text and line.is_true_of((old device).contents(), plan.shape.size)
  }

  spec original = device.contents()
  device.begin(:sorting_pieces, plan.file_size)
  var start = 0, findings = Findings {}
  while start < plan.file_size {
    invariant device.contents().size == plan.file_size, index.capacity() == (old index).capacity()
    invariant 0 <= start <= plan.file_size, start == plan.file_size or start % buffer.size == 0
    invariant keeps_records(plan.shape, old device, device), findings.missing.is_at_most(start)
    invariant if device.is_faithful() {
      are_sorted(plan.shape, device.contents()[..start], buffer.size)
    }

    invariant device.contents()[start..] == original[start..]
    invariant if kind is :text and device.is_faithful() {
      bad_lines.has_no_bad_line(original[..start], plan.shape.size)
    }

    invariant if findings.was_in_order {
      device.contents() == original and device.has_written() == (old device).has_written()
    }

    invariant if device.is_faithful() {
      findings.hold_up_to(plan.shape, original, start, output[..plan.shape.size])
    }

    spec before = device.contents()
    size = min(buffer.size, plan.file_size - start)
    proof pieces_are_whole(plan, start)
    proof if kind is :text and device.is_faithful() {
      bad_lines.bad_lines_are_later(original, before, plan.shape.size, start)
      bad_lines.good_lines_go_on(original, plan.shape.size, start, start + size)
    }

    // A piece is read whole before any of it is written, so a halt leaves nothing to write back.
    read_piece(edit device, plan, kind, start, edit buffer[..size])

    // Until the first write, `output` is free to keep the last record of the piece before.
    edit last = output[..plan.shape.size]
    findings.add(plan.shape, start, buffer[..size], edit last, proof_only(original))
    if findings.was_in_order {
      device.leave(start, size)
    } else {
      sort_piece(edit device, plan, start, buffer[..size], edit index, edit output)
    }

    proof if device.is_faithful() {
      one_more_piece(plan.shape, before, start, device.contents()[start..start + size], buffer.size)
    }

    start += size
  }

  proof if device.is_faithful() { pieces_are_runs(plan, device.contents()) }
  findings
}

fn read_piece<D: Device>(
  edit device: D,
  plan: Plan,
  kind: FileKind,
  start: Size,
  edit piece: [u8],
) {
  spec stored = (old device).contents()[start..start + piece.size]
  proved require start + piece.size <= device.contents().size
  proved require start % plan.shape.size == 0, plan.shape.is_whole(piece)
  claim device.contents() == (old device).contents(),
    device.has_written() == (old device).has_written()
  claim if device.is_faithful() { (old device).is_faithful() }
  claim if succeeds and device.is_faithful() { piece == stored }

  claim if succeeds and kind is :text { bad_lines.has_no_bad_line(piece, plan.shape.size) }
  claim if fails BadLine(line) and device.is_faithful() {
    kind is :text
      and bad_lines.is_first_bad_line(
        stored,
        plan.shape.size,
        (line.record - 1) * plan.shape.size - start,
      )
  }

  var at = 0
  while at < piece.size {
    invariant 0 <= at <= piece.size, at % plan.shape.size == 0
    invariant if kind is :text { bad_lines.has_no_bad_line(piece[..at], plan.shape.size) }
    invariant if device.is_faithful() {
      (old device).is_faithful() and piece[..at] == device.contents()[start..start + at]
    }

    end = min(at + plan.block_size, piece.size)
    proof lists.multiples_add_up(at, plan.block_size, plan.shape.size)
    device.read(start + at, edit piece[at..end])
    proof if kind is :text { bad_lines.good_lines_go_on(piece, plan.shape.size, at, end) }
    if kind is :text and bad_lines.first_bad_line(piece[at..end], plan.shape.size) is some(within) {
      fail BadLine { record: (start + at + within) / plan.shape.size + 1 }
    }

    at = end
  }
}

// Writes the piece's records back where they came from, in order.
fn sort_piece<D: Device>(
  edit device: D,
  plan: Plan,
  start: Size,
  piece: [u8],
  edit index: Index,
  edit output: [u8],
) {
  proved require start + piece.size <= device.contents().size, output.size == plan.block_size
  proved require plan.shape.is_whole(piece), piece.size / plan.shape.size <= index.capacity()
  claim is_sorted_in_place(plan.shape, (old device).contents(), device.contents(), start, piece)
  claim index.capacity() == (old index).capacity()
  claim if device.is_faithful() { (old device).is_faithful() }

  index.sort(plan.shape, piece)
  write_piece(edit device, plan, start, piece, index, edit output)
  proof arranged_is_sorted(plan.shape, piece, index.order)
  prove device.contents()[start..start + piece.size] == arranged(plan.shape, piece, index.order)
}

fn write_piece<D: Device>(
  edit device: D,
  plan: Plan,
  start: Size,
  piece: [u8],
  index: Index,
  edit output: [u8],
) {
  spec sorted = arranged(plan.shape, piece, index.order)
  proved require start + piece.size <= device.contents().size, output.size == plan.block_size
  proved require is_order_of(plan.shape, piece, index.order)
  claim device.contents() == overwritten((old device).contents(), start, sorted)
  claim if device.is_faithful() { (old device).is_faithful() }

  proof arranged_is_whole(plan.shape, piece, index.order)
  var at = 0
  while at < piece.size {
    invariant 0 <= at <= piece.size, at % plan.shape.size == 0
    invariant device.contents() == overwritten((old device).contents(), start, sorted[..at])
    invariant if device.is_faithful() { (old device).is_faithful() }

    proof lists.multiples_are_apart(at, piece.size, plan.shape.size)
    edit block = output[..min(plan.block_size, piece.size - at)]
    proof lists.multiples_add_up(at, block.size, plan.shape.size)
    gather(edit block, piece, index, at / plan.shape.size, plan.shape)
    device.write(start + at, block)
    proof one_more_block((old device).contents(), start, sorted, at, at + block.size)
    at += block.size
  }
}

// Fills the block with the piece's records in order, from this rank on.
fn gather(edit block: [u8], piece: [u8], index: Index, first_rank: Size, shape: Shape) {
  spec sorted = arranged(shape, piece, index.order)
  spec first = first_rank * shape.size
  proved require is_order_of(shape, piece, index.order), shape.is_whole(block)
  proved require first + block.size <= piece.size
  claim appears_at(sorted, block, first)

  proof arranged_is_whole(shape, piece, index.order)
  record_size = shape.size
  end_rank = first_rank + block.size / record_size
  var to = 0
  for rank in first_rank..end_rank {
    invariant first + to == rank * record_size, 0 <= to <= block.size
    invariant block[..to] == sorted[first..first + to]

    if rank + prefetch_distance < end_rank {
      coming = index.record_at(rank + prefetch_distance) * record_size
      piece.prefetch(coming)
      piece.prefetch(coming + record_size - 1)
    }

    proof record_of_rank(shape, piece, index.order, rank)
    from = index.record_at(rank) * record_size
    block[to..to + record_size].copy_from(piece[from..from + record_size])
    to += record_size
  }
}
