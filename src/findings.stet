// What the sort finds out about the file as it first reads it, a piece at a time.
import ./missing { Missing }
import ./order
import ./records { Shape }

// What the file was like when the sort began. The defaults are those of an empty file.
pub data Findings { was_in_order: Bool = true, missing: Missing = Missing {} }

// True if `was_in_order` is right for the file up to byte `end`. While it's true, `last` has to be
// the record that ends there.
pub spec fn Findings.hold_up_to(self, shape: Shape, contents: [u8], end: Int, last: [u8]) -> Bool {
  0 <= end <= contents.size
    and if @was_in_order {
      shape.is_in_order(contents[..end])
        and (end == 0 or (shape.size <= end and last == contents[end - shape.size..end]))
    } else {
      not shape.is_in_order(contents)
    }
}

// Takes in the piece that begins at byte `start`. So long as the file is in order, `last` keeps the
// piece's last record for the next call. After that, it isn't used.
pub fn Findings.add(
  edit self,
  shape: Shape,
  start: Size,
  piece: [u8],
  edit last: [u8],
  contents: ProofOnly<List<u8>>,
) {
  spec end = start + piece.size
  spec held = (old self).hold_up_to(shape, contents, start, old last)
  proved require shape.is_whole(piece), piece.size >= shape.size, last.size == shape.size
  proved require start % shape.size == 0, end <= Size.largest(), @missing.is_at_most(start)
  claim @missing.is_at_most(end)
  claim if @was_in_order { old @was_in_order }
  claim if held and appears_at(contents, piece, start) {
    @hold_up_to(shape, contents, end, last) and if @was_in_order { shape.is_in_order(piece) }
  }

  @missing.add(shape, piece, proof_only(start))
  if not @was_in_order { return }

  previous = last[..min(start, last.size)]
  proof if held and appears_at(contents, piece, start) {
    order_goes_on(shape, contents, start, end)
  }

  @was_in_order = order.continues(shape, previous, piece)
  if @was_in_order { last.copy_from(piece[piece.size - last.size..]) }
}

// After records that are in order, a piece and the record before it decide whether that goes on.
proof fn order_goes_on(shape: Shape, contents: [u8], start: Int, end: Int) {
  spec previous = contents[start - min(start, shape.size)..start]
  spec piece = contents[start..end]

  require 0 <= start, start + shape.size <= end <= contents.size
  require start % shape.size == 0, shape.is_whole(piece), shape.is_in_order(contents[..start])

  claim if shape.is_in_order(previous + piece) {
    shape.is_in_order(contents[..end]) and shape.is_in_order(piece)
  } else {
    not shape.is_in_order(contents)
  }

  records.order_splits(shape, contents, end - shape.size)
  if start > 0 {
    records.order_splits(shape, contents[..end], start - shape.size)
  }
}
