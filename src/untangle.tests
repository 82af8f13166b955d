import ./model
import ./fake_device { FakeDevice }

// The arrangement of five blocks that has this number, from 0 to 119.
fn arrangement(number: Int) -> List<Int> {
  var left: List<Int> = [0, 1, 2, 3, 4], slots = List<Int>(), rest = number
  while not left.is_empty() {
    choices = left.size
    slots.push(left.remove(rest % choices))
    rest /= choices
  }

  slots
}

// Each block is one byte, which is its own number.
fn tangled(slots: [Int], reads_before_halt: Int?) -> FakeDevice {
  var contents = List.filled(slots.size, u8(0))
  for block, slot in slots { contents[slot] = u8(block) }
  FakeDevice { contents, reads_before_halt }
}

fn run(edit device: FakeDevice, take slots: List<Int>) {
  shape = model.one_key(1, 0, 1)
  plan = Plan { shape, file_size: 5, block_size: 1, piece_blocks: 2 }
  var held = [u8(0)], moving = [u8(0)]
  move_home(edit device, plan, edit slots, edit held, edit moving)
}

fn count_misplaced(slots: [Int]) -> Int {
  var count = 0
  for block, slot in slots { count += Int(slot != block) }
  count
}

test "every arrangement of five blocks goes home, and each misplaced block moves once" {
  for number in 0..120 {
    slots = arrangement(number)
    var device = tangled(slots, none)
    run(edit device, slots)
    expect device.contents == [0, 1, 2, 3, 4]
    expect device.bytes_written == count_misplaced(slots)
  }
}

test "a halt at any read loses no block" {
  for number in 0..120 {
    slots = arrangement(number)
    for reads in 0..count_misplaced(slots) {
      var device = tangled(slots, reads)
      expect run(edit device, slots) fails _
      expect device.contents.sorted() == [0, 1, 2, 3, 4]
    }
  }
}
