// A file in memory that checks how the stages use it, and the small jobs that tests run on it.
import ./device { Device, Halted, Stage }
import ./model { AnyShape, Texture }
import ./plan { Plan }

// `consumed` has the blocks that have been read and not yet written or left, by start and size.
pub data FakeDevice {
  contents: List<u8>,
  reads_before_halt: Int? = none,
  consumed: Map<Int, Int> = Map(),
  bytes_read: Int = 0,
  bytes_written: Int = 0,
  bytes_left: Int = 0,
  bytes_announced: Int = 0,
  stages: List<Stage> = [],
}

pub FakeDevice is Device {
  spec fn contents(self) -> [u8] { @contents }
  spec fn has_written(self) -> Bool { @bytes_written > 0 }
  spec fn is_faithful(self) -> Bool { true }

  fn begin(edit self, stage: Stage, bytes: Size) {
    if @bytes_done() != @bytes_announced { panic("a stage didn't do what it announced") }
    @stages.push(stage)
    @bytes_announced += bytes
  }

  fn read(edit self, at: Int, edit into: [u8]) {
    if @reads_before_halt == 0 {
      into.fill(0xee)  // A read that fails may have filled some of the buffer.
      fail Halted {}
    }

    @reads_before_halt = @reads_before_halt.map(left => left - 1)
    if @consumed.has(at) { panic("a block was read twice") }
    into.copy_from(@contents[at..at + into.size])
    @consumed[at] = into.size
    @bytes_read += into.size
  }

  fn write(edit self, at: Int, bytes: [u8]) {
    if @consumed.swap_remove(at) != bytes.size { panic("a write isn't over one consumed block") }
    @contents[at..at + bytes.size].copy_from(bytes)
    @bytes_written += bytes.size
  }

  fn leave(edit self, at: Int, size: Size) {
    var next = at
    while next < at + size {
      next += @consumed.swap_remove(next) else panic("a block was left without being read")
    }

    @bytes_left += size
  }
}

pub fn FakeDevice.bytes_done(self) -> Int { @bytes_written + @bytes_left }

pub type Few = Int where 1 <= it <= 6

pub data Job {
  any_shape: AnyShape,
  count: u8,
  block_records: Few,
  more_blocks: Few,
  texture: Texture,
  seed: Int,
}

pub fn Job.plan(self) -> Plan {
  shape = @any_shape.shape()
  Plan {
    shape,
    file_size: shape.size * @count,
    block_size: shape.size * @block_records,
    piece_blocks: 1 + @more_blocks,
  }
}

pub fn Job.contents(self) -> List<u8> {
  model.contents(@any_shape.shape(), @count, @texture, @seed)
}
