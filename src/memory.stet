// How much memory the sort may plan for.
import runtime
import unix { Machine, Process, Resource, unlimited }

// For the program itself, its stack and its messages.
const reserve = 8 << 20

// `ulimit -v` and `-d` count addresses, and the runtime takes nearly this many as it starts.
const addresses_at_start = 66 << 20

// Those include a heap for lists of up to this size, so a plan that's no larger needs no more.
const small_plan = 896 << 10

// The system won't say how much memory is free, and the user hasn't either.
pub data UnknownMemory {}

pub UnknownMemory is Shown {
  fn text(self) -> Text { "can't tell how much memory is free, so give --memory" }
}

pub fn budget(asked: Int?) -> Size {
  claim if succeeds and asked is some(limit) { result <= max(limit, 0) }

  // It asks for each of the process's own limits, and keeps within it, whatever else is unknown.
  claim if succeeds {
    any runtime.read(metric) returned answer {
      metric == :memory_limit and if answer is some(limit) { result <= max(limit - (8 << 20), 0) }
    }
  }

  claim if succeeds { fits_under(:memory, result) and fits_under(:heap, result) }

  if free_memory() is some(free) { return share(asked, free) }
  if asked is none { fail UnknownMemory {} }
  share(asked, own_limit())
}

// True if this limit on addresses was asked for, and lets the program start and then allocate this
// much. The figures were measured by hand.
spec fn fits_under(resource: Resource, bytes: Int) -> Bool {
  any Process.resource_limit(asked) returned answer {
    asked == resource
      and if answer is :ok(limit, _) { bytes <= 896 << 10 or (65 << 20) + 2 * bytes <= limit }
  }
}

// Unless the user asks for more, half is left for other programs and for the disk's cache.
fn share(asked: Int?, free: Int) -> Size {
  claim result <= max(free - reserve, 0)
  claim if asked is some(limit) { result <= max(limit, 0) }

  min(asked else (free / 2), free - reserve).clamp(0, Size.largest())
}

// What the machine has without swapping, or less if this process has a limit of its own.
fn free_memory() -> Int? {
  :ok(machine) = Machine.memory() else return none
  min(machine.available, own_limit())
}

// The most that this process may use, with the reserve. The runtime's figure goes by `ulimit -v`
// and `-d` too, but it's never below 16 MiB, however little they leave.
fn own_limit() -> Int {
  room = min(room_under(:memory), room_under(:heap))
  min(runtime.read(:memory_limit) else unlimited, reserve + room)
}

// How large a plan this limit on addresses can hold. The runtime may need two for each byte.
fn room_under(resource: Resource) -> Int {
  :ok(limit, _) = Process.resource_limit(resource) else return unlimited
  max((limit - addresses_at_start) / 2, small_plan)
}

expect share(none, 100 << 20) == 50 << 20
expect share(1 << 20, 100 << 20) == 1 << 20
expect share(500 << 20, 100 << 20) == 92 << 20
expect share(none, 1 << 20) == 0
