// How much memory the sort may plan for.
import runtime
import unix { Machine, Process, Resource }

// For the program itself, its stack and its messages.
const reserve = 8 << 20

// The system won't say how much memory is free, and the user hasn't either.
pub data UnknownMemory {}

pub fn budget(asked: Int?) -> Size {
  claim if succeeds and asked is some(limit) { result <= max(limit, 0) }

  // It asks for each of the process's own limits, and keeps within it, whatever else is unknown.
  claim if succeeds {
    any runtime.read(metric) returned answer {
      metric == :memory_limit and if answer is some(limit) { result <= max(limit - (8 << 20), 0) }
    }
  }

  claim if succeeds { fits_under(:memory, result) and fits_under(:heap, result) }

  if free_memory() is some(free) { return share(asked, free) }
  limit = asked else fail UnknownMemory {}
  min(limit, Size.largest())
}

// True if this limit on addresses was asked for, and lets the program start and then allocate this
// much. The figures were measured by hand.
spec fn fits_under(resource: Resource, bytes: Int) -> Bool {
  any Process.resource_limit(asked) returned answer {
    asked == resource
      and if answer is :ok(limit, _) { bytes <= 1 << 20 or (65_596 << 10) + 2 * bytes <= limit }
  }
}

// Unless the user asks for more, half is left for other programs and for the disk's cache.
fn share(asked: Int?, free: Int) -> Size {
  claim result <= max(free - reserve, 0)
  claim if asked is some(limit) { result <= max(limit, 0) }

  min(asked else (free / 2), free - reserve).clamp(0, Size.largest())
}

// What the machine has without swapping, or less if this process has a limit of its own.
fn free_memory() -> Int? {
  :ok(machine) = Machine.memory() else return none
  min(machine.available, runtime.read(:memory_limit) else machine.available)
}

expect share(none, 100 << 20) == 50 << 20
expect share(1 << 20, 100 << 20) == 1 << 20
expect share(500 << 20, 100 << 20) == 92 << 20
expect share(none, 1 << 20) == 0
