import unix { FakeMachine, FakeProcess }

with Machine = FakeMachine.new(), Process = FakeProcess.new()

test "the budget follows what the machine has free" {
  Machine.memory_info.available = 40 << 20
  expect budget(none) == 20 << 20
  expect budget(1 << 30) == 32 << 20
}

test "if the system won't say what's free, the user has to" {
  Machine.memory.answer_next(:failed(:unsupported))
  expect budget(none) fails UnknownMemory {}
  Machine.memory.answer_next(:failed(:unsupported))
  expect budget(1 << 30) == 1 << 30
}

// The addresses that the built program takes to start, as measured by hand with `ulimit -v`.
const taken_at_start = 65_596 << 10

test "under ulimit -v 69632, the budget is within what's left once the program has started" {
  limit = 69_632 << 10
  Process.limits[:memory] = (limit, limit)
  expect budget(each(none, 1 << 30)) <= limit - taken_at_start
}
