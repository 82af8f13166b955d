import unix { FakeMachine, FakeProcess }

with Machine = FakeMachine.new(), Process = FakeProcess.new()

test "the budget follows what the machine has free" {
  Machine.memory_info.available = 40 << 20
  expect budget(none) == 20 << 20
  expect budget(1 << 30) == 32 << 20
}

test "if the system won't say what's free, the user has to" {
  Machine.memory.answer_next(:failed(:unsupported))
  expect budget(none) fails UnknownMemory {}
  Machine.memory.answer_next(:failed(:unsupported))
  expect budget(1 << 30) == 1 << 30
}

// The built program takes a little less than this to start, as measured by hand with `ulimit -v`.
const taken_at_start = 65 << 20

test "under ulimit -v 69632, the budget is within what's left once the program has started" {
  limit = 69_632 << 10
  Process.limits[:memory] = (limit, limit)
  expect budget(each(none, 1 << 30)) <= limit - taken_at_start
}

test "a limit on addresses lowers the budget, even if the system won't say what's free" {
  (limit_kib, expected) = each(
    (66_048, 896 << 10),  // --memory 896K sorts wherever the program can start.
    (69_376, 896 << 10),
    (69_378, 897 << 10),
    (69_632, 1 << 20),
    (72_704, 2560 << 10),
    (102_400, 17 << 20),
  )
  Process.limits[each(Resource.memory, :heap)] = (limit_kib << 10, unlimited)
  if each(false, true) { Machine.memory.answer_next(:failed(:unsupported)) }
  expect budget(1 << 30) == expected
}
