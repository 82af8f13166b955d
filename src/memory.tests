import unix { FakeMachine }

test "the budget follows what the machine has free" with Machine = FakeMachine.new() {
  Machine.memory_info.available = 40 << 20
  expect budget(none) == 20 << 20
  expect budget(1 << 30) == 32 << 20
}

test "if the system won't say what's free, the user has to" with Machine = FakeMachine.new() {
  Machine.memory.answer_next(:failed(:unsupported))
  expect budget(none) fails UnknownMemory {}
  Machine.memory.answer_next(:failed(:unsupported))
  expect budget(1 << 30) == 1 << 30
}
