// Ways to run the tool in a scene, and to interfere with it.
import sim
import server/scenarios {
  CommandResult, main_host, read_file, read_file_bytes, run_command, write_file,
}
import ../fake_device { Job }
import ./samples { fruit }

pub fn expect_refusal(arguments: Str, reason: Str) {
  expect run_command(arguments)
    == CommandResult { exit_code: 1, stderr: "tightsort: {reason}. Nothing was changed\n" }
  expect read_file("fruit") == fruit
}

// Checks a file, and expects it to be left as it was.
pub fn checked(contents: [u8], options: Str) -> CommandResult {
  write_file("checked", contents)
  result = run_command("checked --check {options}")
  expect read_file_bytes("checked") == copy contents
  result
}

pub fn key_options(job: Job) -> Text {
  keys = job.any_shape.shape().keys
  if job.any_shape.more_keys is none {
    return "--key-start {keys[0].start} --key-size {keys[0].size}"
  }

  keys.map(key => "-k {key}").join(" ")
}

pub fn last_line(result: CommandResult) -> Text { copy result.stderr.lines().last() else "" }

fn result_of(process: scenarios.HostProcess, exit_code: Int) -> CommandResult {
  CommandResult { exit_code, stdout: process.stdout(), stderr: process.stderr() }
}

// Starts a sort on a disk that's too full even to overwrite, which holds it at its first write
// until `make_room` is called.
pub fn held_sort(arguments: Str) -> scenarios.HostProcess {
  main_host().edit_disk(disk => { disk.fullness = :full })
  process = scenarios.start_command(arguments)
  scenarios.wait(1m)
  process
}

// Lets the file be overwritten, though it still can't grow.
pub fn make_room() {
  main_host().edit_disk(disk => { disk.fullness = :not_full })
}

// After this, only the sort can keep the file from growing.
pub fn allow_growth() {
  main_host().edit_disk(disk => { disk.free_bytes = 1000 })
}

pub fn run_without_writing(arguments: Str) -> CommandResult {
  process = held_sort(arguments)
  make_room()
  result_of(process, process.exit_code() else panic("the sort tried to write"))
}

// Runs a command, and calls `meanwhile` just before this file operation. Also returns whether there
// were that many.
pub fn paused_run(
  arguments: Str,
  operation: Int,
  meanwhile: concurrent fn(scenarios.HostProcess),
) -> (CommandResult, Bool) {
  process = scenarios.start_command(arguments)
  (code, paused) = sim.pause_at_file_operation(
    operation,
    1m,
    () => process.wait_for_exit(1h),
    _ => meanwhile(process),
  )
  (result_of(process, code else panic("the command didn't end")), paused is not none)
}

// The first file operation that comes after the preview.
pub fn first_read(arguments: Str) -> Int {
  contents = read_file_bytes("fruit") else []
  var operation = 1
  while paused_run(arguments, operation, process => process.signal(:kill)).0.stdout == "" {
    operation += 1
  }

  expect read_file_bytes("fruit") == contents
  operation
}

// What can befall a sort while it's paused.
pub type Mishap = stop | append | cut | removal | failed_call | failed_sync

pub fn befall(process: scenarios.HostProcess, mishap: Mishap) {
  match mishap {
    :stop => process.signal(:int)
    :append => main_host().edit_disk(disk => disk.files["fruit"].extend("apple7\n"))
    :cut => main_host().edit_disk(disk => disk.files["fruit"].truncate(7))
    :removal => main_host().edit_disk(disk => { _ = disk.files.swap_remove("fruit") })
    :failed_call => main_host().edit_disk(disk => { disk.failing_calls = [0] })
    :failed_sync => main_host().edit_disk(disk => { disk.failing_syncs = 1 })
  }
}
