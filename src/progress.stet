// Shows how far each stage has got, on standard error: a bar on a terminal, and a line now and then
// anywhere else. The work never waits for it to be shown.
import exec { Exec }
import net { ConnId, Net }
import terminal
import unix { Process, Stderr, Terminal }
import extra/prompt/progress as bars { Bars, Job }

// Once this much is waiting to be shown, further lines are skipped.
const max_unsent = 2 << 10

// `unsent` is what the stream hasn't taken yet.
pub type Progress { bars: Bars, stream: ConnId?, unsent: List<u8> = [], current: Row? = none }

type Row { job: Job, label: Text }

pub fn Progress.new() -> Progress {
  var display = Bars.new(terminal.palette(:error))
  if Terminal.size(:error) is :ok(columns, rows) { display.size = (columns, rows) }
  Progress { bars: display, stream: open_stream() }
}

// Runs the work, and only then waits to show what's left, so that the last lines follow it.
pub fn shown<R, E>(work: fn(edit Progress) -> R fails E) -> R fails E {
  var progress = Progress()
  result = work(edit progress) catch failure {
    progress.wait_to_show()
    fail failure
  }

  progress.wait_to_show()
  result
}

fn Progress.wait_to_show(self) {
  if not @unsent.is_empty() and not suspends(@stream) { _ = Stderr.write(@unsent) }
}

// Beginning a stage ends the one before.
pub fn Progress.begin(edit self, label: Str, bytes: Int) {
  @end("done")
  @current = Row { job: @bars.add(label, bytes, :bytes), label }
  @advance(0)
}

pub fn Progress.advance(edit self, bytes: Int) {
  if @current is some(row) { @bars.advance(row.job, bytes) }
  @catch_up()
  if @unsent.is_empty() { @show(@bars.draw(Clock.monotonic())) }
}

pub fn Progress.end(edit self, how: Str) {
  if @current.take() is some(row) { @show(@bars.finish(row.job, "{row.label}: {how}")) }
}

// Prints a line of its own, above the bar.
pub fn Progress.say(edit self, message: Str) { @show("{@bars.clear()}{message}\n") }

fn Progress.show(edit self, text: Str) {
  if @unsent.size < max_unsent { @unsent.extend(text) }
  @catch_up()
}

// Shows as much as the stream will take at once.
pub fn Progress.catch_up(edit self) {
  stream = @stream else return
  if @unsent.is_empty() or suspends(stream) { return }

  // The sort has to go on even if nobody can see it, as when the terminal has closed.
  :sent(count) = Net.write_some(stream, @unsent) else return @unsent.clear()
  @unsent.remove_range(0, count)
}

// True if the system would suspend the program for printing to standard error just now.
pub fn would_suspend() -> Bool { suspends(open_stream()) }

// It does that to a job in the background, under `stty tostop`.
fn suspends(stream: ConnId?) -> Bool {
  stream is some(open)
    and Exec.modes(open) is :ok(modes)
    and modes.has(:tostop)
    and Exec.foreground(open) is :ok(group)
    and group != Process.identity().process_group
}

fn open_stream() -> ConnId? {
  :ok(stream) = Exec.standard_stream(:error) else return none
  stream
}
