// Shows how far each stage has got, on standard error: a bar on a terminal, and a line now and then
// anywhere else.
import terminal
import unix { Stderr, Terminal }
import extra/prompt/progress as bars { Bars, Job }
import ./device { Stage }

pub type Progress { bars: Bars, current: Row? = none }

type Row { job: Job, label: Text }

pub fn Progress.new() -> Progress {
  var display = Bars.new(terminal.palette(:error))
  if Terminal.size(:error) is :ok(columns, rows) { display.size = (columns, rows) }
  Progress { bars: display }
}

fn label_of(stage: Stage) -> Text {
  match stage {
    :sorting_pieces => "Sorting pieces"
    :merging(pass, passes) => "Merging, pass {pass} of {passes}"
    :moving_home => "Moving blocks home"
    :checking => "Checking the order"
  }
}

// Beginning a stage ends the one before.
pub fn Progress.begin(edit self, stage: Stage, bytes: Int) {
  @end("done")
  label = label_of(stage)
  @current = Row { job: @bars.add(label, bytes, :bytes), label }
  @advance(0)
}

pub fn Progress.advance(edit self, bytes: Int) {
  if @current is some(row) { @bars.advance(row.job, bytes) }
  show(@bars.draw(Clock.monotonic()))
}

pub fn Progress.end(edit self, how: Str) {
  if @current.take() is some(row) { show(@bars.finish(row.job, "{row.label}: {how}")) }
}

// Prints a line of its own, above the bar.
pub fn Progress.say(edit self, message: Str) { show("{@bars.clear()}{message}\n") }

// The sort has to go on even if nobody can see it, as when the terminal has closed.
fn show(text: Str) {
  if not text.is_empty() { _ = Stderr.write(text) }
}
