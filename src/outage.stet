// Decides how long a write that keeps failing is tried, and what the user is told meanwhile.
import io

pub const retry_interval = 1s

// Errors are waited out for this long. A full disk is waited for without limit, since one that
// copies on write can be too full even to overwrite, and someone can mend that.
pub const patience = 2m

const room_warning =
  "The disk is too full to overwrite the file. Free some space, and the sort will"
    + " go on. Killing it now would lose records"

const error_warning =
  "A write failed. The sort is trying again for two minutes, and killing it" + " would lose records"

// The failures of one write so far.
pub type Outage { patience_left: Duration, was_full: Bool = false, had_error: Bool = false }

pub fn Outage.new(limit: Duration) -> Outage { Outage { patience_left: limit } }

pub fn Outage.gives_up_at(self, failure: io.Error) -> Bool {
  failure.reason is not :full and @patience_left <= 0s
}

// Counts a try that failed after this long. Returns a warning, if it's the first of its kind.
pub fn Outage.add(edit self, failure: io.Error, took: Duration) -> Text? {
  if failure.reason is :full {
    return if replace(edit @was_full, true) { none } else { room_warning }
  }

  @patience_left -= took + retry_interval
  if replace(edit @had_error, true) { none } else { error_warning }
}

test "only errors use up the patience, and each kind of failure is warned of once" {
  (full, error) = (io.error("records", :full), io.error("records", :other))
  var outage = Outage(3s)
  expect outage.add(full, 1h) == room_warning
  expect outage.add(error, 1s) == error_warning
  expect outage.add(full, 1h) is none and not outage.gives_up_at(error)
  expect outage.add(error, 0s) is none and outage.gives_up_at(error)
  expect not outage.gives_up_at(full)
}
