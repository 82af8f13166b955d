// Why a sort or a check didn't finish.
import io
import ./bad_lines { BadLine }

pub type Halt = stopped | bad_line(BadLine) | read_failed(io.Error) | fault(Fault)

// After any other halt, the file has every record exactly once, and is synced.
pub type Fault = write_failed(io.Error) | resized

// If a sort has several reasons to halt, it reports the first of those that rank highest.
pub fn Halt.outranks(self, earlier: Halt?) -> Bool {
  other = earlier else return true
  rank(self) > rank(other)
}

table rank(halt: Halt) -> Int {
  :bad_line(_)                => 0
  :stopped or :read_failed(_) => 1
  :fault(:resized)            => 2
  :fault(:write_failed(_))    => 3
}
