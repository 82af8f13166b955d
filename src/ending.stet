// All the ways in which a command can end, and the exit code for each.
import ./check { Verdict }
import ./session { Outcome }

pub type Ending = refused(reason: Text) | previewed | sort(Outcome, records: Size) | check(Verdict)

// A wrong command line exits with 2, before there's a command to end.
pub table Exit   | code: u8 {
  done           | 0
  refused        | 1
  stopped        | 3
  read_failed    | 4
  may_be_damaged | 5
  not_in_order   | 6
  bad_line       | 7
}

// These are README.md's exit codes.
pub spec fn code_for(ending: Ending) -> Int {
  match ending {
    :previewed | :sort(:sorted(_) | :already_sorted(_), _) | :check(:in_order(_, _)) => 0
    :refused(_) | :sort(:unchanged(:fault(_)), _) | :check(:halted(:fault(_))) => 1
    :sort(:unchanged(:stopped) | :halted(:stopped), _) | :check(:halted(:stopped)) => 3
    :sort(:unchanged(:read_failed(_)) | :halted(:read_failed(_)), _) => 4
    :check(:halted(:read_failed(_))) => 4
    :sort(:halted(:fault(_)), _) => 5
    :check(:misplaced(_)) => 6
    :sort(:unchanged(:bad_line(_)) | :halted(:bad_line(_)), _) | :check(:halted(:bad_line(_))) => 7
  }
}

pub fn Ending.exit(self) -> Exit {
  claim result.code == code_for(self)

  match self {
    :refused(_) => :refused
    :previewed | :sort(:sorted(_) | :already_sorted(_), _) | :check(:in_order(_, _)) => :done
    :check(:misplaced(_)) => :not_in_order
    :sort(:unchanged(halt) | :halted(halt), _) | :check(:halted(halt)) => match halt {
      :stopped => :stopped
      :bad_line(_) => :bad_line
      :read_failed(_) => :read_failed
      :fault(_) => if self is :sort(:halted(_), _) { :may_be_damaged } else { :refused }
    }
  }
}
