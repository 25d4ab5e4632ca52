// Why the command stopped. Each of its steps fails with one of these, which main reports.

pub table Problem | exit_code: u8 {
  server          | 1
  bad_input       | 2
  not_saved       | 3
}

pub data Failure { problem: Problem, message: LogLine }

pub fn bad_input(take message: LogLine) -> Failure { Failure { problem: :bad_input, message } }
