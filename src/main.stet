// sprinklers [FILE] [--attempts N] [--summary]
//
// Plans the night that a job file describes, and prints the timetable.
import cli
import io
import sprinklers { Verdict }
import system
import ./job
import ./report

// Plans a night of sprinkler runs from a JSON file, or from standard input.
data Options {
  file: cli.File?,
  attempts: sprinklers.Attempts = sprinklers.default_attempts,  // try up to N timetables
  summary: Bool,  // print only the minutes that each zone asked for and gets
}

Options is cli.Cli { file as "FILE", attempts as "--attempts N" }

const bad_input = 2
const output_lost = 4

table exit_code(verdict: Verdict) -> u8 {
  :complete      => 0
  :undecided     => 1
  :impossible(_) => 3
}

fn complain(code: u8, message: Str) -> u8 {
  io.report(code, "sprinklers: {system.unquoted_line(message)}")
}

fn main() -> u8 {
  options = cli.read<Options>("sprinklers") catch e { return cli.report(e) }
  night = job.read(io.reader_or_stdin(options.file?.path()).read_all()) catch e {
    return complain(bad_input, "{e}")
  }

  plan = sprinklers.plan(night.site, night.window, options.attempts)
  text = if options.summary { report.summary(night, plan) } else { report.report(night, plan) }
  io.with_stdout(add => add(text)) catch e {
    return complain(output_lost, "the timetable is incomplete: {e}")
  }

  exit_code(plan.verdict)
}
