// The command: reads a mission, plans it and prints the plan.
import cli
import io
import system
import ./input
import ./json_report
import ./plan { Effort, Plan }
import ./report

// Shares ground antennas among satellites, so that their recorders are emptied before data is lost.
// Reads a mission in JSON from FILE, or from standard input.
data Options {
  file: cli.FileOrDash?,
  json: Bool,  // print the plan as JSON
  // how long to search: twice the number takes twice the time
  effort: Effort = plan.default_effort,
}

Options is cli.Cli { file as "FILE" }

table Failure     | exit_code: u8 {
  missed_commands | 1
  bad_input       | 2
  output_lost     | 3
}

fn Failure.report(self, message: Str) -> u8 {
  io.report(@exit_code, "contact-planner: {system.unquoted_line(message)}")
}

fn main() -> u8 {
  options = cli.read<Options>("contact-planner") catch e { return cli.report(e) }
  source = io.reader_or_stdin(options.file?.path()).read_all() catch e {
    return Failure.bad_input.report("{e}")
  }

  lab = input.read_mission(source) catch e { return Failure.bad_input.report(e.message) }
  chosen = Plan.of(lab, options.effort)
  output = if options.json { json_report.as_json(lab, chosen) } else { report.as_text(lab, chosen) }
  io.with_stdout(add => add(output)) catch e {
    return Failure.output_lost.report("the output is incomplete: {e}")
  }

  if chosen.missed.is_empty() { return 0 }
  count = chosen.missed.size.with_noun("required command", "required commands")
  Failure.missed_commands.report("{count} couldn't be booked")
}
