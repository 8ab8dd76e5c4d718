// busplan FILE [--only PART]
//
// Plans the replacement buses for the day that FILE describes, and prints the plan.
import cli
import io
import system
import ./booklet { Part, print_out }
import ./input
import ./plan { plan_day }
import ./summary

// Plans buses around a closed stretch of railway.
data Options {
  file: cli.File,  // the day's trains, travelers, roads and buses, as JSON
  only: Part?,     // print just this part
}

Options is cli.Cli { file as "FILE", only as "--only" }

// Prints the message on standard error, with any control characters escaped, and returns the code.
fn report(exit_code: u8, message: Str) -> u8 {
  io.report(exit_code, "busplan: {system.unquoted_line(message)}")
}

pub fn main() -> u8 {
  options = cli.read<Options>("busplan") catch e { return cli.report(e) }
  source = io.read_text(options.file.path()) catch e { return report(2, "{e}") }
  day = input.read_day(source) catch e { return report(2, e.message) }
  if options.only == :shifts and day.shift_rules is none {
    return report(2, "--only shifts needs a file that has shifts")
  }

  plan = plan_day(day)
  io.with_stdout(add => add(print_out(plan, options.only))) catch e {
    return report(3, "the output is incomplete: {e}")
  }

  if summary.warning(plan) is some(warning) { report(1, warning) } else { 0 }
}
