// Runs one simulation, prints it and audits it. Exits with 1 if a rule was broken, with 2 for a
// wrong option, and with 3 if output was lost.
import cli
import io
import system
import ./audit
import ./report
import ./settings { Settings }
import ./simulator { Run }
import ./workload { Source }

fn main() -> u8 {
  // `cli.read` would print the help itself, and choose the exit status if that was lost.
  arguments = Env.args()
  options = cli.parse<Settings>("sharedlog", arguments.map(argument => argument[..])) catch e {
    if e.reason is :help {
      return print(e.help.map(line => "{line}\n").join(""), status: 0)
    }

    return io.report(2, "sharedlog: {e} (see --help)")
  }

  print_and_audit(simulator.run(options), options.service)
}

// Returns the exit status.
fn print_and_audit(run: Run, service: Source?) -> u8 {
  violations = audit.violations(run)

  // These come first, so that they're told even if the report can't be.
  for violation in violations {
    Log.line("sharedlog: {system.unquoted_line(violation.message())}")
  }

  output = match service {
    some(source) => report.one_service(run, source.name)
    none => report.whole_run(run) + "Broken rules: {violations.size}.\n"
  }

  print(output, status: if violations.is_empty() { 0 } else { 1 })
}

// Returns `status`, or 3 if the output was lost.
fn print(output: Str, status: u8) -> u8 {
  io.write_stdout(output) catch e { return io.report(3, "sharedlog: output was lost: {e}") }
  status
}
