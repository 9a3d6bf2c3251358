// Runs one simulation, prints it and audits it. Exits with 1 if a rule was broken, with 2 for a
// wrong option, and with 3 if output was lost.
import cli
import io
import system
import ./audit
import ./report
import ./settings { Settings }
import ./simulator

fn main() -> u8 {
  options = cli.read<Settings>("sharedlog") catch e { return cli.report(e) }
  run = simulator.run(options)
  violations = audit.violations(run)

  output = match options.service {
    some(source) => report.one_service(run, source.name)
    none => report.whole_run(run) + "Broken rules: {violations.size}.\n"
  }

  io.with_stdout(print => print(output)) catch e {
    return io.report(3, "sharedlog: output was lost: {e}")
  }

  for violation in violations {
    Log.line("sharedlog: {system.unquoted_line(violation.message())}")
  }

  if violations.is_empty() { 0 } else { 1 }
}
