// Runs one simulation or script, prints it and audits it. Exits with 1 if a rule was broken, with 2
// for a wrong option or script, and with 3 if output was lost.
import cli
import io
import system
import ./audit { Violation }
import ./history { Run }
import ./log { Layout }
import ./names { Names }
import ./rehearsal { Rehearsal }
import ./report
import ./script { Mistake }
import ./settings { ScriptOptions, Settings }
import ./simulator
import ./transcript { Transcript }
import ./workload { Source }

fn main() -> u8 {
  // `cli.read` would print the help itself, and choose the exit status if that was lost.
  arguments = Env.args()
  options = cli.parse<Settings>("sharedlog", arguments.map(argument => argument[..])) catch e {
    if e.reason is :help {
      return print(e.help.map(line => "{line}\n").join(""), status: 0)
    }

    return io.report(2, "sharedlog: {e} (see --help)")
  }

  if options.script is not none {
    return rehearse(Layout { chains: options.chains, length: options.chain_length })
  }

  print_and_audit(simulator.run(options), options.service)
}

// Returns the exit status.
fn rehearse(layout: Layout) -> u8 {
  options = cli.given<ScriptOptions>() catch e {
    if e.reason is :unknown_option {
      return io.report(2, "sharedlog: {e.name} can't go with --script (see --help)")
    }

    return io.report(2, "sharedlog: {e} (see --help)")
  }

  var rehearsal = Rehearsal.new(layout)
  io.reader_or_stdin(options.script.path()).each_line(line => rehearsal.take_line(line)) catch e {
    return match e {
      Mistake(mistake) => io.report(
        2,
        "sharedlog: line {rehearsal.line_number()}: {system.unquoted_line(mistake.message)}",
      )
      io.Error(reason) => io.report(2, "sharedlog: can't read the script: {reason}")
    }
  }

  print_and_audit_script(rehearsal.into_transcript())
}

// Returns the exit status.
fn print_and_audit(run: Run, service: Source?) -> u8 {
  violations = audit.random_run_violations(run)
  output = match service {
    some(source) => report.one_service(run, source.name)
    none => report.whole_run(run) + verdict(violations)
  }

  conclude(output, violations, :numbers)
}

// Returns the exit status.
fn print_and_audit_script(transcript: Transcript) -> u8 {
  violations = audit.script_violations(transcript)
  conclude(report.scripted_run(transcript) + verdict(violations), violations, transcript.names)
}

fn verdict(violations: [Violation]) -> Text { "Broken rules: {violations.size}.\n" }

// Returns the exit status.
fn conclude(output: Str, violations: [Violation], names: Names) -> u8 {
  // These come first, so that they're told even if the report can't be.
  for violation in violations {
    Log.line("sharedlog: {system.unquoted_line(violation.message(names))}")
  }

  print(output, status: if violations.is_empty() { 0 } else { 1 })
}

// Returns `status`, or 3 if the output was lost.
fn print(output: Str, status: u8) -> u8 {
  io.write_stdout(output) catch e { return io.report(3, "sharedlog: output was lost: {e}") }
  status
}
