// Runs one simulation or script, prints it and audits it. Exits with 1 if a rule was broken, with 2
// for a wrong option or script, and with 3 if output was lost.
import io
import system
import ./audit
import ./command_line { ScriptOptions }
import ./history { Run }
import ./rehearsal { Rehearsal }
import ./report
import ./script { Mistake }
import ./simulator
import ./transcript { Transcript }
import ./workload { Source }

// What a job leaves to be printed and audited. With `only`, just that service's lines are printed.
type Record = simulated(Run, only: Source?) | rehearsed(Transcript)

fn main() -> u8 {
  job = command_line.read_job() catch e {
    if e.reason is :help {
      return print(e.help.map(line => "{line}\n").join(""), status: 0)
    }

    complain("{e} (see --help)")
    return 2
  }

  print_and_audit(match job {
    :simulate(settings) => :simulated(simulator.run(settings), settings.service)
    :rehearse(options) => :rehearsed(rehearse(options) else return 2)
  })
}

// If the script is wrong or can't be read, it says why and returns none.
fn rehearse(options: ScriptOptions) -> Transcript? {
  var rehearsal = Rehearsal.new(options.layout())
  io.reader_or_stdin(options.script.path()).each_line(line => rehearsal.take_line(line)) catch e {
    match e {
      Mistake(mistake) =>
        complain("line {rehearsal.line_number()}: {system.unquoted_line(mistake.message)}")
      io.Error(reason) => complain("can't read the script: {reason}")
    }

    return none
  }

  rehearsal.into_transcript()
}

// Returns the exit status.
fn print_and_audit(record: Record) -> u8 {
  violations = match record {
    :simulated(run, _) => audit.random_run_violations(run)
    :rehearsed(transcript) => audit.script_violations(transcript)
  }

  // These come first, so that they're told even if the report can't be.
  for violation in violations {
    message = match record {
      :simulated(_, _) => violation.message()
      :rehearsed(transcript) => violation.message(transcript.names)
    }

    complain(system.unquoted_line(message))
  }

  verdict = "Broken rules: {violations.size}.\n"
  output = match record {
    :simulated(run, none) => report.whole_run(run) + verdict
    :simulated(run, some(source)) => report.one_service(run, source.name)
    :rehearsed(transcript) => report.scripted_run(transcript) + verdict
  }

  print(output, status: if violations.is_empty() { 0 } else { 1 })
}

// Returns `status`, or 3 if the output was lost.
fn print(output: Str, status: u8) -> u8 {
  io.write_stdout(output) catch e {
    complain("output was lost: {e}")
    return 3
  }

  status
}

fn complain(message: LogLine) { Log.line("sharedlog: {message}") }
