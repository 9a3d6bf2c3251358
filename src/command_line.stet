// Works out from the command line which of the program's two jobs to do.
import cli
import ./log { Count, Layout }
import ./settings { Settings }

const defaults = Settings {}

pub type Job = simulate(Settings) | rehearse(ScriptOptions)

// All that may be given with a script.
pub data ScriptOptions {
  script: cli.FileOrDash,
  chains: Count = defaults.chains,
  chain_length: Count = defaults.chain_length,
}

pub ScriptOptions is cli.Cli { script as "--script FILE" }

pub fn ScriptOptions.layout(self) -> Layout { Layout { chains: @chains, length: @chain_length } }

// Fails if the command line is wrong, or asks for help.
pub fn read_job() -> Job {
  // Settings has every option, so it gives the help and checks each value. `cli.read` would print
  // the help itself, and choose the exit status if that was lost.
  arguments = Env.args()
  settings = cli.parse<Settings>("sharedlog", arguments.map(argument => argument[..]))
  if settings.script is none { return :simulate(settings) }

  // Settings can't tell an option that was left out from one that was given its default. So a
  // script takes all its options from a narrower type, to which any other is unknown.
  options = cli.given<ScriptOptions>() catch e {
    if e.reason is not :unknown_option { fail e }
    fail cli.invalid("sharedlog", "{e.name} can't go with --script")
  }

  :rehearse(options)
}
