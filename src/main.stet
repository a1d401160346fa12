// The command line. This is the only module that reads or writes anything.
import cli
import io
import printf
import ./checker
import ./fleet { Fleet }
import ./lines { File, Mistake, Unusable }
import ./listing
import ./reader
import ./report { Finding }
import ./rules
import ./setting { Satellite }

// Checks a satellite fleet's telemetry definitions.
data Options { command: Command }

type Command =
  | check(files: Files)  // report unreachable alarms and other faults
  // list a satellite's definitions, with its limits as raw values
  | show(satellite: Text, files: Files)

type Files = List<cli.File> where it.size > 0

Options is cli.Cli { command as "COMMAND" }

table Outcome    | exit_code: u8 {
  clean          | 0
  faults_found   | 1
  unusable_input | 2
  output_lost    | 3
}

fn unusable(message: Str) -> Unusable { Unusable { mistakes: [Mistake { place: none, message }] } }

fn load(files: [cli.File]) -> Fleet {
  reader.read_fleet(files.map(file => {
    text = io.read_text(file.path()) catch e { fail unusable("{e}") }

    File { name: printf.replace_control_chars(file.text()), text }
  }))
}

fn run(command: Command) -> (Text, Outcome) {
  // A check is clean only if all of the definitions were read, and no satellite has any fault.
  claim if succeeds { io.read_text never failed and reader.read_fleet never failed }
  claim if succeeds and command is :check(_) {
    any reader.read_fleet(_) returned fleet {
      (result.1 is :clean) == every finding: Finding { not rules.is_true(fleet, finding) }
    }
  }

  match command {
    :check(files) => {
      fleet = load(files)
      found = checker.check(fleet)
      (found.render(fleet), if found.is_clean() { :clean } else { :faults_found })
    }
    :show(name, files) => {
      fleet = load(files)
      at = fleet.satellites.find(name) else fail unusable("there's no satellite named '{name}'")
      (listing.render(fleet, Satellite(at)), :clean)
    }
  }
}

fn main() -> u8 {
  claim if run called and result == 0 {
    any run(_) returned ran { ran.1 is :clean }
  }

  options = cli.read<Options>("alarms") catch e { return cli.report(e) }
  (text, outcome) = run(options.command) catch failure {
    for mistake in failure.mistakes { io.print_error("alarms: {mistake}") }
    return Outcome.unusable_input.exit_code
  }

  io.with_stdout(add => add(text)) catch e {
    return io.report(Outcome.output_lost.exit_code, "alarms: the output is incomplete: {e}")
  }

  outcome.exit_code
}
