// contacts [SCENARIO] [--seed N]
//
// Exits with 1 for a mistake in the scenario, with 2 for a wrong option or input that can't be
// read, and with 3 if output was lost.
import cli
import io
import system
import ./play { play }
import ./scenario { LineError }

// Syncs simulated address books as a scenario says, and shows each book and every suppressed echo.
data Options {
  scenario: cli.File?,  // read from standard input if it's left out
  seed: Int = 1,        // chooses which messages are lost and when nodes crash
}

Options is cli.Cli { scenario as "SCENARIO" }

fn report_error(exit_code: u8, message: Str) -> u8 {
  io.report(exit_code, "contacts: {system.unquoted_line(message)}")
}

fn read_input(file: cli.File?) -> List<u8> {
  reader = io.reader_or_stdin(file?.path())
  reader.read_all()
}

fn main() -> u8 {
  options = cli.read<Options>("contacts") catch e { return cli.report(e) }
  input = read_input(options.scenario) catch e { return report_error(2, "{e}") }
  text = input.utf8() else return report_error(2, "the scenario isn't UTF-8")
  io.with_stdout(add => play(scenario.parse(text), options.seed, piece => add(piece))) catch e {
    return match e {
      LineError(mistake) => report_error(1, "line {mistake.line}: {mistake.message}")
      io.Error(reason) => report_error(3, "the output is incomplete: {reason}")
    }
  }

  0
}
