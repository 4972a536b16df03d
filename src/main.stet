// The command line, and the only module that reads files or prints.
import cli
import io
import printf
import system
import time
import ./audit
import ./library { Library }
import ./notes
import ./report
import ./schedule { Schedule }
import ./sheets { BadSheet, Sheet }
import ./stations { Group }
import ./view { View }

// Audits a radio group's planned music logs.
// Give either command --from DATE, such as --from 2027-01-11, to leave out what's past by then.
data Options { command: Command }

type Command =
  | check(Inputs)  // report what breaks a rule, and exit with 1 if there are any
  | times(Inputs)  // list when each track starts

data Inputs {
  // report from this date (YYYY-MM-DD); earlier rows still count for the rules
  from: StartDate?,
  folder: cli.File,  // holds stations.csv, breaks.csv, library.csv and members.csv
  logs: Logs,        // planned logs, as CSV files
}

type StartDate = time.Date where it.year >= 1, "there is no year 0"
type Logs = List<cli.File> where it.size > 0

Options is cli.Cli { command as "COMMAND" }
Inputs is cli.Cli { from as "--from DATE", folder as "FOLDER", logs as "LOG" }

const exit_findings: u8 = 1
const exit_bad_input: u8 = 2
const exit_output_lost: u8 = 3

fn read_sheet(path: Path, name: Str) -> Sheet { Sheet.decode(name, io.read(path)) }

fn Inputs.sheet(self, name: Str) -> Sheet {
  read_sheet("{@folder.path()}/{name}", "{@folder.text().trim_suffix("/")}/{name}")
}

fn Inputs.schedule(self) -> Schedule {
  group = Group.read(@sheet("stations.csv"), @sheet("breaks.csv"))
  library = Library.read(@sheet("library.csv"), @sheet("members.csv"))
  Schedule.read(group, library, @logs.map(log => read_sheet(log.path(), log.text())))
}

fn Inputs.view(self) -> View { View(@schedule(), @from) }

// Returns what to print, and the exit code.
fn run(command: Command) -> (Text, u8) {
  match command {
    :check(inputs) => {
      view = inputs.view()
      findings = view.findings(audit.findings(view.schedule))
      output = report.findings(view, findings, notes.find(view))
      (output, if findings.is_empty() { 0 } else { exit_findings })
    }
    :times(inputs) => (report.times(inputs.view()), 0)
  }
}

fn refuse(mistake: cli.Error) -> u8 {
  // If the date is forgotten, --from takes the folder, and cli would only say that a file is
  // missing.
  if mistake.reason is :too_few and Env.args().any(argument => argument == "--from") {
    return cli.report(cli.invalid("rotation", "expected --from DATE FOLDER LOG..."))
  }

  cli.report(mistake)
}

fn main() -> u8 {
  options = cli.read<Options>("rotation") catch e { return refuse(e) }
  (output, exit_code) = run(options.command) catch e {
    messages: List<Text> = match e {
      BadSheet(sheet) => sheet.messages()
      io.Error(failure) => [failure.unquoted()]
    }

    for message in messages {
      io.print_error("rotation: {printf.replace_control_chars(message)}")
    }

    return exit_bad_input
  }

  io.with_stdout(print => print(output)) catch e {
    return io.report(exit_output_lost, "rotation: the output is incomplete: {e}")
  }

  exit_code
}
