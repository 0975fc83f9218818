// binlift preview SCHEDULE LIFTS...
//
// Matches the trucks' lifts against the day's schedule, and finds the overages.
import cli
import io
import system
import ./input
import ./lifts { Lift }
import ./reconcile { Finding }
import ./report { Line }
import ./schedule { Tolerance }

// Matches lifts against the day's scheduled bins, and bills the overages.
data Options {
  tolerance: Tolerance = 500,  // how far from a bin a lift may be, in centimetres
  command: Command,
}

type Command =
  | preview(schedule: cli.File, lifts: Uploads)  // show the overages, and bill nothing

type Uploads = List<cli.File> where it.size > 0

Options is cli.Cli { tolerance as "--tolerance CM", command as "COMMAND" }

// A problem that stops the run before it has sent anything.
data CannotStart { message: Text }

fn read_text(file: cli.File) -> Text {
  io.read_text(file.path()) catch e { fail CannotStart { message: e.unquoted() } }
}

fn read_findings(schedule_file: cli.File, uploads: Uploads, tolerance: Tolerance) -> List<Finding> {
  schedule_text = read_text(schedule_file)
  day = input.parse_schedule(schedule_text) catch e {
    fail CannotStart { message: "{schedule_file.path().display()}: {e}" }
  }

  var uploaded = List<Lift>()
  for upload in uploads {
    text = read_text(upload)
    uploaded += input.parse_lifts(text) catch e {
      fail CannotStart { message: "{upload.path().display()}: {e}" }
    }
  }

  ordered = lifts.in_order(uploaded) catch e {
    fail CannotStart { message: "two different lifts have the id {e.id}" }
  }

  reconcile.reconcile(day, ordered, tolerance)
}

fn run(options: Options) -> List<Line> {
  match options.command {
    :preview(schedule_file, uploads) => {
      findings = read_findings(schedule_file, uploads, options.tolerance)
      findings.map(finding => Line { finding, outcome: report.unbilled(finding) })
    }
  }
}

fn finish(exit_code: u8, message: Str) -> u8 {
  io.report(exit_code, "binlift: {system.unquoted_line(message)}")
}

fn main() -> u8 {
  options = cli.read<Options>("binlift") catch e { return cli.report(e) }
  lines = run(options) catch e { return finish(2, e.message) }
  io.write_stdout(report.to_csv(lines)) catch e {
    return finish(3, "the report is incomplete: {e.unquoted()}")
  }

  finish(0, report.summary(lines))
}
