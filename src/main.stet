// binlift preview SCHEDULE LIFTS...
// binlift worksheet SCHEDULE LIFTS...
// binlift bill SCHEDULE LIFTS... --ledger FOLDER
//
// Matches the trucks' lifts against the day's schedule, and bills the overages. PHOTO_URL and
// BILLING_URL say where the two servers are, and PHOTO_TOKEN and BILLING_TOKEN are their tokens.
import cli
import client
import io
import system
import unicode
import web
import ./admission { PartlySaved }
import ./billing { Billing, BillingServer, RequestsPerSecond }
import ./decisions { Decisions }
import ./input
import ./input_files { CannotStart }
import ./ledger { Ledger, LedgerError, LedgerFolder }
import ./photos { PhotoServer, Photos }
import ./reconcile { Finding }
import ./report { Line, Outcome }
import ./schedule { Schedule, Tolerance }
import ./settle
import ./worksheet

// Every charge and ledger entry goes through `settle_all`, so its claims cover the whole program.
claim never uses Billing except [settle.settle_all]
claim never uses Ledger except [settle.settle_all]
claim never uses files except [files.read, LedgerFolder.open, admission.admit, settle.settle_all]
claim never uses network except [connect, settle.settle_all]
claim before settle.settle_all { settle.settle_all never called }

// Nothing is billed until the ledger has let the run in, knowing its findings and whether it has
// decisions.
claim before settle.settle_all(findings, _, _) {
  last admission.admit(_, admitted, has_decisions) returned _
    and admitted == findings
    and any cli.read<Options> returned options { has_decisions == (options.decisions is not none) }
}

// No server is called until every void is on disk, whoever's it is.
claim before settle.settle_all(findings, _, _) {
  every finding in findings {
    if finding.verdict is :void(_) {
      any admission.save_voids(_, saved) returned _ { saved.has(finding.lift.id) }
    }
  }
}

// Nobody is charged for a lift that was once void, unless the office has counted it.
claim before Billing.submit(charge, _, _) {
  last admission.read_voids returned known
    and if known.has(charge.lift_id) {
      any read_findings returned found {
        any finding in found.findings {
          finding.lift.id == charge.lift_id and finding.ruling.decision is :count(_)
        }
      }
    }
}

// What's billed is the findings as they were read.
claim before settle.settle_all(findings, _, _) {
  any read_findings returned found { findings == found.findings }
}

// Without `--customer`, the report has a line for each finding, with the outcome that billing gave
// it.
claim before report.to_csv(lines) {
  any cli.read<Options> returned options {
    if options.customer is none {
      any read_findings returned found { lines.map(line => line.finding) == found.findings }
        and every settle.settle_all returned settled { lines == settled }
    }
  }
}

// With it, the report has just those of the lines that concern the customer.
claim before report.to_csv(lines) {
  any cli.read<Options> returned options {
    every settle.settle_all returned settled {
      lines == settled.filter(line => line.concerns(options.customer_name()))
    }
  }
}

claim before report.to_csv(lines) {
  any cli.read<Options> returned options {
    if options.command is :preview(_, _) {
      any read_findings returned found {
        lines
          == found.findings
            .map(finding => Line { finding, outcome: report.unbilled(finding) })
            .filter(line => line.concerns(options.customer_name()))
      }
    }
  }
}

// Each option reaches the code that obeys it, whichever command is run.
claim before reconcile.reconcile(_, _, tolerance, _, _) {
  any cli.read<Options> returned options { tolerance == options.tolerance }
}

claim before reconcile.reconcile(_, _, _, decided, _) {
  any cli.read<Options> returned options {
    if options.decisions is none {
      decided.is_empty()
    } else {
      last decisions.parse returned read and identical(read, decided)
    }
  }
}

claim before reconcile.reconcile(_, _, _, _, looks_for_doubts) {
  any cli.read<Options> returned options {
    looks_for_doubts == (options.decisions is not none or options.command is :worksheet(_, _))
  }
}

claim before BillingServer.new(_, rate) {
  any cli.read<Options> returned options {
    options.command is :bill(_, _, given) and rate == given.rate
  }
}

claim before settle.settle_all(_, patience, _) {
  any cli.read<Options> returned options {
    options.command is :bill(_, _, given) and patience == given.patience
  }
}

claim before settle.settle_all(_, _, customer) {
  any cli.read<Options> returned options { customer == options.customer_name() }
}

claim before worksheet.to_csv(_, _, customer) {
  any cli.read<Options> returned options { customer == options.customer_name() }
}

// Matches lifts against the day's scheduled bins, and bills the overages.
data Options {
  tolerance: Tolerance = 500,  // how far from a bin a lift may be, in centimetres
  decisions: cli.File?,        // apply the office's decisions, and hold the overages left in doubt
  customer: cli.AnyText?,      // work on just this customer's lifts
  command: Command,
}

fn Options.customer_name(self) -> Text? {
  // Not even a blank name makes it a run for everyone.
  claim (result is none) == (@customer is none)

  unicode.trim((try @customer).text())
}

type Command =
  | preview(schedule: cli.File, lifts: Uploads)            // show the overages, and bill nothing
  | worksheet(schedule: cli.File, lifts: Uploads)          // list the lifts to rule on
  | bill(schedule: cli.File, lifts: Uploads, BillOptions)  // bill the overages

data BillOptions {
  ledger: cli.File,               // the folder that records what has been billed
  rate: RequestsPerSecond = 10,   // the most requests a second to send to the billing server
  patience: settle.Patience = 5,  // stop calling once a server has failed for N overages in a row
}

type Uploads = List<cli.File> where it.size > 0

Options is cli.Cli {
  tolerance as "--tolerance CM",
  decisions as "--decisions FILE",
  customer as "--customer NAME",
  command as "COMMAND"
}

BillOptions is cli.Cli {
  ledger as "--ledger FOLDER", rate as "--rate N", patience as "--patience N"
}

fn check_customer(day: Schedule, name: Str) {
  if not day.bins.any(bin => bin.customer == name) {
    fail CannotStart { message: "no customer on the schedule is spelled \"{name}\"" }
  }
}

data Reconciled { day: Schedule, findings: List<Finding> }

fn read_findings(
  schedule_file: cli.File,
  uploads: Uploads,
  options: Options,
  looks_for_doubts: Bool,
) -> Reconciled {
  // Each of the uploads' lifts has a finding, in the same order, and there are no others.
  claim if succeeds {
    last input_files.read_lifts(files) returned ordered
      and identical(files, uploads)
      and result.findings.map(finding => finding.lift) == ordered
  }

  claim if succeeds and options.decisions is none {
    every finding in result.findings { finding.verdict is not :void(_) }
  }

  // A customer who's named is on the schedule.
  claim if succeeds and options.customer_name() is some(name) {
    any bin in result.day.bins { bin.customer == name }
  }

  // The verdicts are `reconcile`'s, for the schedule that was read.
  claim if succeeds {
    last reconcile.reconcile returned findings and findings == result.findings
  }

  claim before reconcile.reconcile(day, _, _, _, _) {
    any input.parse_schedule returned parsed { parsed.bins == day.bins }
      and every decisions.parse(_, bins, _) returned _ { bins == day.bins }
  }

  day = input_files.read_schedule(schedule_file)
  ordered = input_files.read_lifts(uploads)
  decided = match options.decisions {
    some(file) => input_files.read_decisions(file, day.bins, ordered)
    none => Decisions()
  }

  if options.customer_name() is some(name) { check_customer(day, name) }

  // A run for one customer still counts the whole day, so that it gives the same verdicts.
  findings = reconcile.reconcile(day, ordered, options.tolerance, decided, looks_for_doubts)
  Reconciled { day, findings }
}

fn connect(rate: RequestsPerSecond) -> (PhotoServer, BillingServer) {
  photo_api = web.from_env(url: "PHOTO_URL", bearer: "PHOTO_TOKEN")
  billing_api = web.from_env(url: "BILLING_URL", bearer: "BILLING_TOKEN")
  (PhotoServer(photo_api), BillingServer(billing_api, rate))
}

fn bill(
  findings: [Finding],
  customer: Str?,
  options: BillOptions,
  has_decisions: Bool,
) -> List<Line> {
  (photo_server, billing_server) = connect(options.rate) catch e {
    fail CannotStart { message: "{e}" }
  }

  book = LedgerFolder.open(options.ledger.path()) catch e {
    fail CannotStart { message: e.message }
  }

  admission.admit(book, findings, has_decisions) catch e {
    match e {
      LedgerError(refusal) => fail CannotStart { message: refusal.message }
      // It isn't safe to bill, and it's too late to say that the ledger is unchanged.
      PartlySaved(trouble) => return findings.map(finding => Line {
        finding,
        outcome: Outcome { status: :ledger_failed, detail: trouble.message },
      })
    }
  }

  // The pool is quiet because the report already says what went wrong with each call.
  with Http = client.new_pool(quiet: true) {
    with Photos = photo_server, Billing = billing_server, Ledger = book {
      settle.settle_all(findings, options.patience, customer)
    }
  }
}

// `text` is what a command prints, and `lines` are what its summary counts. `left_open` has the
// lifts that a `bill` for one customer doesn't list, though they need attention.
data Output { text: Text, lines: List<Line>, exit_code: u8, left_open: List<Line> = [] }

fn report_output(take lines: List<Line>) -> Output {
  is_open = lines.any(line => line.outcome.status.is_open)
  Output { text: report.to_csv(lines), lines, exit_code: if is_open { 1 } else { 0 } }
}

fn run(options: Options) -> Output {
  claim if succeeds and options.command is not :worksheet(_, _) {
    last report.to_csv(lines) returned text and lines == result.lines and text == result.text
  }

  // Only `bill` calls a server or touches the ledger.
  claim if options.command is not :bill(_, _, _) { bill never called }

  customer = options.customer_name()
  has_decisions = options.decisions is not none
  match options.command {
    :preview(schedule_file, uploads) => {
      found = read_findings(schedule_file, uploads, options, looks_for_doubts: has_decisions)
      report_output(report.for_customer(report.unbilled_lines(found.findings), customer))
    }
    :worksheet(schedule_file, uploads) => {
      Reconciled { day, findings } =
        read_findings(schedule_file, uploads, options, looks_for_doubts: true)
      text = worksheet.to_csv(day, findings, customer)
      lines = report.for_customer(report.unbilled_lines(findings), customer)
      Output { text, lines, exit_code: 0 }  // Held lifts are what a worksheet is for.
    }
    :bill(schedule_file, uploads, bill_options) => {
      found = read_findings(schedule_file, uploads, options, looks_for_doubts: has_decisions)
      lines = bill(found.findings, customer, bill_options, has_decisions)
      left_open = lines.filter(line => line.outcome.status.is_open and not line.concerns(customer))
      Output { ..report_output(report.for_customer(lines, customer)), left_open }
    }
  }
}

fn finish(exit_code: u8, message: Str) -> u8 {
  io.report(exit_code, "binlift: {system.unquoted_line(message)}")
}

fn main() -> u8 {
  // A run that got started always writes a report, and the exit code says how it went.
  claim after run(given) returned output {
    if io.write_stdout failed _ {
      result == 3
    } else {
      io.write_stdout returned _
        and result == match given.command {
          :worksheet(_, _) => 0
          else => if output.lines.any(line => line.outcome.status.is_open) { 1 } else { 0 }
        }
    }
  }

  // A run that couldn't start has sent nothing, and wasn't let into the ledger.
  claim if run failed _ { result == 2 and settle.settle_all never called }
  claim if result == 2 {
    not admission.admit returned _ and not admission.admit failed PartlySaved(_)
  }

  options = cli.read<Options>("binlift", reject_repeats: true) catch e { return cli.report(e) }
  output = run(options) catch e { return finish(2, e.message) }
  io.write_stdout(output.text) catch e {
    return finish(3, "the report is incomplete: {e.unquoted()}")
  }

  if not output.left_open.is_empty() {
    io.print_error("binlift: left for a run without --customer: {report.summary(output.left_open)}")
  }

  finish(output.exit_code, report.summary(output.lines))
}
