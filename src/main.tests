// Runs the real main on a simulated machine, which starts with the files of README.md's example.
// The tests here are of the command line, the report and the exit codes. Each other rule has its
// file in end_to_end/, which uses these helpers.
import server/scenarios {
  CommandResult, Peers, checkpoint, main_host, peer_address, run_command, start_command, write_file,
}
import ./end_to_end/days { decide, example_lifts, example_schedule, write_rows, write_two_overages }
import ./end_to_end/servers { Servers, expect_no_calls }
import ./samples { decision_header }

with scenarios
with Peers = Servers()

pub const bill_command = "bill schedule.csv lifts.csv --ledger ledger"
pub const decided_preview = "preview schedule.csv lifts.csv --decisions decisions.csv"
pub const decided_bill = "{bill_command} --decisions decisions.csv"

pub const report_header = "lift_id,bin_id,customer,status,detail\n"

pub const sheet_header =
  "lift_id,decision,bin_id,refunded,status,detail,time,tag,customer,distance_cm\n"

pub const needs_decisions = CommandResult {
  exit_code: 2,
  stderr: "binlift: this ledger has been used with --decisions, so it needs them\n",
}

pub const were_void =
  "an earlier bill had these lifts as void, so the decisions have to void or count each one"

pub fn with_tool(scene: fn()) {
  variables: [Str] = [
    "PHOTO_URL={peer_address("photos")}",
    "PHOTO_TOKEN=photos-token",
    "BILLING_URL={peer_address("billing")}",
    "BILLING_TOKEN=billing-token",
  ]
  files: [(Str, [u8])] = [
    ("schedule.csv", example_schedule),
    ("lifts.csv", example_lifts),
    ("ledger/.keep", ""),
    ("other-ledger/.keep", ""),
  ]
  scenarios.run(main, autostart: false, settings: variables, files: files, scene)
}

pub fn ledger_files() -> Map<Text, List<u8>> {
  var files = main_host().edit_disk(disk => copy disk.files)
  files.retain((path, _) => path.contains("ledger/"))
  expect not files.is_empty()
  files
}

pub fn expect_report(command: Str, exit_code: Int, rows: [Str]) {
  run = run_command(command)
  expect run.stdout == report_header + rows.map(row => "{row}\n").join("")
  expect run.exit_code == exit_code
}

// The worksheet is this, and so is the one that it gives when it's passed back. Nobody is called.
pub fn expect_worksheet(options: Str, decisions_option: Str, expected: Str) {
  since = checkpoint()
  first = run_command("worksheet schedule.csv lifts.csv {options} {decisions_option}")
  expect first.exit_code == 0 and first.stdout == expected

  write_file("sheet.csv", first.stdout)
  expect run_command("worksheet schedule.csv lifts.csv {options} --decisions sheet.csv") == first
  expect_no_calls(since)
}

// Every command stops with this message and no report. They send nothing and record nothing.
pub fn expect_refusal(files: Str, message: Str) {
  since = checkpoint()
  for command in ["preview", "worksheet", "bill --ledger ledger"] {
    expect run_command("{command} {files}")
      == CommandResult { exit_code: 2, stderr: "binlift: {message}\n" }
  }

  expect_no_calls(since)
  expect scenarios.count_files_containing(`"charge"`) == 0
}

pub fn expect_a_retry_to_finish() {
  expect run_command(bill_command).exit_code == 0
  expect Peers.charges.sorted() == [("T7-103", "bakery"), ("T7-105", "garage")]
}

test "a preview gives every lift's verdict" {
  with_tool(() => {
    expect run_command("preview schedule.csv lifts.csv") == CommandResult {
      stdout: """
        lift_id,bin_id,customer,status,detail
        T7-101,1,bakery,paid,
        T7-102,2,florist,paid,
        T7-103,1,bakery,overage,
        T7-104,,,flagged,no tag was read and no bin is near
        T7-105,3,garage,overage,

        """,
      stderr: "binlift: 5 lifts, 2 paid, 1 flagged, 2 overage\n",
    }
  })
}

test "a customer's name can't break the report, or run as a formula in a spreadsheet" {
  with_tool(() => {
    write_file("schedule.csv", example_schedule.replace("garage", `"=A1, ""B"""`))
    expect run_command("preview schedule.csv lifts.csv").stdout
      .ends_with(`"T7-105","3","'=A1, ""B""","overage",""` + "\n")
  })
}

test "a run whose report can't be written exits with 3, and its charges aren't repeated" {
  with_tool(() => {
    run = start_command(
      each("preview schedule.csv lifts.csv", "worksheet schedule.csv lifts.csv", bill_command)
    )
    run.close_output()
    expect run.wait_for_exit(1m) == 3
    expect run.stderr().starts_with("binlift: the report is incomplete: ")
    expect_a_retry_to_finish()
  })
}

test "a run with no ledger or no token doesn't start" {
  with_tool(() => {
    expect run_command("bill schedule.csv lifts.csv --ledger ledgre").exit_code == 2
    run = run_command("BILLING_TOKEN= {bill_command}")
    expect run.exit_code == 2 and run.stderr.contains("BILLING_TOKEN")
    expect Peers.photographed.is_empty()
  })
}

test "an option that's given twice is refused by name, and nobody is billed" {
  with_tool(() => {
    write_two_overages()
    write_rows("ann.csv", decision_header, ["L1,void,,"])
    write_rows("bob.csv", decision_header, ["L2,void,,"])
    before = ledger_files()
    (option, one, other) = each(
      ("--decisions", "ann.csv", "bob.csv"),
      ("--customer", "ann", "bob"),
      ("--tolerance", "200", "500"),
      ("--ledger", "ledger", "other-ledger"),
      ("--rate", "1", "10"),
      ("--patience", "1", "5"),
    )
    is_for_all = option is "--decisions" | "--customer" | "--tolerance"
    bill_name = if option == "--ledger" { "bill" } else { "bill --ledger ledger" }
    for name in [bill_name, "preview", "worksheet"] {
      if name != bill_name and not is_for_all { continue }

      command = "{name} schedule.csv lifts.csv"
      var ways: List<Text> = [
        "{command} {option} {one} {option} {other}",
        "{command} {option} {one} {option}={one}",
      ]
      if is_for_all { ways.push("{option}={one} {command} {option} {other}") }
      for way in ways {
        run = run_command(way)
        expect Peers.charges == [] and ledger_files() == before
        expect run.exit_code == 2 and run.stdout == ""
        expect run.stderr.contains("{option} was given twice")
      }
    }
  })
}

test "each option can be given once, and an upload twice" {
  with_tool(() => {
    write_two_overages()
    decide(["L1,void,,"])
    expect_report(
      "{each("preview", "bill --ledger ledger --rate 5 --patience 5")} schedule.csv lifts.csv"
        + " lifts.csv --tolerance 200 --decisions decisions.csv --customer ann",
      0,
      ["L1,1,ann,void,"],
    )
  })
}
