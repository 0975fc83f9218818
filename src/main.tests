// These tests run the real main on a simulated machine, with the files of README.md's example.
import server/scenarios {
  CommandResult, Peers, checkpoint, main_host, peer_address, read_file, run_command, start_command,
  wait, write_file,
}
import ./end_to_end/days {
  decide, example_lifts, example_schedule, write_rows, write_shared_day, write_two_overages,
}
import ./end_to_end/servers { Servers, calls_since, expect_no_calls }
import ./samples { decision_header, lift_header }

with scenarios
with Peers = Servers()

pub const bill_command = "bill schedule.csv lifts.csv --ledger ledger"
pub const decided_preview = "preview schedule.csv lifts.csv --decisions decisions.csv"
pub const decided_bill = "{bill_command} --decisions decisions.csv"

pub const report_header = "lift_id,bin_id,customer,status,detail\n"

pub const sheet_header =
  "lift_id,decision,bin_id,refunded,status,detail,time,tag,customer,distance_cm\n"

pub const needs_decisions = CommandResult {
  exit_code: 2,
  stderr: "binlift: this ledger has been used with --decisions, so it needs them\n",
}

pub const were_void =
  "an earlier bill had these lifts as void, so the decisions have to void or count each one"

pub fn with_tool(scene: fn()) {
  variables: [Str] = [
    "PHOTO_URL={peer_address("photos")}",
    "PHOTO_TOKEN=photos-token",
    "BILLING_URL={peer_address("billing")}",
    "BILLING_TOKEN=billing-token",
  ]
  files: [(Str, [u8])] = [
    ("schedule.csv", example_schedule),
    ("lifts.csv", example_lifts),
    ("ledger/.keep", ""),
    ("other-ledger/.keep", ""),
  ]
  scenarios.run(main, autostart: false, settings: variables, files: files, scene)
}

pub fn ledger_files() -> Map<Text, List<u8>> {
  var files = main_host().edit_disk(disk => copy disk.files)
  files.retain((path, _) => path.contains("ledger/"))
  expect not files.is_empty()
  files
}

pub fn expect_report(command: Str, exit_code: Int, rows: [Str]) {
  run = run_command(command)
  expect run.stdout == report_header + rows.map(row => "{row}\n").join("")
  expect run.exit_code == exit_code
}

// The worksheet is this, and so is the one that it gives when it's passed back. Nobody is called.
pub fn expect_worksheet(options: Str, decisions_option: Str, expected: Str) {
  since = checkpoint()
  first = run_command("worksheet schedule.csv lifts.csv {options} {decisions_option}")
  expect first.exit_code == 0 and first.stdout == expected

  write_file("sheet.csv", first.stdout)
  expect run_command("worksheet schedule.csv lifts.csv {options} --decisions sheet.csv") == first
  expect_no_calls(since)
}

// Every command stops with this message and no report. They send nothing and record nothing.
pub fn expect_refusal(files: Str, message: Str) {
  since = checkpoint()
  for command in ["preview", "worksheet", "bill --ledger ledger"] {
    expect run_command("{command} {files}")
      == CommandResult { exit_code: 2, stderr: "binlift: {message}\n" }
  }

  expect_no_calls(since)
  expect scenarios.count_files_containing(`"charge"`) == 0
}

pub fn expect_a_retry_to_finish() {
  expect run_command(bill_command).exit_code == 0
  expect Peers.charges.sorted() == [("T7-103", "bakery"), ("T7-105", "garage")]
}

test "a preview gives every lift's verdict" {
  with_tool(() => {
    expect run_command("preview schedule.csv lifts.csv") == CommandResult {
      stdout: """
        lift_id,bin_id,customer,status,detail
        T7-101,1,bakery,paid,
        T7-102,2,florist,paid,
        T7-103,1,bakery,overage,
        T7-104,,,flagged,no tag was read and no bin is near
        T7-105,3,garage,overage,

        """,
      stderr: "binlift: 5 lifts, 2 paid, 1 flagged, 2 overage\n",
    }
  })
}

test "a customer's name can't break the report, or run as a formula in a spreadsheet" {
  with_tool(() => {
    write_file("schedule.csv", example_schedule.replace("garage", `"=A1, ""B"""`))
    expect run_command("preview schedule.csv lifts.csv").stdout
      .ends_with(`"T7-105","3","'=A1, ""B""","overage",""` + "\n")
  })
}

test "a run whose report can't be written exits with 3, and its charges aren't repeated" {
  with_tool(() => {
    run = start_command(
      each("preview schedule.csv lifts.csv", "worksheet schedule.csv lifts.csv", bill_command)
    )
    run.close_output()
    expect run.wait_for_exit(1m) == 3
    expect run.stderr().starts_with("binlift: the report is incomplete: ")
    expect_a_retry_to_finish()
  })
}

test "a run with no ledger or no token doesn't start" {
  with_tool(() => {
    expect run_command("bill schedule.csv lifts.csv --ledger ledgre").exit_code == 2
    run = run_command("BILLING_TOKEN= {bill_command}")
    expect run.exit_code == 2 and run.stderr.contains("BILLING_TOKEN")
    expect Peers.photographed.is_empty()
  })
}

test "a preview for one customer lists just their lifts, and its exit code goes by those" {
  with_tool(() => {
    write_shared_day()
    expect run_command("preview schedule.csv lifts.csv --customer bakery") == CommandResult {
      stdout: report_header
        + "T7-101,1,bakery,paid,\nT7-105,4,bakery,paid,\n"
        + "T7-106,1,bakery,overage,\n",
      stderr: "binlift: 3 lifts, 2 paid, 1 overage\n",
    }

    expect_report("preview schedule.csv lifts.csv --customer garage", 0, [])

    decide([])
    for name in [" Cole, Sons ", "\u{a0}Cole, Sons\t"] {
      expect_report("{decided_preview} --customer '{name}'", 0, [`T7-104,3,"Cole, Sons",paid,`])
    }

    expect_report("{decided_preview} --customer florist", 1, [
      "T7-102,2,florist,paid,",
      "T7-103,2,florist,held,repeat",
    ])

    decide(["T7-105,void,,", "T7-107,count,4,"])
    expect_report("{decided_preview} --customer bakery", 0, [
      "T7-101,1,bakery,paid,",
      "T7-105,4,bakery,void,",
      "T7-106,1,bakery,paid,",
      "T7-107,4,bakery,overage,",
    ])
  })
}

test "a customer has to be spelled as in the schedule, or the ledger isn't touched" {
  with_tool(() => {
    write_shared_day()
    decide([])
    before = ledger_files()
    name = each("Bakery", "bake", "Cole,Sons", "-x", "", " ")
    expect_refusal(
      "schedule.csv lifts.csv --decisions decisions.csv --customer '{name}'",
      "no customer on the schedule is spelled \"{name.trim()}\"",
    )
    expect ledger_files() == before
  })
}

test "bad input is refused whoever it concerns" {
  with_tool(() => {
    write_shared_day()
    decide(["T7-103,count,9,"])
    expect_refusal(
      "schedule.csv lifts.csv --decisions decisions.csv --customer bakery",
      `decisions.csv: lift "T7-103" is counted against bin "9", which isn't on the schedule`,
    )

    write_rows("clash.csv", lift_header, ["T7-102,2027-01-04T06:01:01Z,2000,0,E202"])
    expect_refusal(
      "schedule.csv lifts.csv clash.csv --customer bakery",
      "two different lifts have the id T7-102",
    )
  })
}

test "a bill for one customer calls nobody for the others, and says that it has left them" {
  with_tool(() => {
    since = checkpoint()
    expect run_command("{bill_command} --customer garage") == CommandResult {
      stdout: "{report_header}T7-105,3,garage,billed,\n",
      stderr: "binlift: left for a run without --customer: 1 lift, 1 not_billed\n"
        + "binlift: 1 lift, 1 billed\n",
    }

    expect Peers.charges == [("T7-105", "garage")]
    expect calls_since(since).size == 3

    expect_a_retry_to_finish()
    expect run_command("{bill_command} --customer garage").stderr
      == "binlift: 1 lift, 1 already_billed\n"
  })
}

test "a customer's bill lists their old charges, whoever those lifts show now" {
  with_tool(() => {
    write_shared_day()
    expect run_command(bill_command).stderr.ends_with(", 2 billed\n")

    since = checkpoint()
    old_charge = "was billed to florist for bin 2 at 2027-01-04T06:01:10.000Z"
    for (mark, status, exit_code) in [("", "review", 1), ("yes", "refunded", 0)] {
      decide(["T7-103,count,5,{mark}"])
      moved = "T7-103,5,garage,{status},{old_charge}"
      expect_report("{decided_bill} --customer florist", exit_code, [
        "T7-102,2,florist,paid,",
        moved,
      ])
      expect_report("{decided_bill} --customer garage", exit_code, [moved])
      expect_report("{decided_bill} --customer 'Cole, Sons'", 0, [`T7-104,3,"Cole, Sons",paid,`])
    }

    expect_no_calls(since)
    expect run_command("{bill_command} --customer florist") == needs_decisions
  })
}

test "a damaged entry is listed for the customer that its lift shows, and counted for any other" {
  with_tool(() => {
    expect_a_retry_to_finish()
    write_file("ledger/T7-103.json", "")
    expect run_command("{bill_command} --customer garage") == CommandResult {
      stdout: "{report_header}T7-105,3,garage,already_billed,\n",
      stderr: "binlift: left for a run without --customer: 1 lift, 1 ledger_failed\n"
        + "binlift: 1 lift, 1 already_billed\n",
    }

    own = run_command("{bill_command} --customer bakery")
    expect own.exit_code == 1 and own.stdout.contains("\nT7-103,1,bakery,ledger_failed,")
  })
}

test "wherever a bill for one customer is cut off, nobody else is charged" {
  with_tool(() => {
    _ = simulate(() => run_command("{bill_command} --customer garage"))
    wait(48h)
    expect not Peers.photographed.has("T7-103") and read_file("ledger/T7-103.json") is none
    expect Peers.charges.all(((_, customer)) => customer == "garage")
    expect_a_retry_to_finish()
  })
}

test "an option that's given twice is refused by name, and nobody is billed" {
  with_tool(() => {
    write_two_overages()
    write_rows("ann.csv", decision_header, ["L1,void,,"])
    write_rows("bob.csv", decision_header, ["L2,void,,"])
    before = ledger_files()
    (option, one, other) = each(
      ("--decisions", "ann.csv", "bob.csv"),
      ("--customer", "ann", "bob"),
      ("--tolerance", "200", "500"),
      ("--ledger", "ledger", "other-ledger"),
      ("--rate", "1", "10"),
      ("--patience", "1", "5"),
    )
    is_for_all = option is "--decisions" | "--customer" | "--tolerance"
    bill_name = if option == "--ledger" { "bill" } else { "bill --ledger ledger" }
    for name in [bill_name, "preview", "worksheet"] {
      if name != bill_name and not is_for_all { continue }

      command = "{name} schedule.csv lifts.csv"
      var ways: List<Text> = [
        "{command} {option} {one} {option} {other}",
        "{command} {option} {one} {option}={one}",
      ]
      if is_for_all { ways.push("{option}={one} {command} {option} {other}") }
      for way in ways {
        run = run_command(way)
        expect Peers.charges == [] and ledger_files() == before
        expect run.exit_code == 2 and run.stdout == ""
        expect run.stderr.contains("{option} was given twice")
      }
    }
  })
}

test "each option can be given once, and an upload twice" {
  with_tool(() => {
    write_two_overages()
    decide(["L1,void,,"])
    expect_report(
      "{each("preview", "bill --ledger ledger --rate 5 --patience 5")} schedule.csv lifts.csv"
        + " lifts.csv --tolerance 200 --decisions decisions.csv --customer ann",
      0,
      ["L1,1,ann,void,"],
    )
  })
}
