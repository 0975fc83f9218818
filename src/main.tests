// These tests run the real main on a simulated machine, with the files of README.md's example.
import tasks
import server/scenarios {
  CommandResult, Peers, checkpoint, main_host, peer_address, power_loss, read_file, run_command,
  start_command, wait, write_file,
}
import ./end_to_end/days {
  decide, example_lifts, example_schedule, write_doubtful_day, write_rows, write_shared_day,
  write_two_overages,
}
import ./end_to_end/servers { Servers, calls_since, expect_no_calls }
import ./samples { decision_header, lift_header }

with scenarios
with Peers = Servers()

pub const bill_command = "bill schedule.csv lifts.csv --ledger ledger"
pub const decided_preview = "preview schedule.csv lifts.csv --decisions decisions.csv"
pub const decided_bill = "{bill_command} --decisions decisions.csv"

pub const report_header = "lift_id,bin_id,customer,status,detail\n"

pub const sheet_header =
  "lift_id,decision,bin_id,refunded,status,detail,time,tag,customer,distance_cm\n"

pub const needs_decisions = CommandResult {
  exit_code: 2,
  stderr: "binlift: this ledger has been used with --decisions, so it needs them\n",
}

pub const were_void =
  "an earlier bill had these lifts as void, so the decisions have to void or count each one"

pub fn with_tool(scene: fn()) {
  variables: [Str] = [
    "PHOTO_URL={peer_address("photos")}",
    "PHOTO_TOKEN=photos-token",
    "BILLING_URL={peer_address("billing")}",
    "BILLING_TOKEN=billing-token",
  ]
  files: [(Str, [u8])] = [
    ("schedule.csv", example_schedule),
    ("lifts.csv", example_lifts),
    ("ledger/.keep", ""),
    ("other-ledger/.keep", ""),
  ]
  scenarios.run(main, autostart: false, settings: variables, files: files, scene)
}

pub fn ledger_files() -> Map<Text, List<u8>> {
  var files = main_host().edit_disk(disk => copy disk.files)
  files.retain((path, _) => path.contains("ledger/"))
  expect not files.is_empty()
  files
}

pub fn expect_report(command: Str, exit_code: Int, rows: [Str]) {
  run = run_command(command)
  expect run.stdout == report_header + rows.map(row => "{row}\n").join("")
  expect run.exit_code == exit_code
}

// The worksheet is this, and so is the one that it gives when it's passed back. Nobody is called.
pub fn expect_worksheet(options: Str, decisions_option: Str, expected: Str) {
  since = checkpoint()
  first = run_command("worksheet schedule.csv lifts.csv {options} {decisions_option}")
  expect first.exit_code == 0 and first.stdout == expected

  write_file("sheet.csv", first.stdout)
  expect run_command("worksheet schedule.csv lifts.csv {options} --decisions sheet.csv") == first
  expect_no_calls(since)
}

// Every command stops with this message and no report. They send nothing and record nothing.
pub fn expect_refusal(files: Str, message: Str) {
  since = checkpoint()
  for command in ["preview", "worksheet", "bill --ledger ledger"] {
    expect run_command("{command} {files}")
      == CommandResult { exit_code: 2, stderr: "binlift: {message}\n" }
  }

  expect_no_calls(since)
  expect scenarios.count_files_containing(`"charge"`) == 0
}

pub fn expect_a_retry_to_finish() {
  expect run_command(bill_command).exit_code == 0
  expect Peers.charges.sorted() == [("T7-103", "bakery"), ("T7-105", "garage")]
}

test "a preview gives every lift's verdict" {
  with_tool(() => {
    expect run_command("preview schedule.csv lifts.csv") == CommandResult {
      stdout: """
        lift_id,bin_id,customer,status,detail
        T7-101,1,bakery,paid,
        T7-102,2,florist,paid,
        T7-103,1,bakery,overage,
        T7-104,,,flagged,no tag was read and no bin is near
        T7-105,3,garage,overage,

        """,
      stderr: "binlift: 5 lifts, 2 paid, 1 flagged, 2 overage\n",
    }
  })
}

test "a customer's name can't break the report, or run as a formula in a spreadsheet" {
  with_tool(() => {
    write_file("schedule.csv", example_schedule.replace("garage", `"=A1, ""B"""`))
    expect run_command("preview schedule.csv lifts.csv").stdout
      .ends_with(`"T7-105","3","'=A1, ""B""","overage",""` + "\n")
  })
}

test "a run whose report can't be written exits with 3, and its charges aren't repeated" {
  with_tool(() => {
    run = start_command(
      each("preview schedule.csv lifts.csv", "worksheet schedule.csv lifts.csv", bill_command)
    )
    run.close_output()
    expect run.wait_for_exit(1m) == 3
    expect run.stderr().starts_with("binlift: the report is incomplete: ")
    expect_a_retry_to_finish()
  })
}

test "a run with no ledger or no token doesn't start" {
  with_tool(() => {
    expect run_command("bill schedule.csv lifts.csv --ledger ledgre").exit_code == 2
    run = run_command("BILLING_TOKEN= {bill_command}")
    expect run.exit_code == 2 and run.stderr.contains("BILLING_TOKEN")
    expect Peers.photographed.is_empty()
  })
}

test "a ledger that has been used with decisions refuses any day without them" {
  with_tool(() => {
    write_file("idle.csv", lift_header)
    decide([])
    upload = each("lifts.csv", "idle.csv")
    _ = run_command("bill schedule.csv {upload} --ledger ledger --decisions decisions.csv")

    (since, before) = (checkpoint(), ledger_files())
    expect run_command(bill_command) == needs_decisions and ledger_files() == before
    expect_no_calls(since)
    expect run_command("preview schedule.csv lifts.csv").exit_code == 0
  })
}

test "a run with decisions that can't start leaves the ledger as it was" {
  with_tool(() => {
    decide([])
    write_file("bad.csv", "{decision_header}T7-999,void,,")
    before = ledger_files()
    command = each(
      "{bill_command} --decisions bad.csv",
      "{bill_command} --decisions none.csv",
      "{decided_bill} none.csv",
      "{decided_bill} --rate 0",
      "BILLING_TOKEN= {decided_bill}",
      "PHOTO_URL=nowhere {decided_bill}",
    )
    expect run_command(command).exit_code == 2 and ledger_files() == before
    expect_a_retry_to_finish()
  })
}

test "nothing is sent if the ledger's mark can't be saved" {
  with_tool(() => {
    decide([])
    before = ledger_files()

    // The first sync is the file's, and the second is the folder's, once the file has its name.
    (syncs, exit_code) = each((0, 2), (1, 1))
    main_host().edit_disk(disk => { disk.syncs_before_failure = syncs })
    run = run_command(decided_bill)
    expect run.exit_code == exit_code and Peers.photographed.is_empty()
    if exit_code == 2 {
      expect ledger_files() == before
    } else {
      expect run.stderr == "binlift: 5 lifts, 5 ledger_failed\n"
      expect run_command(bill_command) == needs_decisions
    }
  })
}

test "wherever a run with decisions is cut off, a rerun without them bills no held or void lift" {
  with_tool(() => {
    write_doubtful_day()
    decide(["T7-104,void,,"])
    since = checkpoint()
    run = simulate(() => run_command(decided_bill))
    power_loss()

    // A run that was stopped before it marked the ledger has called nobody, and hasn't started.
    if read_file("ledger/needs-decisions.txt") is none {
      expect_no_calls(since)
      expect not run.stdout.contains(",held,")
    } else {
      refusal = needs_decisions.stderr.trim_end()
        + if read_file("ledger/voids.txt") is none { "" } else { "; {were_void}: T7-104" }
      expect run.exit_code != 2
        and run_command(bill_command) == CommandResult { exit_code: 2, stderr: "{refusal}\n" }
    }

    expect run_command(decided_bill).exit_code == 1 and Peers.charges == [("T7-105", "garage")]
  })
}

test "a run without decisions is refused during or after one with them" {
  with_tool(() => {
    write_doubtful_day()
    decide([])
    commands = [decided_bill, bill_command]
    runs = simulate(only: [], () => tasks.map_index(2, n => run_command(commands[n])))
    if runs[1].exit_code == 2 {
      expect runs[0].exit_code == 1 and Peers.charges == [("T7-105", "garage")]
    } else {
      // It had the ledger first, so the other run was kept out or found the day billed.
      expect runs[1].stderr.ends_with(", 3 billed\n") and not runs[0].stdout.contains(",held,")
    }
  })
}

test "a preview for one customer lists just their lifts, and its exit code goes by those" {
  with_tool(() => {
    write_shared_day()
    expect run_command("preview schedule.csv lifts.csv --customer bakery") == CommandResult {
      stdout: report_header
        + "T7-101,1,bakery,paid,\nT7-105,4,bakery,paid,\n"
        + "T7-106,1,bakery,overage,\n",
      stderr: "binlift: 3 lifts, 2 paid, 1 overage\n",
    }

    expect_report("preview schedule.csv lifts.csv --customer garage", 0, [])

    decide([])
    for name in [" Cole, Sons ", "\u{a0}Cole, Sons\t"] {
      expect_report("{decided_preview} --customer '{name}'", 0, [`T7-104,3,"Cole, Sons",paid,`])
    }

    expect_report("{decided_preview} --customer florist", 1, [
      "T7-102,2,florist,paid,",
      "T7-103,2,florist,held,repeat",
    ])

    decide(["T7-105,void,,", "T7-107,count,4,"])
    expect_report("{decided_preview} --customer bakery", 0, [
      "T7-101,1,bakery,paid,",
      "T7-105,4,bakery,void,",
      "T7-106,1,bakery,paid,",
      "T7-107,4,bakery,overage,",
    ])
  })
}

test "a customer has to be spelled as in the schedule, or the ledger isn't touched" {
  with_tool(() => {
    write_shared_day()
    decide([])
    before = ledger_files()
    name = each("Bakery", "bake", "Cole,Sons", "-x", "", " ")
    expect_refusal(
      "schedule.csv lifts.csv --decisions decisions.csv --customer '{name}'",
      "no customer on the schedule is spelled \"{name.trim()}\"",
    )
    expect ledger_files() == before
  })
}

test "bad input is refused whoever it concerns" {
  with_tool(() => {
    write_shared_day()
    decide(["T7-103,count,9,"])
    expect_refusal(
      "schedule.csv lifts.csv --decisions decisions.csv --customer bakery",
      `decisions.csv: lift "T7-103" is counted against bin "9", which isn't on the schedule`,
    )

    write_rows("clash.csv", lift_header, ["T7-102,2027-01-04T06:01:01Z,2000,0,E202"])
    expect_refusal(
      "schedule.csv lifts.csv clash.csv --customer bakery",
      "two different lifts have the id T7-102",
    )
  })
}

test "a bill for one customer calls nobody for the others, and says that it has left them" {
  with_tool(() => {
    since = checkpoint()
    expect run_command("{bill_command} --customer garage") == CommandResult {
      stdout: "{report_header}T7-105,3,garage,billed,\n",
      stderr: "binlift: left for a run without --customer: 1 lift, 1 not_billed\n"
        + "binlift: 1 lift, 1 billed\n",
    }

    expect Peers.charges == [("T7-105", "garage")]
    expect calls_since(since).size == 3

    expect_a_retry_to_finish()
    expect run_command("{bill_command} --customer garage").stderr
      == "binlift: 1 lift, 1 already_billed\n"
  })
}

test "a customer's bill lists their old charges, whoever those lifts show now" {
  with_tool(() => {
    write_shared_day()
    expect run_command(bill_command).stderr.ends_with(", 2 billed\n")

    since = checkpoint()
    old_charge = "was billed to florist for bin 2 at 2027-01-04T06:01:10.000Z"
    for (mark, status, exit_code) in [("", "review", 1), ("yes", "refunded", 0)] {
      decide(["T7-103,count,5,{mark}"])
      moved = "T7-103,5,garage,{status},{old_charge}"
      expect_report("{decided_bill} --customer florist", exit_code, [
        "T7-102,2,florist,paid,",
        moved,
      ])
      expect_report("{decided_bill} --customer garage", exit_code, [moved])
      expect_report("{decided_bill} --customer 'Cole, Sons'", 0, [`T7-104,3,"Cole, Sons",paid,`])
    }

    expect_no_calls(since)
    expect run_command("{bill_command} --customer florist") == needs_decisions
  })
}

test "a damaged entry is listed for the customer that its lift shows, and counted for any other" {
  with_tool(() => {
    expect_a_retry_to_finish()
    write_file("ledger/T7-103.json", "")
    expect run_command("{bill_command} --customer garage") == CommandResult {
      stdout: "{report_header}T7-105,3,garage,already_billed,\n",
      stderr: "binlift: left for a run without --customer: 1 lift, 1 ledger_failed\n"
        + "binlift: 1 lift, 1 already_billed\n",
    }

    own = run_command("{bill_command} --customer bakery")
    expect own.exit_code == 1 and own.stdout.contains("\nT7-103,1,bakery,ledger_failed,")
  })
}

test "if the ledger's mark is half saved, a customer's bill still lists only their lifts" {
  with_tool(() => {
    decide([])
    main_host().edit_disk(disk => { disk.syncs_before_failure = 1 })
    run = run_command("{decided_bill} --customer garage")
    expect run.exit_code == 1 and run.stdout.lines().size == 2 and Peers.photographed.is_empty()
    expect run.stdout.contains("\nT7-105,3,garage,ledger_failed,")
  })
}

test "wherever a bill for one customer is cut off, nobody else is charged" {
  with_tool(() => {
    _ = simulate(() => run_command("{bill_command} --customer garage"))
    wait(48h)
    expect not Peers.photographed.has("T7-103") and read_file("ledger/T7-103.json") is none
    expect Peers.charges.all(((_, customer)) => customer == "garage")
    expect_a_retry_to_finish()
  })
}

fn lost_voids(lift_ids: Str) -> CommandResult {
  CommandResult { exit_code: 2, stderr: "binlift: {were_void}: {lift_ids}\n" }
}

test "a void isn't lost when two worksheets are out at once" {
  with_tool(() => {
    write_two_overages()
    anns = run_command("worksheet schedule.csv lifts.csv --customer ann").stdout + "L1,void,,,,,,,,"
    bobs = run_command("worksheet schedule.csv lifts.csv --customer bob").stdout + "L2,void,,,,,,,,"
    write_file("decisions.csv", anns)
    expect_report("{decided_bill} --customer ann", 0, ["L1,1,ann,void,"])

    write_file("decisions.csv", bobs)
    before = ledger_files()
    runs = [run_command("{decided_bill} --customer bob"), run_command(decided_bill)]
    expect Peers.charges == []
    expect runs == [lost_voids("L1"), lost_voids("L1")] and ledger_files() == before

    write_file("decisions.csv", "{bobs}\nL1,void,,,,,,,,")
    expect_report(decided_bill, 0, ["L1,1,ann,void,", "L2,2,bob,void,"])
  })
}

test "a fresh worksheet that's saved over the decisions gets no void lift billed" {
  with_tool(() => {
    write_two_overages()
    decide(["L1,void,,", "L2,void,,"])
    expect_report("{decided_bill} --customer ann", 0, ["L1,1,ann,void,"])

    write_file("decisions.csv", run_command("worksheet schedule.csv lifts.csv").stdout)
    run = run_command(decided_bill)
    expect Peers.charges == [] and run == lost_voids("L1, L2")

    // A preview doesn't read the ledger.
    expect_report(decided_preview, 0, ["L1,1,ann,overage,", "L2,2,bob,overage,"])

    decide(["L1,count,1,", "L2,void,,"])
    expect_report(decided_bill, 0, ["L1,1,ann,billed,", "L2,2,bob,void,"])
  })
}

// What one `bill` is told of a lift.
table Told          | cells: Str? = none {
  not_uploaded      | _
  no_row            | _
  blank             | ",1,"
  refunded          | ",,yes"
  void              | "void,,"
  void_and_refunded | "void,,yes"
  counted           | "count,1,"
}

table Whom | option: Str {
  everyone | ""
  ann      | "--customer ann"
  bob      | "--customer bob"
}

data DrawnBill { told: [Told; 3], whom: Whom, has_decisions: Bool }
type DrawnBills = List<DrawnBill> where it.size <= 5

// Ann's overage, Bob's, and a lift that matches no bin.
const drawn_lifts: [(Str, Str)] = [("L1", "0,0,A"), ("L2", "9000,0,B"), ("L3", "4000,0,")]

fn DrawnBill.run(self) -> CommandResult {
  var upload = "{lift_header}", rows = "{decision_header}"
  for at, (id, reading) in drawn_lifts {
    if @told[at] is :not_uploaded { continue }
    upload.add("{id},2027-01-07T06:0{at}:00Z,{reading}\n")
    if @told[at].cells is some(cells) { rows.add("{id},{cells}\n") }
  }

  write_file("lifts.csv", upload)
  write_file("decisions.csv", rows)
  run_command("{if @has_decisions { decided_bill } else { bill_command }} {@whom.option}")
}

fn DrawnBill.lifts_where(self, is_wanted: fn(Told) -> Bool) -> List<Text> {
  var ids = List<Text>()
  for at, (id, _) in drawn_lifts {
    if @told[at] is :not_uploaded { continue }
    if is_wanted(if @has_decisions { @told[at] } else { :no_row }) { ids.push(id) }
  }

  ids
}

test "whatever later bills are told, a lift that was void is charged for only if it's counted" (
  bills: DrawnBills,
) {
  with_tool(() => {
    write_two_overages()
    var ever_void = Set<Text>(), is_marked = false
    for drawn in bills {
      voids = drawn.lifts_where(told => told is :void | :void_and_refunded)
      counted = drawn.lifts_where(told => told is :counted)
      lost = drawn
        .lifts_where(told => told is :no_row | :blank | :refunded)
        .filter(id => ever_void.has(id))

      (since, before, charged) = (checkpoint(), ledger_files(), Peers.charges.size)
      run = drawn.run()
      if run.exit_code != 2 { ever_void.extend(voids) }
      for (id, _) in Peers.charges[charged..] { expect not ever_void.has(id) or counted.has(id) }

      // It's refused just when it has to be, and then it says which lifts, and does nothing.
      expect (run.exit_code == 2)
        == (not lost.is_empty() or (is_marked and not drawn.has_decisions))
      expect lost.is_empty() or run.stderr.ends_with(": {lost.join(", ")}\n")
      if run.exit_code == 2 {
        expect_no_calls(since)
        expect ledger_files() == before
      } else if drawn.has_decisions {
        is_marked = true
      }

      power_loss()
    }
  })
}

test "wherever a bill is cut off, its voids are remembered if it called a server or showed one" {
  with_tool(() => {
    write_two_overages()
    write_rows("early.csv", lift_header, ["L0,2027-01-06T06:00:00Z,0,0,A"])
    early_bill = "bill schedule.csv early.csv --ledger ledger --decisions decisions.csv"
    has_earlier_void = each(false, true)
    if has_earlier_void {
      decide(["L0,void,,"])
      expect_report(early_bill, 0, ["L0,1,ann,void,"])
    }

    decide(["L1,void,,"])
    (since, before) = (checkpoint(), ledger_files())
    run = simulate(() => run_command(decided_bill))
    if run.exit_code == 2 {
      // A disk that fails a save can also refuse to remove its scratch file, which no run reads.
      var files = ledger_files()
      files.retain((path, _) => not path.ends_with(".saving~"))
      expect files == before
    }

    power_loss()

    decide([])
    if not since.outgoing_calls("GET").is_empty() or run.stdout.contains(",void,") {
      expect run_command(decided_bill) == lost_voids("L1")
    }

    if has_earlier_void { expect run_command(early_bill) == lost_voids("L0") }
  })
}

test "of two bills at once whose decisions differ, neither loses the other's void" {
  with_tool(() => {
    write_two_overages()
    write_rows("ann.csv", decision_header, ["L1,void,,"])
    write_rows("bob.csv", decision_header, ["L2,void,,"])
    commands = ["ann", "bob"].map(name => "{bill_command} --decisions {name}.csv --customer {name}")
    runs = simulate(only: [], () => tasks.map_index(2, n => run_command(commands[n])))
    expect runs.map(run => run.exit_code).sorted() == [0, 2]

    decide([])
    expect run_command(decided_bill) == lost_voids(if runs[0].exit_code == 0 { "L1" } else { "L2" })
    expect Peers.charges.is_empty()
  })
}

test "nothing is sent if the voids can't be saved" {
  with_tool(() => {
    write_two_overages()
    decide(["L1,void,,"])

    // The mark takes the first two syncs.
    main_host().edit_disk(disk => { disk.syncs_before_failure = each(2, 3) })
    since = checkpoint()
    run = run_command(decided_bill)
    expect run.exit_code == 1 and run.stderr == "binlift: 2 lifts, 2 ledger_failed\n"
    expect run.stdout.contains("voids.txt") and since.outgoing_calls("GET").is_empty()
  })
}

test "an option that's given twice is refused by name, and nobody is billed" {
  with_tool(() => {
    write_two_overages()
    write_rows("ann.csv", decision_header, ["L1,void,,"])
    write_rows("bob.csv", decision_header, ["L2,void,,"])
    before = ledger_files()
    (option, one, other) = each(
      ("--decisions", "ann.csv", "bob.csv"),
      ("--customer", "ann", "bob"),
      ("--tolerance", "200", "500"),
      ("--ledger", "ledger", "other-ledger"),
      ("--rate", "1", "10"),
      ("--patience", "1", "5"),
    )
    is_for_all = option is "--decisions" | "--customer" | "--tolerance"
    bill_name = if option == "--ledger" { "bill" } else { "bill --ledger ledger" }
    for name in [bill_name, "preview", "worksheet"] {
      if name != bill_name and not is_for_all { continue }

      command = "{name} schedule.csv lifts.csv"
      var ways: List<Text> = [
        "{command} {option} {one} {option} {other}",
        "{command} {option} {one} {option}={one}",
      ]
      if is_for_all { ways.push("{option}={one} {command} {option} {other}") }
      for way in ways {
        run = run_command(way)
        expect Peers.charges == [] and ledger_files() == before
        expect run.exit_code == 2 and run.stdout == ""
        expect run.stderr.contains("{option} was given twice")
      }
    }
  })
}

test "each option can be given once, and an upload twice" {
  with_tool(() => {
    write_two_overages()
    decide(["L1,void,,"])
    expect_report(
      "{each("preview", "bill --ledger ledger --rate 5 --patience 5")} schedule.csv lifts.csv"
        + " lifts.csv --tolerance 200 --decisions decisions.csv --customer ann",
      0,
      ["L1,1,ann,void,"],
    )
  })
}
