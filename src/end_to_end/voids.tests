// A lift that a bill has had as void is charged for only if the office counts it.
import tasks
import server/scenarios {
  CommandResult, Peers, checkpoint, main_host, power_loss, run_command, write_file,
}
import /src/main {
  bill_command, decided_bill, decided_preview, expect_report, ledger_files, were_void, with_tool,
}
import /src/samples { decision_header, lift_header }
import ./days { decide, write_rows, write_two_overages }
import ./servers { Servers, expect_no_calls }

with scenarios
with Peers = Servers()

fn lost_voids(lift_ids: Str) -> CommandResult {
  CommandResult { exit_code: 2, stderr: "binlift: {were_void}: {lift_ids}\n" }
}

test "a void isn't lost when two worksheets are out at once" {
  with_tool(() => {
    write_two_overages()
    anns = run_command("worksheet schedule.csv lifts.csv --customer ann").stdout + "L1,void,,,,,,,,"
    bobs = run_command("worksheet schedule.csv lifts.csv --customer bob").stdout + "L2,void,,,,,,,,"
    write_file("decisions.csv", anns)
    expect_report("{decided_bill} --customer ann", 0, ["L1,1,ann,void,"])

    write_file("decisions.csv", bobs)
    before = ledger_files()
    runs = [run_command("{decided_bill} --customer bob"), run_command(decided_bill)]
    expect Peers.charges == []
    expect runs == [lost_voids("L1"), lost_voids("L1")] and ledger_files() == before

    write_file("decisions.csv", "{bobs}\nL1,void,,,,,,,,")
    expect_report(decided_bill, 0, ["L1,1,ann,void,", "L2,2,bob,void,"])
  })
}

test "a fresh worksheet that's saved over the decisions gets no void lift billed" {
  with_tool(() => {
    write_two_overages()
    decide(["L1,void,,", "L2,void,,"])
    expect_report("{decided_bill} --customer ann", 0, ["L1,1,ann,void,"])

    write_file("decisions.csv", run_command("worksheet schedule.csv lifts.csv").stdout)
    run = run_command(decided_bill)
    expect Peers.charges == [] and run == lost_voids("L1, L2")

    // A preview doesn't read the ledger.
    expect_report(decided_preview, 0, ["L1,1,ann,overage,", "L2,2,bob,overage,"])

    decide(["L1,count,1,", "L2,void,,"])
    expect_report(decided_bill, 0, ["L1,1,ann,billed,", "L2,2,bob,void,"])
  })
}

test "nothing is sent if the voids can't be saved" {
  with_tool(() => {
    write_two_overages()
    decide(["L1,void,,"])

    // needs-decisions.txt takes the first two syncs.
    main_host().edit_disk(disk => { disk.syncs_before_failure = each(2, 3) })
    since = checkpoint()
    run = run_command(decided_bill)
    expect run.exit_code == 1 and run.stderr == "binlift: 2 lifts, 2 ledger_failed\n"
    expect run.stdout.contains("voids.txt") and since.outgoing_calls("GET").is_empty()
  })
}

test "of two bills at once whose decisions differ, neither loses the other's void" {
  with_tool(() => {
    write_two_overages()
    write_rows("ann.csv", decision_header, ["L1,void,,"])
    write_rows("bob.csv", decision_header, ["L2,void,,"])
    commands = ["ann", "bob"].map(name => "{bill_command} --decisions {name}.csv --customer {name}")
    runs = simulate(only: [], () => tasks.map_index(2, n => run_command(commands[n])))
    expect runs.map(run => run.exit_code).sorted() == [0, 2]

    decide([])
    expect run_command(decided_bill) == lost_voids(if runs[0].exit_code == 0 { "L1" } else { "L2" })
    expect Peers.charges.is_empty()
  })
}

test "wherever a bill is cut off, its voids are remembered if it called a server or showed one" {
  with_tool(() => {
    write_two_overages()
    write_rows("early.csv", lift_header, ["L0,2027-01-06T06:00:00Z,0,0,A"])
    early_bill = "bill schedule.csv early.csv --ledger ledger --decisions decisions.csv"
    has_earlier_void = each(false, true)
    if has_earlier_void {
      decide(["L0,void,,"])
      expect_report(early_bill, 0, ["L0,1,ann,void,"])
    }

    decide(["L1,void,,"])
    (since, before) = (checkpoint(), ledger_files())
    run = simulate(() => run_command(decided_bill))
    if run.exit_code == 2 {
      // A disk that fails a save can also refuse to remove its scratch file, which no run reads.
      var files = ledger_files()
      files.retain((path, _) => not path.ends_with(".saving~"))
      expect files == before
    }

    power_loss()

    decide([])
    if not since.outgoing_calls("GET").is_empty() or run.stdout.contains(",void,") {
      expect run_command(decided_bill) == lost_voids("L1")
    }

    if has_earlier_void { expect run_command(early_bill) == lost_voids("L0") }
  })
}

// What one `bill` is told of a lift.
table Told          | cells: Str? = none {
  not_uploaded      | _
  no_row            | _
  blank             | ",1,"
  refunded          | ",,yes"
  void              | "void,,"
  void_and_refunded | "void,,yes"
  counted           | "count,1,"
}

table Whom | option: Str {
  everyone | ""
  ann      | "--customer ann"
  bob      | "--customer bob"
}

data DrawnBill { told: [Told; 3], whom: Whom, has_decisions: Bool }
type DrawnBills = List<DrawnBill> where it.size <= 5

// Ann's overage, Bob's, and a lift that matches no bin.
const drawn_lifts: [(Str, Str)] = [("L1", "0,0,A"), ("L2", "9000,0,B"), ("L3", "4000,0,")]

fn DrawnBill.run(self) -> CommandResult {
  var upload = "{lift_header}", rows = "{decision_header}"
  for at, (id, reading) in drawn_lifts {
    if @told[at] is :not_uploaded { continue }
    upload.add("{id},2027-01-07T06:0{at}:00Z,{reading}\n")
    if @told[at].cells is some(cells) { rows.add("{id},{cells}\n") }
  }

  write_file("lifts.csv", upload)
  write_file("decisions.csv", rows)
  run_command("{if @has_decisions { decided_bill } else { bill_command }} {@whom.option}")
}

fn DrawnBill.lifts_where(self, is_wanted: fn(Told) -> Bool) -> List<Text> {
  var ids = List<Text>()
  for at, (id, _) in drawn_lifts {
    if @told[at] is :not_uploaded { continue }
    if is_wanted(if @has_decisions { @told[at] } else { :no_row }) { ids.push(id) }
  }

  ids
}

test "whatever later bills are told, a lift that was void is charged for only if it's counted" (
  bills: DrawnBills,
) {
  with_tool(() => {
    write_two_overages()
    var ever_void = Set<Text>(), has_had_decisions = false
    for drawn in bills {
      voids = drawn.lifts_where(told => told is :void | :void_and_refunded)
      counted = drawn.lifts_where(told => told is :counted)
      lost = drawn
        .lifts_where(told => told is :no_row | :blank | :refunded)
        .filter(id => ever_void.has(id))

      (since, before, charged) = (checkpoint(), ledger_files(), Peers.charges.size)
      run = drawn.run()
      if run.exit_code != 2 { ever_void.extend(voids) }
      for (id, _) in Peers.charges[charged..] { expect not ever_void.has(id) or counted.has(id) }

      // It's refused just when it has to be, and then it says which lifts, and does nothing.
      expect (run.exit_code == 2)
        == (not lost.is_empty() or (has_had_decisions and not drawn.has_decisions))
      expect lost.is_empty() or run.stderr.ends_with(": {lost.join(", ")}\n")
      if run.exit_code == 2 {
        expect_no_calls(since)
        expect ledger_files() == before
      } else if drawn.has_decisions {
        has_had_decisions = true
      }

      power_loss()
    }
  })
}
