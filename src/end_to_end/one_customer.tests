// What --customer lists and bills. Its worksheet is in worksheets.tests.
import server/scenarios {
  CommandResult, Peers, checkpoint, read_file, run_command, wait, write_file,
}
import /src/main {
  bill_command, decided_bill, decided_preview, expect_a_retry_to_finish, expect_refusal,
  expect_report, ledger_files, needs_decisions, report_header, with_tool,
}
import /src/samples { bin_header, lift_header }
import ./days { decide, write_rows, write_shared_day }
import ./servers { Servers, calls_since, expect_no_calls }

with scenarios
with Peers = Servers()

test "a preview for one customer lists just their lifts, and its exit code goes by those" {
  with_tool(() => {
    write_shared_day()
    expect run_command("preview schedule.csv lifts.csv --customer bakery") == CommandResult {
      stdout: report_header
        + "T7-101,1,bakery,paid,\nT7-105,4,bakery,paid,\n"
        + "T7-106,1,bakery,overage,\n",
      stderr: "binlift: 3 lifts, 2 paid, 1 overage\n",
    }

    expect_report("preview schedule.csv lifts.csv --customer garage", 0, [])

    decide([])
    for name in [" Cole, Sons ", "\u{a0}Cole, Sons\t"] {
      expect_report("{decided_preview} --customer '{name}'", 0, [`T7-104,3,"Cole, Sons",paid,`])
    }

    expect_report("{decided_preview} --customer florist", 1, [
      "T7-102,2,florist,paid,",
      "T7-103,2,florist,held,repeat",
    ])

    decide(["T7-105,void,,", "T7-107,count,4,"])
    expect_report("{decided_preview} --customer bakery", 0, [
      "T7-101,1,bakery,paid,",
      "T7-105,4,bakery,void,",
      "T7-106,1,bakery,paid,",
      "T7-107,4,bakery,overage,",
    ])
  })
}

test "a customer has to be spelled as in the schedule, or the ledger isn't touched" {
  with_tool(() => {
    write_shared_day()
    decide([])
    before = ledger_files()
    name = each("Bakery", "bake", "Cole,Sons", "-x", "", " ")
    expect_refusal(
      "schedule.csv lifts.csv --decisions decisions.csv --customer '{name}'",
      "no customer on the schedule is spelled \"{name.trim()}\"",
    )
    expect ledger_files() == before
  })
}

test "bad input is refused whoever it concerns" {
  with_tool(() => {
    write_shared_day()
    decide(["T7-103,count,9,"])
    expect_refusal(
      "schedule.csv lifts.csv --decisions decisions.csv --customer bakery",
      `decisions.csv: lift "T7-103" is counted against bin "9", which isn't on the schedule`,
    )

    write_rows("clash.csv", lift_header, ["T7-102,2027-01-04T06:01:01Z,2000,0,E202"])
    expect_refusal(
      "schedule.csv lifts.csv clash.csv --customer bakery",
      "two different lifts have the id T7-102",
    )
  })
}

test "a bill for one customer calls nobody for the others, and says that it has left them" {
  with_tool(() => {
    since = checkpoint()
    expect run_command("{bill_command} --customer garage") == CommandResult {
      stdout: "{report_header}T7-105,3,garage,billed,\n",
      stderr: "binlift: left for a run without --customer: 1 lift, 1 not_billed\n"
        + "binlift: 1 lift, 1 billed\n",
    }

    expect Peers.charges == [("T7-105", "garage")]
    expect calls_since(since).size == 3

    expect_a_retry_to_finish()
    expect run_command("{bill_command} --customer garage").stderr
      == "binlift: 1 lift, 1 already_billed\n"
  })
}

test "a bill for one customer counts the others' held, unconfirmed and review lifts as left" {
  with_tool(() => {
    write_rows("schedule.csv", bin_header, ["1,ann,A,0,0,0", "2,bob,B,9000,0,0"])
    write_rows("lifts.csv", lift_header, [
      "voided-later,2027-01-07T06:00:00Z,9000,0,B",
      "answer-lost,2027-01-07T06:05:00Z,9000,0,B",
      "no-tag,2027-01-07T06:10:00Z,9000,0,",
      "anns,2027-01-07T06:15:00Z,0,0,A",
    ])
    decide([])
    Peers.lose_answers(true)
    expect run_command("{decided_bill} --customer bob").stderr.ends_with("1 held, 2 unconfirmed\n")

    Peers.lose_answers(false)
    decide(["voided-later,void,,"])
    expect run_command("{decided_bill} --customer ann") == CommandResult {
      stdout: "{report_header}anns,1,ann,billed,\n",
      stderr: "binlift: left for a run without --customer: 3 lifts, 1 held, 1 unconfirmed, 1 review\n"
        + "binlift: 1 lift, 1 billed\n",
    }
  })
}

test "a customer's bill lists their old charges, whoever those lifts show now" {
  with_tool(() => {
    write_shared_day()
    expect run_command(bill_command).stderr.ends_with(", 2 billed\n")

    since = checkpoint()
    old_charge = "was billed to florist for bin 2 at 2027-01-04T06:01:10.000Z"
    for (mark, status, exit_code) in [("", "review", 1), ("yes", "refunded", 0)] {
      decide(["T7-103,count,5,{mark}"])
      moved = "T7-103,5,garage,{status},{old_charge}"
      expect_report("{decided_bill} --customer florist", exit_code, [
        "T7-102,2,florist,paid,",
        moved,
      ])
      expect_report("{decided_bill} --customer garage", exit_code, [moved])
      expect_report("{decided_bill} --customer 'Cole, Sons'", 0, [`T7-104,3,"Cole, Sons",paid,`])
    }

    expect_no_calls(since)
    expect run_command("{bill_command} --customer florist") == needs_decisions
  })
}

test "a damaged entry is listed for the customer that its lift shows, and counted for any other" {
  with_tool(() => {
    expect_a_retry_to_finish()
    write_file("ledger/T7-103.json", "")
    expect run_command("{bill_command} --customer garage") == CommandResult {
      stdout: "{report_header}T7-105,3,garage,already_billed,\n",
      stderr: "binlift: left for a run without --customer: 1 lift, 1 ledger_failed\n"
        + "binlift: 1 lift, 1 already_billed\n",
    }

    own = run_command("{bill_command} --customer bakery")
    expect own.exit_code == 1 and own.stdout.contains("\nT7-103,1,bakery,ledger_failed,")
  })
}

test "wherever a bill for one customer is cut off, nobody else is charged" {
  with_tool(() => {
    _ = simulate(() => run_command("{bill_command} --customer garage"))
    wait(48h)
    expect not Peers.photographed.has("T7-103") and read_file("ledger/T7-103.json") is none
    expect Peers.charges.all(((_, customer)) => customer == "garage")
    expect_a_retry_to_finish()
  })
}
