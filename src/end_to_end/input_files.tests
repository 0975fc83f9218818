// How the schedule, the uploads and the decisions are read, and what gets them refused.
import server/scenarios { CommandResult, Peers, run_command, write_file }
import /src/main { decided_preview, expect_refusal, expect_report, with_tool }
import /src/samples { bin_header, lift_header }
import ./days { decide, example_lifts, example_schedule, write_doubtful_day, write_rows }
import ./servers { Servers }

with scenarios
with Peers = Servers()

test "several uploads are counted together, and a repeated one only once" {
  with_tool(() => {
    write_file("other.csv", "{lift_header}T8-1,2027-01-07T05:00:00Z,400,0,E202\n")
    run = run_command("preview schedule.csv lifts.csv other.csv lifts.csv")
    expect run.stderr == "binlift: 6 lifts, 2 paid, 1 flagged, 3 overage\n"
    expect run.stdout.contains("T8-1,2,florist,paid,\n")
    expect run.stdout.contains("T7-102,2,florist,overage,\n")
  })
}

test "the order of the uploads and of their rows makes no difference" {
  with_tool(() => {
    rows = example_lifts.utf8_lossy().lines()[1..].reversed()
    write_file("late.csv", "{lift_header}{rows[..3].join("\n")}")
    write_file("early.csv", "{lift_header}{rows[2..].join("\n")}")
    write_file("idle.csv", lift_header)
    uploads = each("late.csv idle.csv early.csv", "early.csv late.csv idle.csv")
    expect run_command("preview schedule.csv {uploads}")
      == run_command("preview schedule.csv lifts.csv")
  })
}

test "an upload that repeats another's lift with one change is refused" {
  with_tool(() => {
    write_rows("schedule.csv", bin_header, ["1,ann,A,0,0,0"])
    write_rows("early.csv", lift_header, [
      "L1,2027-01-07T06:00:00Z,0,0,A",
      "L2,2027-01-07T06:05:00Z,0,0,A",
    ])
    write_rows("late.csv", lift_header, [
      "L1,2027-01-07T06:00:00Z,0,0,A",
      "L2,2027-01-07T06:05:00Z,1,0,A",
    ])
    expect_refusal("schedule.csv early.csv late.csv", "two different lifts have the id L2")
  })
}

test "bad input is refused with the reason, and no report" {
  with_tool(() => {
    write_file("clash.csv", "{lift_header}T7-101,2027-01-07T05:00:00Z,400,0,E202\n")
    write_file("twice.csv", example_schedule.replace("2,florist", "1,florist"))
    write_file("bad.csv", "{lift_header}T8-1,2027-01-07T05:00:00Z,east,0,\n")
    command = each("preview", "worksheet", "bill --ledger ledger")
    for (files, message) in [
      ("none.csv lifts.csv", "none.csv: no such file or folder"),
      ("twice.csv lifts.csv", "twice.csv: bin 1 is listed twice"),
      ("schedule.csv lifts.csv clash.csv", "two different lifts have the id T7-101"),
      ("schedule.csv bad.csv", "bad.csv: x_cm: must be a whole number, on line 2"),
    ] {
      expect run_command("{command} {files}")
        == CommandResult { exit_code: 2, stderr: "binlift: {message}\n" }
    }

    expect Peers.photographed.is_empty()
  })
}

test "decisions that a spreadsheet saved are read, whatever their ids look like" {
  with_tool(() => {
    write_rows("schedule.csv", bin_header, ["1,ann,A,0,0,0", "2,=B1,B,9000,0,0"])
    write_rows("lifts.csv", lift_header, [
      "-L1,2027-01-07T06:00:00Z,0,0,A",
      "007,2027-01-07T06:02:00Z,0,0,A",
      "L3,2027-01-07T06:05:00Z,9000,0,B",
    ])
    write_file(
      "decisions.csv",
      "\u{feff}lift_id,decision,bin_id,refunded\r\n'-L1, void ,,\r\n,,,\r\n007,,2,\r\n",
    )
    expect_report(decided_preview, 0, [
      `"'-L1","1","ann","void",""`,
      "007,1,ann,overage,",
      `"L3","2","'=B1","overage",""`,
    ])
  })
}

test "a lift can't be in the decisions twice, even with the same ruling" {
  with_tool(() => {
    write_rows("schedule.csv", bin_header, ["1,ann,A,0,0,0"])
    write_rows("lifts.csv", lift_header, ["L1,2027-01-07T06:00:00Z,0,0,A"])
    decide(["L1,void,,", "L1,void,,"])
    expect_refusal(
      "schedule.csv lifts.csv --decisions decisions.csv",
      `decisions.csv: lift "L1" is listed twice`,
    )
  })
}

test "bad decisions stop the run, and name the lift" {
  with_tool(() => {
    write_doubtful_day()
    files = "schedule.csv lifts.csv --decisions decisions.csv"
    expect_refusal(files, "decisions.csv: no such file or folder")

    decide(["T7-104,void,,", "T7-106,count,4,"])
    expect_refusal(
      files,
      `decisions.csv: lift "T7-106" is counted against bin "4", which isn't on the schedule`,
    )

    decide(["T7-104,void,,", "T7-140,void,,"])
    expect_refusal(files, `decisions.csv: lift "T7-140" isn't in the uploads`)
  })
}

// One of the customer's two bins is lifted twice, and the other is skipped.
const one_bin_twice: [Str] = [
  "T7-101,2027-01-04T06:00:00Z,0,0,E201",
  "T7-102,2027-01-04T06:05:00Z,0,0,E201",
]

test "a name that's typed in two cases is refused, so that it can't cause a charge" {
  with_tool(() => {
    write_rows("schedule.csv", bin_header, ["1,Bakery,E201,0,0,1", "2,bakery,E202,2000,0,1"])
    write_rows("lifts.csv", lift_header, one_bin_twice)
    expect_refusal(
      "schedule.csv lifts.csv",
      `schedule.csv: one customer is spelled "Bakery" for bin 1 and "bakery" for bin 2`,
    )
  })
}

test "two spellings of an accented name are refused, even if neither has a lift" {
  with_tool(() => {
    write_rows("schedule.csv", bin_header, [
      "1,CAFÉ Roma,E201,0,0,1",
      "2,florist,E202,2000,0,1",
      "3, cafe\u{301} Roma ,E203,4000,0,1",
    ])
    write_rows("lifts.csv", lift_header, ["T7-101,2027-01-04T06:00:00Z,2000,0,E202"])
    expect_refusal(
      "schedule.csv lifts.csv",
      "schedule.csv: one customer is spelled \"CAFÉ Roma\" for bin 1"
        + " and \"cafe\u{301} Roma\" for bin 3",
    )
  })
}

test "names that are the same once trimmed are one customer" {
  with_tool(() => {
    write_rows("schedule.csv", bin_header, ["1,Bakery,E201,0,0,1", "2, Bakery\u{a0},E202,2000,0,1"])
    write_rows("lifts.csv", lift_header, one_bin_twice)
    expect run_command("preview schedule.csv lifts.csv") == CommandResult {
      stdout: """
        lift_id,bin_id,customer,status,detail
        T7-101,1,Bakery,paid,
        T7-102,1,Bakery,paid,

        """,
      stderr: "binlift: 2 lifts, 2 paid\n",
    }
  })
}
