// A run never counts lifts that are 24 hours or more apart against one schedule.
import server/scenarios { CommandResult, Peers, run_command, write_file }
import /src/main { expect_refusal, with_tool }
import /src/samples { lift_header }
import ./days { decide, write_rows }
import ./servers { Servers }

with scenarios
with Peers = Servers()

test "two days' uploads are refused, so that the second day's paid lifts aren't billed" {
  with_tool(() => {
    write_rows("monday.csv", lift_header, [
      "T7-101,2027-01-04T06:00:00Z,0,0,E201",
      "T7-102,2027-01-04T06:05:00Z,400,0,E202",
    ])
    write_rows("tuesday.csv", lift_header, [
      "T7-201,2027-01-05T05:58:00Z,0,0,E201",
      "T7-202,2027-01-05T06:04:00Z,400,0,E202",
    ])
    write_file("idle.csv", lift_header)
    uploads = each("monday.csv tuesday.csv", "idle.csv tuesday.csv idle.csv monday.csv tuesday.csv")
    expect_refusal(
      "schedule.csv {uploads}",
      "the lifts are 24 hours or more apart, from T7-101 at 2027-01-04T06:00:00.000Z in monday.csv"
        + " to T7-202 at 2027-01-05T06:04:00.000Z in tuesday.csv",
    )
  })
}

test "lifts that are exactly 24 hours apart are refused, whatever their time zones" {
  with_tool(() => {
    write_rows("lifts.csv", lift_header, [
      "T7-202,2027-01-05T05:00:00-01:00,400,0,E202",
      "T7-101,2027-01-04T06:00:00Z,0,0,E201",
    ])
    expect_refusal(
      "schedule.csv lifts.csv",
      "the lifts are 24 hours or more apart, from T7-101 at 2027-01-04T06:00:00.000Z in lifts.csv"
        + " to T7-202 at 2027-01-05T06:00:00.000Z in lifts.csv",
    )
  })
}

test "a lift that would be flagged counts toward the 24 hours too" {
  with_tool(() => {
    write_rows("lifts.csv", lift_header, [
      "T7-101,2027-01-04T06:00:00Z,0,0,E201",
      "T7-099,2026-12-28T06:00:00Z,9000,9000,",
      "T7-102,2027-01-04T06:05:00Z,400,0,E202",
    ])
    expect_refusal(
      "schedule.csv lifts.csv",
      "the lifts are 24 hours or more apart, from T7-099 at 2026-12-28T06:00:00.000Z in lifts.csv"
        + " to T7-102 at 2027-01-04T06:05:00.000Z in lifts.csv",
    )
  })
}

test "a void lift counts toward the 24 hours too" {
  with_tool(() => {
    write_rows("lifts.csv", lift_header, [
      "T7-101,2027-01-04T06:00:00Z,0,0,E201",
      "T7-201,2027-01-05T06:00:00Z,0,0,E201",
    ])
    decide(["T7-201,void,,"])
    expect_refusal(
      "schedule.csv lifts.csv --decisions decisions.csv",
      "the lifts are 24 hours or more apart, from T7-101 at 2027-01-04T06:00:00.000Z in lifts.csv"
        + " to T7-201 at 2027-01-05T06:00:00.000Z in lifts.csv",
    )
  })
}

test "a night shift may cross midnight, and last until just short of 24 hours" {
  with_tool(() => {
    write_rows("night.csv", lift_header, [
      "T7-102,2027-01-05T{each("23:59:59", "23:59:59.999999")}+02:00,400,0,E202",
      "T7-101,2027-01-04T22:00:00Z,0,0,E201",
      "T7-103,2027-01-05T00:30:00Z,0,0,E201",
    ])
    write_file("idle.csv", lift_header)
    expect run_command("preview schedule.csv night.csv idle.csv") == CommandResult {
      stdout: """
        lift_id,bin_id,customer,status,detail
        T7-101,1,bakery,paid,
        T7-103,1,bakery,overage,
        T7-102,2,florist,paid,

        """,
      stderr: "binlift: 3 lifts, 2 paid, 1 overage\n",
    }

    expect run_command("preview schedule.csv idle.csv").stderr == "binlift: 0 lifts\n"
  })
}
