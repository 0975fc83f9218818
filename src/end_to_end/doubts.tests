// Which lifts are doubted and held, and what the office's decisions do to them.
import server/scenarios { CommandResult, Peers, checkpoint, run_command, write_file }
import /src/main { decided_bill, decided_preview, with_tool }
import /src/samples { bin_header, lift_header }
import ./days { decide, write_doubtful_day, write_rows }
import ./servers { Servers, calls_since }

with scenarios
with Peers = Servers()

test "without the option, nothing is doubted" {
  with_tool(() => {
    write_doubtful_day()
    expect run_command("preview schedule.csv lifts.csv") == CommandResult {
      stdout: """
        lift_id,bin_id,customer,status,detail
        T7-101,1,bakery,paid,
        T7-102,1,bakery,overage,
        T7-103,3,garage,paid,
        T7-104,3,garage,overage,
        T7-105,3,garage,overage,
        T7-106,,,flagged,the tag isn't on the schedule

        """,
      stderr: "binlift: 6 lifts, 2 paid, 1 flagged, 3 overage\n",
    }
  })
}

test "a doubtful overage is held, as is one that an earlier doubt caused, and the rest are billed" {
  with_tool(() => {
    write_doubtful_day()
    decide([])
    preview = run_command(decided_preview)
    expect preview == CommandResult {
      exit_code: 1,
      stdout: """
        lift_id,bin_id,customer,status,detail
        T7-101,1,bakery,paid,no tag
        T7-102,1,bakery,held,earlier doubt
        T7-103,3,garage,paid,
        T7-104,3,garage,held,repeat
        T7-105,3,garage,overage,
        T7-106,,,flagged,the tag isn't on the schedule

        """,
      stderr: "binlift: 6 lifts, 2 paid, 1 flagged, 1 overage, 2 held\n",
    }

    since = checkpoint()
    run = run_command(decided_bill)
    expect run.exit_code == 1 and run.stdout == preview.stdout.replace(",overage,", ",billed,")
    expect Peers.charges == [("T7-105", "garage")]
    expect calls_since(since).size == 3

    decide(["T7-101,count,1,", "T7-104,count,3,"])
    expect run_command(decided_bill).exit_code == 0
    expect Peers.charges[1..] == [("T7-102", "bakery"), ("T7-104", "garage")]
  })
}

test "a repeat is up to 30 seconds after its own bin's last lift, even a void or counted one" {
  with_tool(() => {
    write_rows("schedule.csv", bin_header, ["1,bakery,E201,0,0,1", "2,bakery,E202,2000,0,0"])
    write_rows("lifts.csv", lift_header, [
      "A1,2027-01-04T06:00:00Z,0,0,E201",
      "A2,2027-01-04T06:00:30Z,0,0,E201",
      "A3,2027-01-04T06:01:00.001Z,0,0,E201",
      "A4,2027-01-04T06:01:05Z,2000,0,E202",
      "A5,2027-01-04T06:10:00Z,9000,0,E202",
      "A6,2027-01-04T06:10:00Z,2000,0,E202",
      "A7,2027-01-04T06:10:05Z,2000,0,",
      "A8,2027-01-04T06:10:10Z,2000,0,E202",
    ])
    decide(["A1,void,,", "A5,count,2,", "A8,count,2,"])
    preview = run_command(decided_preview)
    expect preview.exit_code == 1 and preview.stdout == """
      lift_id,bin_id,customer,status,detail
      A1,1,bakery,void,
      A2,1,bakery,paid,repeat
      A3,1,bakery,held,earlier doubt
      A4,2,bakery,overage,
      A5,2,bakery,overage,
      A6,2,bakery,held,repeat
      A7,2,bakery,held,no tag
      A8,2,bakery,overage,

      """
  })
}

test "a counted lift goes to the bin that's named, and a void one to nobody" {
  with_tool(() => {
    write_doubtful_day()
    write_file(
      "decisions.csv",
      """
        lift_id,decision,bin_id,refunded,status,detail,time,tag,customer,distance_cm
        T7-101,count,2,,paid,no tag,2027-01-04T06:00:00.000Z,,bakery,50
        T7-102,,1,,held,earlier doubt,2027-01-04T06:01:00.000Z,E201,bakery,0
        T7-104,Void,3,,held,repeat,2027-01-04T06:05:06.000Z,E203,garage,14
        T7-106,COUNT,3,,flagged,the tag isn't on the schedule,2027-01-04T06:09:00.000Z,F900,garage,1000

        """,
    )
    preview = run_command(decided_preview)
    expect preview == CommandResult {
      stdout: """
        lift_id,bin_id,customer,status,detail
        T7-101,2,florist,paid,
        T7-102,1,bakery,paid,
        T7-103,3,garage,paid,
        T7-104,3,garage,void,
        T7-105,3,garage,overage,
        T7-106,3,garage,overage,

        """,
      stderr: "binlift: 6 lifts, 3 paid, 1 void, 2 overage\n",
    }

    since = checkpoint()
    run = run_command(decided_bill)
    expect run.exit_code == 0 and run.stdout == preview.stdout.replace(",overage,", ",billed,")
    expect Peers.charges == [("T7-105", "garage"), ("T7-106", "garage")]
    expect since.outgoing_calls("GET").all(call => not call.contains("T7-104"))
  })
}
