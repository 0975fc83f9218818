// A day that is corrected after it was billed: charges for review, and refunds.
import server/scenarios { CommandResult, Peers, checkpoint, run_command, write_file }
import /src/main { bill_command, decided_bill, expect_a_retry_to_finish, with_tool }
import /src/samples { lift_header }
import ./days { decide, example_lifts, example_schedule, write_doubtful_day }
import ./servers { Servers, expect_no_calls }

with scenarios
with Peers = Servers()

test "a charge that the corrected schedule doesn't support is reported" {
  with_tool(() => {
    expect_a_retry_to_finish()
    write_file("schedule.csv", example_schedule.replace("2000,0", "2000,1"))
    run = run_command(bill_command)
    expect run.exit_code == 1
      and run.stdout.ends_with(
        "T7-105,3,garage,review,was billed to garage for bin 3 at 2027-01-07T06:30:00.000Z\n"
      )
  })
}

test "a correction bills the new overage, and reports the old charge only while its lift is there" {
  with_tool(() => {
    expect_a_retry_to_finish()

    // The bakery's paid lift and its overage change places.
    write_file("lifts.csv", example_lifts.replace("T06:00:00Z", "T06:03:00Z"))
    corrected = run_command(bill_command)
    expect corrected.exit_code == 1 and corrected.stdout.contains("\nT7-103,1,bakery,review,")
    expect corrected.stdout.contains("\nT7-101,1,bakery,billed,\n")

    write_file("lifts.csv", lift_header)
    since = checkpoint()
    expect run_command(bill_command) == CommandResult {
      stdout: "lift_id,bin_id,customer,status,detail\n",
      stderr: "binlift: 0 lifts\n",
    }

    expect since.outgoing_calls("POST").is_empty() and Peers.charges.size == 3
  })
}

test "a day that was billed without decisions comes up for review until it's marked refunded" {
  with_tool(() => {
    write_doubtful_day()
    expect run_command(bill_command).stderr.ends_with(", 3 billed\n")

    since = checkpoint()
    decide(["T7-104,void,,", "T7-105,count,1,"])
    review = run_command(decided_bill)
    expect review.exit_code == 1 and review.stdout == """
      lift_id,bin_id,customer,status,detail
      T7-101,1,bakery,paid,no tag
      T7-102,1,bakery,review,was billed to bakery for bin 1 at 2027-01-04T06:01:00.000Z
      T7-103,3,garage,paid,
      T7-104,3,garage,review,was billed to garage for bin 3 at 2027-01-04T06:05:06.000Z
      T7-105,1,bakery,review,was billed to garage for bin 3 at 2027-01-04T06:07:00.000Z
      T7-106,,,flagged,the tag isn't on the schedule

      """

    decide(["T7-102,,,yes", "T7-103,,,yes", "T7-104,void,,yes", "T7-105,count,1,YES"])
    expect run_command(decided_bill) == CommandResult {
      stdout: review.stdout.replace(",review,", ",refunded,"),
      stderr: "binlift: 6 lifts, 2 paid, 1 flagged, 3 refunded\n",
    }

    // Counting a lift against the bin that it was billed for upholds its charge.
    decide(["T7-101,count,1,", "T7-104,count,3,"])
    expect run_command(decided_bill).stderr.ends_with(", 3 already_billed\n")
    expect_no_calls(since)
  })
}
