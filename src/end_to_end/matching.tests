// Which bin a lift matches: the tolerance and the tags.
import server/scenarios { Peers, run_command, write_file }
import /src/main { expect_report, expect_worksheet, sheet_header, with_tool }
import /src/samples { bin_header, lift_header }
import ./days { write_rows }
import ./servers { Servers }

with scenarios
with Peers = Servers()

test "the nearest bin wins, then the lower id, and the tolerance includes its edge" {
  with_tool(() => {
    write_rows("schedule.csv", bin_header, [
      "10,ann,,-100,0,1",
      "9,bob,,100,0,1",
      "11,cy,C,5000,0,2",
    ])
    write_rows("lifts.csv", lift_header, [
      "A1,2027-01-07T06:00:00Z,0,0,",
      "A2,2027-01-07T06:01:00Z,-1,0,",
      "A3,2027-01-07T06:02:00Z,5300,400,",
      "A4,2027-01-07T06:03:00Z,5300,401,",
      "A5,2027-01-07T06:04:00Z,0,50,",
    ])
    expect_report("preview schedule.csv lifts.csv", 0, [
      "A1,9,bob,paid,",
      "A2,10,ann,paid,",
      "A3,11,cy,paid,",
      "A4,,,flagged,no tag was read and no bin is near",
      "A5,9,bob,overage,",
    ])
  })
}

test "a tag beats a nearer bin within the tolerance, and lifts at one time go by id" {
  with_tool(() => {
    write_rows("schedule.csv", bin_header, ["1,ann,A,0,0,1", "2,bob,B,300,0,0", "3,ann,C,9000,0,1"])
    write_rows("lifts.csv", lift_header, [
      "b,2027-01-07T06:00:00Z,0,0,A",
      "a9,2027-01-07T06:00:00Z,0,0,A",
      "a10,2027-01-07T07:00:00+01:00,0,0,A",
      "c,2027-01-07T06:05:00Z,0,0,B",
      "d,2027-01-07T06:06:00Z,-1,0,B",
    ])
    expect_report("preview schedule.csv lifts.csv --tolerance 300", 0, [
      "a10,1,ann,paid,",
      "a9,1,ann,paid,",
      "b,1,ann,overage,",
      "c,2,bob,overage,",
      "d,,,flagged,the bin with this tag is beyond the tolerance",
    ])
  })
}

test "the tolerance can be set" {
  with_tool(() => {
    expect run_command("preview schedule.csv lifts.csv --tolerance 199").stderr
      == "binlift: 5 lifts, 1 paid, 3 flagged, 1 overage\n"
    expect run_command("preview schedule.csv lifts.csv --tolerance=-1").exit_code == 2
  })
}

test "a run bills just the lifts that a preview with the same tolerance shows as overages" {
  with_tool(() => {
    // These are 500 cm and 501 cm from the garage's bin.
    write_file(
      "edge.csv",
      "{lift_header}T8-1,2027-01-07T07:00:00Z,9500,2000,\nT8-2,2027-01-07T07:01:00Z,9501,2000,\n",
    )
    (option, overages) = each(
      ("--tolerance 199", "T7-105"),
      ("", "T7-103 T7-105 T8-1"),
      ("--tolerance 501", "T7-103 T7-105 T8-1 T8-2"),
    )
    preview = run_command("preview schedule.csv lifts.csv edge.csv {option}")
    run = run_command("bill schedule.csv lifts.csv edge.csv --ledger ledger {option}")
    expect run.stdout == preview.stdout.replace(",overage,", ",billed,")
    expect Peers.charges.map(((lift, _)) => lift).join(" ") == overages
  })
}

test "a tag matches its bin in either case, in any alphabet, but its accents count" {
  with_tool(() => {
    write_rows("schedule.csv", bin_header, ["1,ann,TÖ-17,0,0,1", "2,bob,δε-4,9000,0,0"])
    write_rows("lifts.csv", lift_header, [
      "L1,2027-01-07T06:00:00Z,0,0,tö-17",
      "L2,2027-01-07T06:00:10Z,30,40,TÖ-17",
      "L3,2027-01-07T06:02:00Z,0,0,to-17",
      "L4,2027-01-07T06:05:00Z,9000,0,ΔΕ-4",
      "L5,2027-01-07T06:09:00Z,1000,0,δε-4",
    ])
    expect_worksheet(
      "",
      "",
      sheet_header + """
        L2,,1,,held,repeat,2027-01-07T06:00:10.000Z,TÖ-17,ann,50
        L3,,1,,flagged,the tag isn't on the schedule,2027-01-07T06:02:00.000Z,TO-17,ann,0
        L5,,2,,flagged,the bin with this tag is beyond the tolerance,2027-01-07T06:09:00.000Z,ΔΕ-4,bob,8000

        """,
    )
  })
}
