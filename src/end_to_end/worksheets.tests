// What a worksheet lists, and that it can be passed back as the decisions.
import server/scenarios { Peers, run_command, write_file }
import /src/main { decided_bill, expect_worksheet, sheet_header, with_tool }
import /src/samples { bin_header, lift_header }
import ./days { decide, write_doubtful_day, write_rows, write_shared_day }
import ./servers { Servers }

with scenarios
with Peers = Servers()

test "a worksheet looks for doubts even with no decisions, and exits with 0" {
  with_tool(() => {
    write_doubtful_day()
    expect_worksheet(
      "",
      "",
      """
        lift_id,decision,bin_id,refunded,status,detail,time,tag,customer,distance_cm
        T7-101,,1,,paid,no tag,2027-01-04T06:00:00.000Z,,bakery,50
        T7-102,,1,,held,earlier doubt,2027-01-04T06:01:00.000Z,E201,bakery,0
        T7-104,,3,,held,repeat,2027-01-04T06:05:06.000Z,E203,garage,14
        T7-106,,3,,flagged,the tag isn't on the schedule,2027-01-04T06:09:00.000Z,F900,garage,1000

        """,
    )
  })
}

test "a worksheet carries the decisions over, and gives each lift a bin" {
  with_tool(() => {
    write_rows("schedule.csv", bin_header, ["10,bakery,E210,0,0,1", "9,florist,E209,2000,0,1"])
    write_rows("lifts.csv", lift_header, [
      "B1,2027-01-04T06:00:00Z,0,0,",
      "B2,2027-01-04T06:02:00Z,1000,0,",
      "B3,2027-01-04T06:04:00Z,1,70,E209",
      "B4,2027-01-04T07:06:00.25+01:00,2000,0,E209",
      "B5,2027-01-04T06:08:00Z,-90000,0,",
      "B6,2027-01-04T06:10:00Z,0,300,E210",
    ])
    write_rows("decisions.csv", "note,refunded,bin_id,decision,lift_id\n", [
      "billed in error,Yes,10,,B4",
      "test lift at the depot,,none,VOID,B5",
      "see the photo,yes,9,count,B6",
    ])
    expect_worksheet(
      "--tolerance 100",
      "--decisions decisions.csv",
      """
        lift_id,decision,bin_id,refunded,status,detail,time,tag,customer,distance_cm
        B2,,9,,flagged,no tag was read and no bin is near,2027-01-04T06:02:00.000Z,,florist,1000
        B3,,9,,flagged,the bin with this tag is beyond the tolerance,2027-01-04T06:04:00.000Z,E209,florist,2000
        B4,,9,yes,paid,,2027-01-04T06:06:00.250Z,E209,florist,0
        B5,void,10,,void,,2027-01-04T06:08:00.000Z,,bakery,90000
        B6,count,9,yes,overage,,2027-01-04T06:10:00.000Z,E210,florist,2022

        """,
    )
  })
}

test "a worksheet shows the largest id and distance, and a time to the microsecond" {
  with_tool(() => {
    write_rows("schedule.csv", bin_header, [
      "18446744073709551615,ann,A,-1000000000,-1000000000,4294967295",
    ])
    write_rows("lifts.csv", lift_header, [
      "L1,2027-01-07T07:00:00.000001+01:00,1000000000,1000000000,",
    ])
    expect_worksheet(
      "",
      "",
      sheet_header + """
        L1,,18446744073709551615,,flagged,no tag was read and no bin is near,2027-01-07T06:00:00.000001Z,,ann,2828427124

        """,
    )
  })
}

test "a worksheet for a schedule with no bins suggests none" {
  with_tool(() => {
    write_rows("schedule.csv", bin_header, [])
    write_rows("lifts.csv", lift_header, ["L1,2027-01-07T06:00:00Z,0,0,a"])
    expect_worksheet(
      "",
      "",
      sheet_header + """
        L1,,,,flagged,the tag isn't on the schedule,2027-01-07T06:00:00.000Z,A,,

        """,
    )
  })
}

test "a customer's worksheet has their lifts to decide, and the flagged ones that may be theirs" {
  with_tool(() => {
    write_shared_day()
    expect_worksheet("--customer garage", "", sheet_header)
    expect_worksheet(
      "--customer bakery",
      "",
      sheet_header + """
        T7-105,,4,,paid,no tag,2027-01-04T06:05:00.000Z,,bakery,50
        T7-106,,1,,held,earlier doubt,2027-01-04T06:07:00.000Z,E201,bakery,0
        T7-107,,4,,flagged,the tag isn't on the schedule,2027-01-04T06:09:00.000Z,F900,bakery,1000

        """,
    )

    decide(["T7-103,void,,"])
    expect_worksheet(
      "--customer florist",
      "--decisions decisions.csv",
      sheet_header + """
        T7-103,void,2,,void,,2027-01-04T06:01:10.000Z,E202,florist,0
        T7-108,,2,,flagged,the bin with this tag is beyond the tolerance,2027-01-04T06:11:00.000Z,E202,florist,1300

        """,
    )
  })
}

test "a customer's worksheet carries over the others' voids, counts and refunds" {
  with_tool(() => {
    write_rows("schedule.csv", bin_header, [
      "1,bakery,E201,0,0,1",
      "2,florist,E202,2000,0,1",
      "3,garage,E203,4000,0,0",
    ])
    write_rows("lifts.csv", lift_header, [
      "T1,2027-01-07T06:00:00Z,0,0,E201",
      "T2,2027-01-07T06:00:10Z,0,0,E201",
      "T3,2027-01-07T06:02:00Z,2000,0,E202",
      "T4,2027-01-07T06:03:00Z,2030,40,",
      "T5,2027-01-07T06:05:00Z,4000,0,E203",
      "T6,2027-01-07T06:06:00Z,4000,0,",
      "T7,2027-01-07T06:08:00Z,0,900,F900",
    ])
    decide(["T2,void,,", "T5,,,yes", "T7,count,1,"])
    expect_worksheet(
      "--customer florist",
      "--decisions decisions.csv",
      sheet_header + """
        T2,void,1,,void,,2027-01-07T06:00:10.000Z,E201,bakery,0
        T4,,2,,held,no tag,2027-01-07T06:03:00.000Z,,florist,50
        T5,,3,yes,overage,,2027-01-07T06:05:00.000Z,E203,garage,0
        T7,count,1,,overage,,2027-01-07T06:08:00.000Z,F900,bakery,900

        """,
    )
  })
}

test "a customer's worksheet can replace the day's decisions, and no void lift gets billed" {
  with_tool(() => {
    write_shared_day()

    // Without its row, T7-106 would be a plain overage.
    decide(["T7-105,count,4,", "T7-106,void,,"])
    sheet = run_command(
      "worksheet schedule.csv lifts.csv --decisions decisions.csv --customer florist"
    ).stdout
    write_file("decisions.csv", sheet.replace("T7-103,,", "T7-103,count,"))
    expect run_command("{decided_bill} --customer florist").exit_code == 0

    day = run_command(decided_bill)
    expect day.exit_code == 0 and day.stdout.contains("\nT7-106,1,bakery,void,\n")
    expect Peers.charges == [("T7-103", "florist")]
  })
}
