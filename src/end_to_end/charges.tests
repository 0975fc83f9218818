// What a charge carries, and that none is sent without its photo.
import server/scenarios { Peers, run_command, set_peer }
import /src/main { bill_command, decided_bill, expect_a_retry_to_finish, with_tool }
import /src/samples { bin_header, lift_header }
import ./days { decide, write_rows }
import ./servers { Servers }

with scenarios
with Peers = Servers()

test "a charge has its lift's id, customer, bin and time, exactly as the files do" {
  with_tool(() => {
    write_rows("schedule.csv", bin_header, [
      `11,"McKay's Cafe, No. 2",E201,0,0,1`,
      `12,"McKay's Café, No. 2",E202,2000,0,1`,
    ])
    write_rows("lifts.csv", lift_header, [
      "T7-b_1,2027-01-04T06:00:00Z,2000,0,E202",
      "T7-b_2,2027-01-04T07:02:00.25+01:00,2000,0,E202",
    ])
    preview = run_command("preview schedule.csv lifts.csv")
    expect preview.exit_code == 0 and preview.stdout == """
      lift_id,bin_id,customer,status,detail
      T7-b_1,12,"McKay's Café, No. 2",paid,
      T7-b_2,12,"McKay's Café, No. 2",overage,

      """

    for _ in 0..2 { expect run_command(bill_command).exit_code == 0 }
    expect Peers.bodies == [
      `{"lift_id":"T7-b_2","customer":"McKay's Café, No. 2","bin_id":12,`
        + `"time":"2027-01-04T06:02:00.250Z","photo_type":"image/jpeg",`
        + `"photo":"ZnJhbWUgb2YgVDctYl8y"}`,
    ]
  })
}

test "nothing is billed while the photo server is failing" {
  with_tool(() => {
    set_peer("photos", each(:status(404), :status(500), :stall, :drop, :down))
    run = run_command(bill_command)
    expect run.exit_code == 1 and run.stdout.contains("\nT7-103,1,bakery,not_billed,")
    expect Peers.charges.is_empty()

    set_peer("photos", :ok)
    expect_a_retry_to_finish()
  })
}

test "a compressed image is no photo, and doesn't hold up the next lift" {
  with_tool(() => {
    Peers.gzip_frames(["T7-103"])
    run = run_command("{bill_command} --patience 1")
    expect run.exit_code == 1 and Peers.charges == [("T7-105", "garage")]
    expect run.stdout.contains("\nT7-103,1,bakery,not_billed,no photo: the image came compressed\n")

    Peers.gzip_frames([])
    expect_a_retry_to_finish()
  })
}

test "a counted lift isn't billed without its photo" {
  with_tool(() => {
    decide(["T7-103,void,,", "T7-104,count,3,", "T7-105,void,,"])
    set_peer("photos", :status(404))
    run = run_command(decided_bill)
    expect run.exit_code == 1 and Peers.bodies.is_empty()
    expect run.stdout.contains("\nT7-104,3,garage,not_billed,no photo: status 404\n")
  })
}
