// The input files that the end-to-end tests start from.
import server/scenarios { write_file }
import /src/samples { bin_header, decision_header, lift_header }

pub const example_schedule: [u8] = embed "../../example/schedule.csv"
pub const example_lifts: [u8] = embed "../../example/lifts.csv"

pub fn write_rows(file: Str, header: Str, rows: [Str]) {
  write_file(file, header + rows.join("\n"))
}

pub fn decide(rows: [Str]) { write_rows("decisions.csv", decision_header, rows) }

// Ann and Bob each have one lift, which is an overage.
pub fn write_two_overages() {
  write_rows("schedule.csv", bin_header, ["1,ann,A,0,0,0", "2,bob,B,9000,0,0"])
  write_rows("lifts.csv", lift_header, [
    "L1,2027-01-07T06:00:00Z,0,0,A",
    "L2,2027-01-07T06:05:00Z,9000,0,B",
  ])
}

// Replaces the day's upload with this many lifts of the garage's bin, which are all overages.
pub fn write_overages(count: Int) {
  var upload = "{lift_header}"
  for n in 0..count { upload.add("T9-{n},2027-01-07T07:00:00Z,9000,2000,E203\n") }
  write_file("lifts.csv", upload)
}

// A day with an unread tag, a second shake and a bin that isn't on the schedule.
pub fn write_doubtful_day() {
  write_rows("schedule.csv", bin_header, [
    "1,bakery,E201,0,0,1",
    "2,florist,E202,150,0,1",
    "3,garage,E203,4000,0,1",
  ])
  write_rows("lifts.csv", lift_header, [
    "T7-101,2027-01-04T06:00:00Z,40,30,",
    "T7-102,2027-01-04T06:01:00Z,0,0,E201",
    "T7-103,2027-01-04T06:05:00Z,4000,0,E203",
    "T7-104,2027-01-04T06:05:06Z,4010,10,e203",
    "T7-105,2027-01-04T06:07:00Z,4000,0,E203",
    "T7-106,2027-01-04T06:09:00Z,4600,800,F900",
  ])
}

// Four customers' day, in which the bakery has two bins and the garage has no lift.
pub fn write_shared_day() {
  write_rows("schedule.csv", bin_header, [
    "1,bakery,E201,0,0,1",
    "2,florist,E202,2000,0,1",
    `3,"Cole, Sons",E203,4000,0,1`,
    "4,bakery,E204,6000,0,1",
    "5,garage,E205,9000,0,1",
  ])
  write_rows("lifts.csv", lift_header, [
    "T7-101,2027-01-04T06:00:00Z,0,0,E201",
    "T7-102,2027-01-04T06:01:00Z,2000,0,E202",
    "T7-103,2027-01-04T06:01:10Z,2000,0,E202",
    "T7-104,2027-01-04T06:03:00Z,4000,0,E203",
    "T7-105,2027-01-04T06:05:00Z,6030,40,",
    "T7-106,2027-01-04T06:07:00Z,0,0,E201",
    "T7-107,2027-01-04T06:09:00Z,6600,800,F900",
    "T7-108,2027-01-04T06:11:00Z,700,0,E202",
  ])
}
