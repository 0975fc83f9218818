// These tests run the real main on a simulated machine, with the files of README.md's example.
import server/scenarios { CommandResult, run_command, write_file }

with scenarios

const example_schedule: [u8] = embed "../example/schedule.csv"
const example_lifts: [u8] = embed "../example/lifts.csv"
const lift_header = "lift_id,time,x_cm,y_cm,tag\n"

fn with_tool(scene: fn()) {
  files: [(Str, [u8])] = [("schedule.csv", example_schedule), ("lifts.csv", example_lifts)]
  scenarios.run(main, autostart: false, files: files, scene)
}

test "a preview gives every lift's verdict" {
  with_tool(() => {
    expect run_command("preview schedule.csv lifts.csv") == CommandResult {
      stdout: """
        lift_id,bin_id,customer,status,detail
        T7-101,1,bakery,paid,
        T7-102,2,florist,paid,
        T7-103,1,bakery,overage,
        T7-104,,,flagged,no tag was read and no bin is near
        T7-105,3,garage,overage,

        """,
      stderr: "binlift: 5 lifts, 2 paid, 1 flagged, 2 overage\n",
    }
  })
}

test "the tolerance can be set" {
  with_tool(() => {
    expect run_command("preview schedule.csv lifts.csv --tolerance 199").stderr
      == "binlift: 5 lifts, 1 paid, 3 flagged, 1 overage\n"
    expect run_command("preview schedule.csv lifts.csv --tolerance=-1").exit_code == 2
  })
}

test "several uploads are counted together, and a repeated one only once" {
  with_tool(() => {
    write_file("other.csv", "{lift_header}T8-1,2027-01-07T05:00:00Z,400,0,E202\n")
    run = run_command("preview schedule.csv lifts.csv other.csv lifts.csv")
    expect run.stderr == "binlift: 6 lifts, 2 paid, 1 flagged, 3 overage\n"
    expect run.stdout.contains("T8-1,2,florist,paid,\n")
    expect run.stdout.contains("T7-102,2,florist,overage,\n")
  })
}

test "bad input is refused with the reason, and no report" {
  with_tool(() => {
    write_file("clash.csv", "{lift_header}T7-101,2027-01-07T05:00:00Z,400,0,E202\n")
    write_file("bad.csv", "{lift_header}T8-1,2027-01-07T05:00:00Z,east,0,\n")
    for (files, message) in [
      ("none.csv lifts.csv", "none.csv: no such file or folder"),
      ("schedule.csv lifts.csv clash.csv", "two different lifts have the id T7-101"),
      ("schedule.csv bad.csv", "bad.csv: x_cm: must be a whole number, on line 2"),
    ] {
      expect run_command("preview {files}")
        == CommandResult { exit_code: 2, stderr: "binlift: {message}\n" }
    }
  })
}
