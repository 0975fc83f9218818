// The columns of the input files that aren't read, and headings that are repeated.
import codec
import csv
import server/scenarios { CommandResult, Peers, run_command, write_file }
import /src/main { decided_preview, expect_refusal, expect_report, with_tool }
import /src/samples { bin_header, decision_header, lift_header }
import ./days { write_rows, write_two_overages }
import ./servers { Servers }

with scenarios
with Peers = Servers()

test "a remark in the decisions needn't be UTF-8" {
  with_tool(() => {
    write_file("decisions.csv", concat([
      "note,{decision_header}caf",
      [u8(0xe9)],
      ",T7-103,void,,\n",
    ]))
    expect run_command(decided_preview).stdout.contains("\nT7-103,1,bakery,void,\n")
  })
}

test "the office's own headings needn't be UTF-8" {
  with_tool(() => {
    write_two_overages()

    // This is "причина,заметка" in Windows-1251.
    headings = codec.from_hex("eff0e8f7e8ede02ce7e0ece5f2eae0") else panic("that is hexadecimal")
    write_file("decisions.csv", concat([
      "lift_id,decision,bin_id,refunded,",
      headings,
      "\nL1,void,,,a,b\n",
    ]))
    expect_report(decided_preview, 0, ["L1,1,ann,void,", "L2,2,bob,overage,"])
  })
}

test "columns that aren't read may share a heading, but one that's read can't be there twice" {
  with_tool(() => {
    write_rows("schedule.csv", "note,bin_id,customer,tag,x_cm,y_cm,paid_lifts,note\n", [
      "gate,1,ann,A,0,0,0,dog",
      ",2,bob,B,9000,0,0,",
    ])
    write_rows("lifts.csv", "lift_id,time,x_cm,y_cm,tag,spare,spare\n", [
      "L1,2027-01-07T06:00:00Z,0,0,A,1,2",
      "L2,2027-01-07T06:05:00Z,9000,0,B,3,4",
    ])
    write_rows("decisions.csv", "lift_id,note,decision,bin_id,refunded,note\n", [
      "L1,she phoned,void,,,see the photo",
    ])
    expect_report(decided_preview, 0, ["L1,1,ann,void,", "L2,2,bob,overage,"])

    write_rows("rulings.csv", "lift_id,decision,bin_id,refunded,decision\n", ["L1,void,1,,count"])
    expect_refusal(
      "schedule.csv lifts.csv --decisions rulings.csv",
      "rulings.csv: two columns have the same name, on line 1",
    )
  })
}

// An office's own column, or a second copy of one that's read. It goes before the column `at`.
type AddedHeading = note | padded_note | blank | space | capitals | read(u8) | padded_read(u8)
data AddedColumn { at: u8, heading: AddedHeading }

table InputFile | path: Str       | text: Str {
  schedule      | "schedule.csv"  | "{bin_header}1,ann,A,0,0,0"
  upload        | "lifts.csv"     | "{lift_header}L1,2027-01-07T06:00:00Z,0,0,A"
  decisions     | "decisions.csv" | "{decision_header}L1,void,,"
}

test "added columns change nothing in any file, unless one repeats a column that's read" (
  file: InputFile,
  added: List<AddedColumn>,
  is_padded: Bool,
) {
  with_tool(() => {
    for plain in InputFile.all { write_file(plain.path, plain.text) }

    rows = csv.rows(file.text, ',')
    var headings = rows[0].map(name => if is_padded { " {name}\t" } else { name })
    var cells = copy rows[1]
    for column in added {
      at = Int(column.at) % (headings.size + 1)
      cells.insert(at, "7")
      headings.insert(at, match column.heading {
        :note => "note"
        :padded_note => " note\t"
        :blank => ""
        :space => " "
        :capitals => "LIFT_ID"
        :read(which) => rows[0][Int(which) % rows[0].size]
        :padded_read(which) => " {rows[0][Int(which) % rows[0].size]}\t"
      })
    }

    write_file(file.path, "{headings.join(",")}\n{cells.join(",")}\n")
    if added.any(column => column.heading is :read(_) | :padded_read(_)) {
      expect run_command(decided_preview) == CommandResult {
        exit_code: 2,
        stderr: "binlift: {file.path}: two columns have the same name, on line 1\n",
      }
    } else {
      expect_report(decided_preview, 0, ["L1,1,ann,void,"])
    }
  })
}
