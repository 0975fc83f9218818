import ./samples { bin_header, lift_header }

fn schedule_problem(text: Str) -> Text {
  _ = parse_schedule(text) catch e { return "{e}" }
  ""
}

fn lifts_problem(text: Str) -> Text {
  _ = parse_lifts(text) catch e { return "{e}" }
  ""
}

test "cells are trimmed, and a tag's case doesn't matter" {
  expect parse_schedule("{bin_header}7, ann ,e2a1, -5,6,2\r\n").bins == [
    Bin { id: 7, customer: "ann", tag: "E2A1", position: Position { x: -5, y: 6 }, paid_lifts: 2 },
  ]
  read =
    parse_lifts("{lift_header}a,1970-01-01T01:00:09+01:00,1,2,e2A1\nb,1970-01-01T00:00:00Z,3,4, ")
  expect read.map(lift => lift.reading.tag) == ["E2A1", none]
  expect read[0].time == Moment.from_seconds(9)
    and read[0].reading.position == Position { x: 1, y: 2 }
}

test "a no-break space around a customer or a tag is ignored like any other" {
  space = each("\u{a0}", "\u{202f}", "\u{3000}")
  expect parse_schedule(
    "{bin_header}7,{space}ann lee{space},A{space},0,0,1\n8,bob,{space},0,0,1"
  ).bins == parse_schedule("{bin_header}7,ann lee,A,0,0,1\n8,bob,,0,0,1").bins
  expect parse_lifts("{lift_header}a,1970-01-01T00:00:00Z,0,0,{space}A")[0].reading.tag == "A"
  expect schedule_problem("{bin_header}7,{space},A,0,0,1") == "customer: can't be blank, on line 2"
}

test "every number is read as it was written" (id: BinId, x: Coordinate, y: Coordinate, paid: u32) {
  position = Position { x, y }
  expect parse_schedule("{bin_header}{id},ann,,{x},{y},{paid}").bins
    == [Bin { id, customer: "ann", tag: none, position, paid_lifts: paid }]
  expect parse_lifts("{lift_header}a,1970-01-01T00:00:00Z,{x},{y},")
    == [Lift { id: "a", time: Moment.epoch(), reading: Reading { position, tag: none } }]
}

test "a schedule can't repeat a bin or a tag, but many bins may have no tag" {
  expect schedule_problem("{bin_header}1,ann,A,0,0,1\n1,bob,B,0,0,1") == "bin 1 is listed twice"
  expect schedule_problem("{bin_header}1,ann,A,0,0,1\n2,bob,a,0,0,1") == "two bins have the tag A"
  expect schedule_problem("{bin_header}1,ann,,0,0,1\n2,bob,,0,0,1") == ""
}

// Each row is one name, in ways that it may be typed. No two rows are the same customer.
const spellings: List<List<Text>> = [
  ["cafe", "Cafe", "CAFE"],
  ["café", "CAFÉ", "cafe\u{301}", "CAFE\u{301}"],
  ["cafè", "Cafe\u{300}"],
  ["Việt", "Vie\u{323}\u{302}t", "Vie\u{302}\u{323}t", "VIÊ\u{323}T"],
  ["Straße", "STRASSE", "STRAẞE"],
  ["Σοφος", "ΣΟΦΟΣ"],
  ["Хлеб", "хлеб"],
  ["Yılmaz Fish", "yılmaz fish", "YILMAZ FISH"],
  ["İpek Inn", "ipek inn", "I\u{307}PEK INN", "i\u{307}pek inn"],
  ["Kir", "kir", "KİR"],
  ["Kır", "kır"],
  ["İZ"],
  ["IZ", "ız"],
  ["Inn 2", "INN 2", "inn 2"],
  ["Inn  2"],
  ["Inn2"],
  ["Inn ²"],
]

fn schedule_of(names: [Text]) -> Text {
  bin_header + List.filled_by(names.size, at => "{at},{names[at]},,0,0,1").join("\n")
}

test "two names are refused just if they differ in case, or in how an accent is typed" {
  for row, ones in spellings {
    for other_row, others in spellings {
      for one in ones {
        for other in others {
          expected = if row == other_row and one != other {
            "one customer is spelled \"{one}\" for bin 0 and \"{other}\" for bin 2"
          } else {
            ""
          }

          expect schedule_problem(schedule_of([one, "ann", "\u{a0}{other} "])) == expected
        }
      }
    }
  }
}

test "a schedule is read with its names as typed, unless one has two spellings" (
  picks: List<(u8, u8)>,
) {
  rows = picks.map(((row, _)) => Int(row) % spellings.size)
  names = List.filled_by(picks.size, at => {
    ways = spellings[rows[at]]
    copy ways[Int(picks[at].1) % ways.size]
  })

  if Set.of(names).size == Set.of(rows).size {
    expect parse_schedule(schedule_of(names)).bins.map(bin => "{bin.customer}") == names
  } else {
    expect schedule_problem(schedule_of(names)).starts_with("one customer is spelled")
  }
}

test "a bad cell is refused with its line and column" {
  for (row, column) in [
    ("1,,A,0,0,1", "customer"),
    ("1,ann,A,1000000001,0,1", "x_cm"),
    ("1,ann,A,0,0,-1", "paid_lifts"),
    ("1,ann,A,0,0,", "paid_lifts"),
  ] {
    problem = schedule_problem("{bin_header}{row}")
    expect problem.contains("line 2") and problem.contains(column)
  }

  expect lifts_problem("{lift_header}../a,2027-01-07T06:00:00Z,0,0,").contains("lift_id")
  expect lifts_problem("{lift_header}a,06:00,0,0,").contains("time")
}

// Without its tags, a lift could be counted against the neighbour's bin.
test "a missing tag column is refused" {
  expect lifts_problem("lift_id,time,x_cm,y_cm\na,2027-01-07T06:00:00Z,0,0").contains("tag")
}

test "an empty file is refused, but a header alone is a day with no rows" {
  expect schedule_problem("") != "" and lifts_problem("") != ""
  expect schedule_problem(bin_header) == "" and lifts_problem(lift_header) == ""
}

test "damaged input is read or refused, and never panics" (position: u8, new_byte: u8) {
  var bytes = concat([lift_header, "a,2027-01-07T06:00:00Z,-1000000000,5,\"E2\"\n"])
  bytes[Int(position) % bytes.size] = new_byte
  _ = lifts_problem(bytes.utf8_lossy())
}

// Each row is one tag, first as the worksheet shows it. No two rows are the same tag.
const tag_spellings: List<List<Text>> = [
  ["TÖ-17", "tö-17", "Tö-17"],
  ["TO-17", "to-17"],
  ["TÓ-17", "tó-17"],
  ["TO\u{308}-17", "to\u{308}-17"],
  ["ΔΕΣ", "δες", "δεσ"],
  ["БАК", "бак"],
  ["GROSS", "groß", "gross"],
  ["KIR", "kır", "kir"],
  ["KİR"],
]

test "two tags are one just if they're the same in capitals" {
  for row, ones in tag_spellings {
    for one in ones {
      expect parse_lifts("{lift_header}a,1970-01-01T00:00:00Z,0,0,{one}")[0].reading.tag == ones[0]
      for other_row, others in tag_spellings {
        for other in others {
          expect schedule_problem("{bin_header}1,ann,{one},0,0,0\n2,bob,{other},9000,0,0")
            == if row == other_row { "two bins have the tag {ones[0]}" } else { "" }
        }
      }
    }
  }
}

test "a row may be of any length" {
  (heading, remark) = (each("note", "other"), "x".repeat(2 << 20))
  expect parse_lifts("note,{heading},{lift_header}{remark},,a,1970-01-01T00:00:00Z,0,0,").size == 1
}
