import ./input
import ./samples { bin_header, decision_header, lift_header }

fn bins() -> List<Bin> {
  input.parse_schedule("{bin_header}7,ann,A,0,0,1\n3,bob,B,900,0,1").bins
}

fn read(text: Str) -> Decisions {
  var upload = "{lift_header}"
  for id in ["a", "b", "c", "-d", "007"] { upload.add("{id},2027-01-04T06:00:00Z,0,0,\n") }
  parse(text, bins(), input.parse_lifts(upload))
}

fn problem(text: Str) -> Text {
  _ = read(text) catch e { return "{e}" }
  ""
}

test "the words may be in any case, and have spaces around them" {
  (count, void, yes) = each(
    ("count", "void", "yes"),
    ("COUNT", "Void", "yEs"),
    (" count\u{a0}", "\u{a0}void ", "\tyes\u{3000}"),
  )
  expect read("{decision_header}a,{count}, 3\u{a0},\n\u{a0}b ,{void},,{yes}\nc,,,{yes}")
    == Map.of_pairs([
      ("a", Ruling { decision: :count(Frozen.of(bins()[1])) }),
      ("b", Ruling { decision: :void, is_refunded: true }),
      ("c", Ruling { is_refunded: true }),
    ])
}

test "only a count reads its bin" {
  bin = each("", "7", "4", "none", "-1")
  expect read("{decision_header}a,void,{bin},\nb,,{bin},")
    == Map.of_pairs([("a", Ruling { decision: :void }), ("b", Ruling {})])
}

test "a file that a spreadsheet saved is read" {
  text = "\u{feff}note,refunded,bin_id,decision,lift_id,,\r\n"
    + "\"seen,\r\ntwice\",,,void,'-d,,\r\n,,,,,,\r\na remark,,,,,,\r\n,,7,count,'007,,\r\n"
  expect read(text) == Map.of_pairs([
    ("-d", Ruling { decision: :void }),
    ("007", Ruling { decision: :count(Frozen.of(bins()[0])) }),
  ])
}

test "a bad row is refused, with its lift" {
  for (rows, message) in [
    ("a,bill,7,", `lift "a" has the decision "bill", which isn't count, void or blank`),
    ("a,void,,no", `lift "a" has "no" under refunded, which isn't yes or blank`),
    ("a,,,true", `lift "a" has "true" under refunded, which isn't yes or blank`),
    ("a,count,4,", `lift "a" is counted against bin "4", which isn't on the schedule`),
    ("a,count,,", `lift "a" is counted against bin "", which isn't on the schedule`),
    ("a,count,7x,", `lift "a" is counted against bin "7x", which isn't on the schedule`),
    ("a,void,,\nb,,,\na,void,,", `lift "a" is listed twice`),
    ("a,,,\na,,,", `lift "a" is listed twice`),
    ("A,void,,", `lift "A" isn't in the uploads`),
    ("7,,,", `lift "7" isn't in the uploads`),
    ("a/b,void,,", `lift "a/b" isn't in the uploads`),
    (",void,,", `lift "" isn't in the uploads`),
    (",,,yes", `lift "" isn't in the uploads`),
  ] {
    expect problem("{decision_header}{rows}") == message
  }
}

test "each of the four columns has to be there, even with no rows" {
  column = each("lift_id", "decision", "bin_id", "refunded")
  expect problem(decision_header.replace(column, "note")).contains(column)
  expect problem("") != "" and read(decision_header).is_empty()
}
