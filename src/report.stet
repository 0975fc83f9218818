// What a run tells the office: a line for each lift, and a summary.
import csv
import ./reconcile { Finding, is_chosen }
import ./schedule { Customer }

// A status is open if someone has to run the reconciler again, or look into the lift.
pub table Status | is_open: Bool {
  paid           | false
  flagged        | false
  void           | false
  overage        | false  // Only a preview leaves a lift here.
  billed         | false
  already_billed | false
  refunded       | false
  held           | true
  not_billed     | true
  unconfirmed    | true
  review         | true
  ledger_failed  | true
}

pub data Outcome {
  status: Status,
  detail: Text = "",
  sent_to: Customer? = none,  // whose the old charge was, if it's for review or refunded
}

pub data Line { finding: Finding, outcome: Outcome }

// An old charge concerns the customer that it was sent for, whoever its lift shows now.
pub fn Line.concerns(self, customer: Str?) -> Bool {
  claim result == match customer {
    some(name) => (@finding.verdict.bin() is some(bin) and bin.customer == name)
      or (@outcome.sent_to is some(charged) and charged == name)
    none => true
  }

  is_chosen(@finding.verdict.bin(), customer) or @outcome.sent_to == customer
}

pub fn for_customer(take lines: List<Line>, customer: Str?) -> List<Line> {
  lines.retain(line => line.concerns(customer))
  lines
}

// The outcome of a lift that billing hasn't touched.
pub fn unbilled(finding: Finding) -> Outcome {
  match finding.verdict {
    :paid(_) => Outcome { status: :paid, detail: finding.doubt?.reason else "" }
    :overage(_) => Outcome { status: :overage }
    :held(_) => Outcome { status: :held, detail: finding.doubt?.reason else "earlier doubt" }
    :void(_) => Outcome { status: :void }
    :flagged(flag) => Outcome { status: :flagged, detail: flag.reason }
  }
}

pub fn unbilled_lines(take findings: List<Finding>) -> List<Line> {
  claim result == (old findings).map(finding => Line { finding, outcome: unbilled(finding) })

  // Moving the findings is quicker than `map`, which would copy them.
  var lines = List<Line>()
  lines.reserve(findings.size)
  for finding in take findings { lines.push(Line { outcome: unbilled(finding), finding }) }
  lines
}

pub fn to_csv(lines: [Line]) -> Text {
  var out = csv.Writer.for_people(',', line_ending: :lf)
  out.write_row(["lift_id", "bin_id", "customer", "status", "detail"])
  for line in lines {
    bin = line.finding.verdict.bin()
    out.write_row([
      line.finding.lift.id,
      bin.map(matched => "{matched.id}") else "",
      bin?.customer else "",
      line.outcome.status.name,
      line.outcome.detail,
    ])
  }

  out.take_text()
}

pub fn summary(lines: [Line]) -> Text {
  var text = lines.size.with_noun("lift", "lifts")
  for status in Status.all {
    count = lines.count(line => line.outcome.status == status)
    if count > 0 { text.add(", {count.with_commas()} {status.name}") }
  }

  text
}
