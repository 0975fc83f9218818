// The sheet on which the office rules on a day's lifts. It can be passed back as the decisions.
import csv
import ./decisions { Ruling }
import ./nearest { Area }
import ./reconcile { Finding, is_chosen }
import ./report
import ./schedule { Bin, Customer, Reading, Schedule, squared_distance }

pub spec fn has_held_lift(findings: [Finding], customer: Text) -> Bool {
  any finding in findings { finding.verdict is :held(bin) and bin.customer == customer }
}

fn customers_with_holds(findings: [Finding]) -> Set<Customer> {
  claim every customer: Customer { result.has(customer) == has_held_lift(findings, customer) }

  var customers = Set<Customer>()
  for finding in findings {
    if finding.verdict is :held(bin) { customers.add(bin.customer) }
  }

  customers
}

// A doubtful lift that's paid is only worth a look if it may be why another is held.
fn needs_ruling(finding: Finding, with_holds: Set<Customer>) -> Bool {
  match finding.verdict {
    :flagged(_) | :held(_) => true
    :void(_) => false
    :paid(bin) | :overage(bin) => finding.doubt is not none and with_holds.has(bin.customer)
  }
}

// The likeliest bin for a lift that has none of its own.
fn suggest_bin(reading: Reading, day: Schedule, by_tag: Map<Text, Size>, area: Area) -> Bin? {
  if reading.tag is some(tag) and by_tag.get(tag) is some(at) { return day.bins[at] }
  area.find_nearest(reading)
}

fn cells(finding: Finding, bin: Bin?) -> List<Text> {
  lift = finding.lift
  outcome = report.unbilled(finding)
  [
    lift.id,
    finding.ruling.decision_cell(),
    bin.map(shown => "{shown.id}") else "",
    finding.ruling.refunded_cell(),
    outcome.status.name,
    outcome.detail,
    "{lift.time}",
    lift.reading.tag else "",
    bin?.customer else "",
    bin.map(shown => "{squared_distance(lift.reading.position, shown.position).isqrt()}") else "",
  ]
}

const columns: List<Text> = [
  "lift_id", "decision", "bin_id", "refunded", "status", "detail", "time", "tag", "customer",
  "distance_cm",
]

// A sheet for one `customer` still has everyone's rulings, since it replaces the day's decisions.
pub fn to_csv(day: Schedule, findings: [Finding], customer: Str?) -> Text {
  // No ruling is left off the next sheet, whoever it's for.
  claim every finding in findings {
    if finding.ruling != (Ruling {}) {
      any cells(listed, _) returned _ { listed == finding }
    }
  }

  // The office sees every lift that's waiting for it, or every held one of the customer's.
  claim every finding in findings {
    if (customer is none and finding.verdict is :flagged(_) | :held(_))
        or (finding.verdict is :held(bin) and customer == bin.customer) {
      any cells(listed, _) returned _ { listed == finding }
    }
  }

  // It's asked to decide nobody else's.
  claim before cells(finding, shown) {
    if customer is some(name) {
      (shown is some(bin) and bin.customer == name) or finding.ruling != Ruling {}
    }
  }

  // A `count` that's passed back names the same bin.
  claim before cells(finding, shown) {
    if finding.verdict.bin() is some(own) { shown == own }
  }

  var by_tag = Map<Text, Size>()
  for at, bin in day.bins {
    if bin.tag is some(tag) { by_tag[tag] = at }
  }

  area = Area(day.bins)
  with_holds = customers_with_holds(findings)
  var out = csv.Writer.for_people(',', line_ending: :lf)
  out.write_row(columns)
  for finding in findings {
    has_ruling = not finding.ruling.is_blank()
    if not has_ruling and not needs_ruling(finding, with_holds) { continue }
    bin = finding.verdict.bin() else suggest_bin(finding.lift.reading, day, by_tag, area)
    if has_ruling or is_chosen(bin, customer) { out.write_row(cells(finding, bin)) }
  }

  out.take_text()
}
