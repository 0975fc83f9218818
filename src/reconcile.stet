// Decides which of a day's lifts are paid for, which are overages, and which need a person's look.
import ./decisions { Decision, Decisions, Ruling }
import ./lifts { Lift, fits_in_a_day }
import ./schedule { Bin, BinId, Customer, Schedule, Tolerance, is_best_match }

// Why a lift matched no bin.
pub table Flag | reason: Str {
  untagged     | "no tag was read and no bin is near"
  unknown_tag  | "the tag isn't on the schedule"
  too_far      | "the bin with this tag is beyond the tolerance"
}

// Why a matched lift may not have been a real lift of its bin.
pub table Doubt | reason: Str {
  no_tag        | "no tag"
  repeat        | "repeat"
}

// A held lift is an overage that waits for the office. A void lift keeps any bin that it matched,
// but counts for nobody.
pub type Verdict = paid(Bin) | overage(Bin) | held(Bin) | void(Bin?) | flagged(Flag)

pub data Finding { lift: Lift, verdict: Verdict, doubt: Doubt? = none, ruling: Ruling = Ruling {} }
  where (verdict is :void(_)) == (ruling.decision is :void)

pub fn Verdict.bin(self) -> Bin? {
  match self {
    :paid(bin) | :overage(bin) | :held(bin) => bin
    :void(matched) => matched
    :flagged(_) => none
  }
}

// A run with no `--customer` is for every lift, even one that has no bin.
pub fn is_chosen(bin: Bin?, customer: Str?) -> Bool {
  customer is none or bin?.customer == customer
}

pub spec fn paid_lifts(bins: [Bin], customer: Text) -> Int {
  bins.sum(bin => if bin.customer == customer { Int(bin.paid_lifts) } else { 0 })
}

pub spec fn counts_for(finding: Finding, customer: Text) -> Bool {
  finding.verdict is :paid(bin) | :overage(bin) | :held(bin) and bin.customer == customer
}

pub spec fn matched_lifts(findings: [Finding], customer: Text) -> Int {
  findings.count(each => counts_for(each, customer))
}

pub spec fn undoubted_lifts(findings: [Finding], customer: Text) -> Int {
  findings.count(each => counts_for(each, customer) and each.doubt is none)
}

pub spec fn overages(findings: [Finding], customer: Text) -> Int {
  findings.count(each => each.verdict is :overage(bin) | :held(bin) and bin.customer == customer)
}

pub spec fn decision_on(lift: Lift, decisions: Decisions) -> Decision {
  if decisions.get(lift.id) is some(ruling) { ruling.decision } else { :undecided }
}

// A lift is void just if the office said so, and only a `count` sets the matching rules aside.
pub spec fn is_placed_rightly(
  finding: Finding,
  bins: [Bin],
  tolerance: Tolerance,
  decisions: Decisions,
) -> Bool {
  decision = decision_on(finding.lift, decisions)
  (finding.verdict is :void(_)) == (decision is :void) and match decision {
    :count(bin) => finding.verdict.bin() == bin
    :undecided | :void =>
      is_best_match(finding.verdict.bin(), bins, finding.lift.reading, tolerance)
  }
}

// The time of the last of these lifts that the report shows with this bin.
pub spec fn last_lifted(findings: [Finding], bin: BinId) -> Moment? {
  latest = findings.last() else return none
  if latest.verdict.bin()?.id == bin { return latest.lift.time }
  last_lifted(findings[..findings.size - 1], bin)
}

pub spec fn due_doubt(finding: Finding, earlier: [Finding], decisions: Decisions) -> Doubt? {
  if decision_on(finding.lift, decisions) is not :undecided { return none }
  bin = try finding.verdict.bin()
  if finding.lift.reading.tag is none { return :no_tag }
  if finding.lift.time - (try last_lifted(earlier, bin.id)) <= 30s { :repeat } else { none }
}

// A customer's paid lifts are pooled over all of their bins.
fn allowances(bins: [Bin]) -> Map<Customer, Int> {
  claim every customer: Customer { (result.get(customer) else 0) == paid_lifts(bins, customer) }

  var totals = Map<Customer, Int>()
  for at, bin in bins {
    invariant every customer: Customer {
      (totals.get(customer) else 0) == paid_lifts(bins[..at], customer)
    }

    totals.get_or_insert(bin.customer, 0) += bin.paid_lifts
  }

  totals
}

// The paid lifts that customers have left. A doubtful lift takes one like any other, and then it's
// `in_doubt` until an undoubted lift comes that would have had it.
type Allowances { unused: Map<Customer, Int>, in_doubt: Map<Customer, Int> = Map() }

fn Allowances.count(edit self, bin: Bin, is_doubtful: Bool) -> Verdict {
  if use_one(edit @unused, bin.customer) {
    if is_doubtful { @in_doubt.increment(bin.customer) }
    return :paid(bin)
  }

  if is_doubtful or use_one(edit @in_doubt, bin.customer) { :held(bin) } else { :overage(bin) }
}

fn doubt_about(lift: Lift, previous: Moment?) -> Doubt? {
  if lift.reading.tag is none { return :no_tag }
  if previous is some(time) and lift.time - time <= 30s { :repeat } else { none }
}

fn flag_for(lift: Lift, scheduled_tags: Set<Text>) -> Flag {
  tag = lift.reading.tag else return :untagged
  if scheduled_tags.has(tag) { :too_far } else { :unknown_tag }
}

// Gives each lift a verdict. The lifts that come first use up a customer's paid lifts, so a late
// upload can add overages, but never takes back one that may already have been billed, though it
// can put one in doubt.
pub fn reconcile(
  day: Schedule,
  lifts: [Lift],
  tolerance: Tolerance,
  decisions: Decisions,
  looks_for_doubts: Bool,
) -> List<Finding> {
  // A schedule has one day's paid lifts, so another day's lifts would be taken for overages.
  proved require fits_in_a_day(lifts)

  claim result.size == lifts.size
  claim every at, finding in result {
    finding.lift == lifts[at] and is_placed_rightly(finding, day.bins, tolerance, decisions)
  }

  claim every customer: Customer {
    overages(result, customer)
      == max(matched_lifts(result, customer) - paid_lifts(day.bins, customer), 0)
  }

  // Nobody pays extra for a lift until they've had every lift that they paid for.
  claim every at, finding in result {
    if finding.verdict is :overage(bin) | :held(bin) {
      matched_lifts(result[..at], bin.customer) >= paid_lifts(day.bins, bin.customer)
    }
  }

  claim every finding in result {
    finding.ruling.decision == decision_on(finding.lift, decisions)
      and finding.ruling.is_refunded == (decisions.get(finding.lift.id)?.is_refunded == true)
  }

  claim every at, finding in result {
    finding.doubt
      == if looks_for_doubts { due_doubt(finding, result[..at], decisions) } else { none }
  }

  // An overage is held just if it's doubtful, or would be paid with the doubtful lifts left out.
  claim every at, finding in result {
    if finding.verdict is :overage(bin) | :held(bin) {
      (finding.verdict is :held(_))
        == (finding.doubt is not none
          or undoubted_lifts(result[..at], bin.customer) < paid_lifts(day.bins, bin.customer))
    }
  }

  // If doubts are looked for, nobody is billed for a void lift, or on a guess at a lift's bin.
  claim every finding in result {
    if looks_for_doubts and finding.verdict is :overage(bin) {
      match decision_on(finding.lift, decisions) {
        :undecided => bin.tag is not none and bin.tag == finding.lift.reading.tag
        :count(named) => bin == named
        :void => false
      }
    }
  }

  // Otherwise, nothing is held.
  claim if not looks_for_doubts {
    every finding in result { finding.verdict is not :held(_) }
  }

  tags = Set.of(day.bins.filter_map(bin => bin.tag))
  var left = Allowances { unused: allowances(day.bins) }
  var lifted_at = Map<BinId, Moment>(), findings = List<Finding>()
  for lift in lifts {
    invariant every customer: Customer {
      (left.unused.get(customer) else 0)
        == max(paid_lifts(day.bins, customer) - matched_lifts(findings, customer), 0)
    }

    invariant every customer: Customer {
      (left.in_doubt.get(customer) else 0) >= 0
        and (left.unused.get(customer) else 0) + (left.in_doubt.get(customer) else 0)
          == max(paid_lifts(day.bins, customer) - undoubted_lifts(findings, customer), 0)
    }

    invariant if looks_for_doubts {
      every bin: BinId { lifted_at.get(bin) == last_lifted(findings, bin) }
    }

    invariant if not looks_for_doubts {
      every customer: Customer { (left.in_doubt.get(customer) else 0) == 0 }
    }

    ruling = decisions.get(lift.id) else Ruling {}
    decision = ruling.decision
    matched: Bin? = match decision {
      :count(bin) => bin.value
      :undecided | :void => day.find_match(lift.reading, tolerance)
    }

    var doubt: Doubt? = none
    if looks_for_doubts and matched is some(bin) {
      if decision is :undecided { doubt = doubt_about(lift, lifted_at.get(bin.id)) }
      lifted_at[bin.id] = lift.time
    }

    verdict: Verdict = match matched {
      _ if decision is :void => :void(matched)
      none => :flagged(flag_for(lift, tags))
      some(bin) => left.count(bin, is_doubtful: doubt is not none)
    }

    findings.push(Finding { lift, verdict, doubt, ruling })
  }

  findings
}

// Returns false if the customer has none left.
fn use_one(edit counts: Map<Customer, Int>, customer: Customer) -> Bool {
  edit left = counts.get(customer) else return false
  if left == 0 { return false }
  left -= 1
  true
}
