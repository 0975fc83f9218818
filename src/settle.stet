// Bills the overages: for each one, look it up, fetch the photo, record the charge in the ledger,
// and then submit it.
import ./billing { Billing, Charge }
import ./ledger { Entry, Ledger }
import ./lifts { LiftId }
import ./photos { Photos }
import ./reconcile { Finding, is_chosen }
import ./report { Line, Outcome, Status }

pub type Patience = Int where it >= 1

// Why a run calls no server for a lift.
pub table PutOff | detail: Str {
  other_customer | "not tried, because the run is for another customer"
  server_failing | "not tried, because a server keeps failing"
}

// What one lift's turn came to. An outage is trouble that seems to be with a server, and not with
// this one lift.
pub data Settled { outcome: Outcome, is_outage: Bool = false }

// What's known of a charge that the billing server hasn't confirmed, and how that's reported.
table Standing  | status: Status {
  not_billed    | :not_billed
  may_be_billed | :unconfirmed
}

// One lift's trouble doesn't hold up the others, and a later run takes up whatever is left. But a
// stalled server costs minutes for each overage, so the calls stop once `patience` of them have met
// an outage with none billed in between.
//
// If there's a `customer`, every other lift is put off. Its ledger entry is still read, since it
// may have been sent as that customer's charge.
pub fn settle_all(findings: [Finding], patience: Patience, customer: Str?) -> List<Line> {
  claim result.map(line => line.finding) == findings

  // A run is just one turn of `settle` after another, which the proof in retries.stet relies on.
  claim never uses Billing except [settle]
  claim never uses Ledger except [settle]
  claim never uses tasks except [settle]

  // No charge leaves until its own lift's photo has been fetched, and it carries that photo.
  claim before Billing.submit(charge, photo, _) {
    Photos.fetch(lift: charge.lift_id) returned :found(photo)
  }

  // No charge leaves until the ledger has it, so a run that is cut off can't lose track of one.
  claim before Billing.submit(charge, _, _) { last ledger.record(charge, :sent) returned _ }

  // A charge leaves only if the billing server has said that it doesn't have it.
  claim before Billing.submit(charge, _, _) {
    last Billing.look_up(asked) returned :absent and asked == charge.lift_id
  }

  // And only if the ledger had no entry for its lift, or had this same charge as unconfirmed.
  claim before Billing.submit(charge, _, _) {
    last ledger.entry(lift) returned found and lift == charge.lift_id and match found {
      none => true
      some(entry) => entry.state is :sent and entry.charge == charge
    }
  }

  // Only an overage is charged for, and only to the customer whose bin it matched.
  claim before Billing.submit(charge, _, _) {
    any finding in findings { is_due(charge, finding) }
  }

  // A run for one customer charges nobody else, and calls no server for any other lift.
  claim before Billing.submit(charge, _, _) {
    if customer is some(name) { charge.customer == name }
  }

  claim before Billing.look_up(lift) { is_to_bill(lift, findings, customer) }
  claim before Photos.fetch(lift) { is_to_bill(lift, findings, customer) }

  // An overage is either billed, reported as open, or one that the office has refunded.
  claim every line in result {
    if line.finding.verdict is :overage(_) | :held(_) {
      line.outcome.status.is_open
        or line.outcome.status is :billed | :already_billed
        or (line.outcome.status is :refunded and line.finding.ruling.is_refunded)
    }
  }

  // Each line has the outcome of its own lift's turn.
  claim every line in result {
    line.outcome.status is :ledger_failed or any settle(finding) returned settled {
      finding == line.finding and settled.outcome == line.outcome
    }
  }

  var lines = List<Line>(), outages = 0
  for finding in findings {
    put_off: PutOff? = if not is_chosen(finding.verdict.bin(), customer) {
      :other_customer
    } else if outages >= patience {
      :server_failing
    } else {
      none
    }

    Settled { outcome, is_outage } = settle(finding, put_off) catch e {
      ended(Outcome { status: :ledger_failed, detail: e.message })
    }

    if is_outage { outages += 1 }
    if outcome.status is :billed { outages = 0 }
    lines.push(Line { finding, outcome })
  }

  lines
}

const not_in_ledger = "the billing server has a charge for this lift, but the ledger doesn't"

fn charge_for(finding: Finding) -> Charge? {
  :overage(bin) = finding.verdict else return none
  Charge {
    lift_id: finding.lift.id,
    customer: bin.customer,
    bin_id: bin.id,
    time: finding.lift.time,
  }
}

spec fn is_due(charge: Charge, finding: Finding) -> Bool {
  finding.verdict is :overage(bin)
    and charge.lift_id == finding.lift.id
    and charge.time == finding.lift.time
    and charge.customer == bin.customer
    and charge.bin_id == bin.id
}

spec fn is_to_bill(lift: LiftId, findings: [Finding], customer: Str?) -> Bool {
  any finding in findings {
    finding.lift.id == lift
      and finding.verdict is :overage(bin)
      and if customer is some(name) { bin.customer == name }
  }
}

// A lift that's put off is only checked against the ledger, and is left for a later run.
pub fn settle(finding: Finding, put_off: PutOff?) -> Settled {
  claim if succeeds and finding.verdict is :overage(_) | :held(_) {
    result.outcome.status.is_open or result.outcome.status is :billed | :already_billed | :refunded
  }

  // A lift that was sent and is no longer due is never sent again. Only such a lift is `refunded`,
  // and only if the office has said so.
  claim if succeeds {
    last ledger.entry(lift) returned found
      and lift == finding.lift.id
      and if found is some(entry) and not is_due(entry.charge, finding) {
        result.outcome.status == if finding.ruling.is_refunded { :refunded } else { :review }
          and result.outcome.sent_to == entry.charge.customer
          and Billing.submit never called
      } else {
        result.outcome.status is not :review | :refunded and result.outcome.sent_to is none
      }
  }

  // No server is called for a held or void lift, or any other that isn't to be billed.
  claim if put_off is not none or finding.verdict is not :overage(_) {
    Billing.look_up never called and Photos.fetch never called and Billing.submit never called
  }

  claim Billing.submit.calls.size <= 1
  claim if succeeds and result.outcome.status is :billed {
    Billing.submit returned :accepted
      and last ledger.record(_, state) returned _
      and state is :billed
  }

  // A charge's time counts from before its look-up.
  claim billing.new_deadline.calls.size <= 1
  claim before Billing.look_up { billing.new_deadline returned _ }
  claim before Billing.submit(_, _, deadline) { billing.new_deadline returned deadline }

  // A ledger entry is removed only if this call made it, and its charge certainly wasn't billed.
  claim before ledger.forget(lift) {
    lift == finding.lift.id
      and ledger.entry(lift) returned none
      and Billing.submit returned :refused(_) | :unreachable(_)
  }

  due = charge_for(finding)
  entry = ledger.entry(finding.lift.id) else {
    charge = due else return ended(report.unbilled(finding))
    return bill(charge, :not_billed, put_off)
  }

  // The input has changed since this lift was sent. It's not billed again.
  if due != entry.charge {
    status: Status = if finding.ruling.is_refunded { :refunded } else { :review }
    return ended(Outcome { status, detail: describe(entry), sent_to: entry.charge.customer })
  }

  match entry.state {
    :billed => ended(Outcome { status: :already_billed })
    :sent => bill(entry.charge, :may_be_billed, put_off)
  }
}

fn describe(entry: Entry) -> Text {
  charge = entry.charge
  verb = match entry.state {
    :billed => "was billed"
    :sent => "may have been billed"
  }

  "{verb} to {charge.customer} for bin {charge.bin_id} at {charge.time}"
}

// `standing` is what the ledger says of this charge. A lift with no entry is looked up too, since
// this may not be the ledger that it was billed with. The key alone can't make a charge safe to
// send, since the server may have forgotten an old key. The look-up alone can't either, since a
// recent charge may still be on its way. Together they cover both.
fn bill(charge: Charge, standing: Standing, put_off: PutOff?) -> Settled {
  if put_off is some(reason) { return left_over(standing, reason.detail) }

  deadline = billing.new_deadline()
  match Billing.look_up(charge.lift_id) {
    :absent => send(charge, standing, deadline)
    :present if standing is :may_be_billed => {
      ledger.record(charge, :billed)
      ended(Outcome { status: :already_billed })
    }
    // A look-up doesn't say who was billed, so there's nothing to write in the ledger.
    :present => ended(Outcome { status: :already_billed, detail: not_in_ledger })
    :unknown(why) => outage(standing, "billing: {why}")
    :timed_out | :canceled | :malformed => outage(standing, "billing: interrupted")
  }
}

fn send(charge: Charge, standing: Standing, deadline: Moment) -> Settled {
  photo = match Photos.fetch(charge.lift_id) {
    :found(frame) => frame
    :unavailable(why) => return left_over(standing, "no photo: {why}")
    :failing(why) => return outage(standing, "no photo: {why}")
    :timed_out | :canceled | :malformed => return outage(standing, "no photo: interrupted")
  }

  ledger.record(charge, :sent)
  answer = Billing.submit(charge, photo, deadline)

  // With its entry gone, the lift can be billed afresh once the schedule has been corrected.
  if answer is :refused(_) | :unreachable(_) and standing is :not_billed {
    ledger.forget(charge.lift_id)
  }

  match answer {
    :accepted => {
      ledger.record(charge, :billed)
      ended(Outcome { status: :billed })
    }
    :refused(why) => left_over(standing, "billing: {why}")
    :unreachable(why) => outage(standing, "billing: {why}")
    :unconfirmed(why) => outage(:may_be_billed, "billing: {why}")
    :timed_out | :canceled | :malformed => outage(:may_be_billed, "billing: interrupted")
  }
}

fn ended(take outcome: Outcome) -> Settled { Settled { outcome } }

// An overage that this run leaves for a later one.
fn left_over(standing: Standing, detail: Str) -> Settled {
  ended(Outcome { status: standing.status, detail })
}

fn outage(standing: Standing, detail: Str) -> Settled {
  Settled { ..left_over(standing, detail), is_outage: true }
}
