// Bills the overages: for each one, look it up, fetch the photo, mark the ledger, and then submit
// the charge.
import ./billing { Billing, Charge }
import ./ledger { Entry, Ledger }
import ./lifts { LiftId }
import ./photos { Photos }
import ./reconcile { Finding, is_chosen }
import ./report { Line, Outcome, Status }

pub type Patience = Int where it >= 1

// One lift's trouble doesn't hold up the others, and a later run takes up whatever is left. But a
// stalled server costs minutes for each overage, so the calls stop once `patience` of them have met
// an outage with none billed in between.
//
// If there's a `customer`, every other lift is put off. Its ledger entry is still read, since it
// may have been sent as that customer's charge.
pub fn settle_all(findings: [Finding], patience: Patience, customer: Str?) -> List<Line> {
  claim result.map(line => line.finding) == findings

  // A run is just one turn of `settle` after another, which the proof in retries.stet relies on.
  claim never uses Billing except [settle]
  claim never uses Ledger except [settle]
  claim never uses tasks except [settle]

  // No charge leaves until its own lift's photo has been fetched, and it carries that photo.
  claim before Billing.submit(charge, photo, _) {
    Photos.fetch(lift: charge.lift_id) returned :found(photo)
  }

  // No charge leaves until the ledger has it, so a run that is cut off can't lose track of one.
  claim before Billing.submit(charge, _, _) { last ledger.record(charge, :sent) returned _ }

  // A charge leaves only if the billing server has said that it doesn't have it.
  claim before Billing.submit(charge, _, _) {
    last Billing.look_up(asked) returned :absent and asked == charge.lift_id
  }

  // And only if the ledger had no entry for its lift, or had this same charge as unconfirmed.
  claim before Billing.submit(charge, _, _) {
    last ledger.entry(lift) returned found and lift == charge.lift_id and match found {
      none => true
      some(entry) => entry.state is :sent and entry.charge == charge
    }
  }

  // Only an overage is charged for, and only to the customer whose bin it matched.
  claim before Billing.submit(charge, _, _) {
    any finding in findings { is_due(charge, finding) }
  }

  // A run for one customer charges nobody else, and calls no server for any other lift.
  claim before Billing.submit(charge, _, _) {
    if customer is some(name) { charge.customer == name }
  }

  claim before Billing.look_up(lift) { is_to_bill(lift, findings, customer) }
  claim before Photos.fetch(lift) { is_to_bill(lift, findings, customer) }

  // An overage is either billed, reported as open, or one that the office has refunded.
  claim every line in result {
    if line.finding.verdict is :overage(_) | :held(_) {
      line.outcome.status.is_open
        or line.outcome.status is :billed | :already_billed
        or (line.outcome.status is :refunded and line.finding.is_refunded)
    }
  }

  // Each line has the outcome of its own lift's turn.
  claim every line in result {
    line.outcome.status is :ledger_failed or any settle(finding) returned outcome {
      finding == line.finding and outcome == line.outcome
    }
  }

  var lines = List<Line>(), outages = 0
  for finding in findings {
    is_put_off = outages >= patience or not is_chosen(finding.verdict.bin(), customer)
    outcome = settle(finding, is_put_off) catch e {
      Outcome { status: :ledger_failed, detail: e.message }
    }

    if outcome.is_outage { outages += 1 }
    if outcome.status is :billed { outages = 0 }
    lines.push(Line { finding, outcome })
  }

  lines
}

// Only a lift that's put off for the servers' sake is listed with this detail.
const not_tried = "not tried, because a server keeps failing"
const not_in_ledger = "the billing server has a charge for this lift, but the ledger doesn't"

fn charge_for(finding: Finding) -> Charge? {
  :overage(bin) = finding.verdict else return none
  Charge {
    lift_id: finding.lift.id,
    customer: bin.customer,
    bin_id: bin.id,
    time: finding.lift.time,
  }
}

spec fn is_due(charge: Charge, finding: Finding) -> Bool {
  finding.verdict is :overage(bin)
    and charge.lift_id == finding.lift.id
    and charge.time == finding.lift.time
    and charge.customer == bin.customer
    and charge.bin_id == bin.id
}

spec fn is_to_bill(lift: LiftId, findings: [Finding], customer: Str?) -> Bool {
  any finding in findings {
    finding.lift.id == lift
      and finding.verdict is :overage(bin)
      and if customer is some(name) { bin.customer == name }
  }
}

// A lift that's put off is only checked against the ledger, and is left for a later run.
pub fn settle(finding: Finding, is_put_off: Bool) -> Outcome {
  claim if succeeds and finding.verdict is :overage(_) | :held(_) {
    result.status.is_open or result.status is :billed | :already_billed | :refunded
  }

  // A lift that was sent and is no longer due is never sent again. Only such a lift is `refunded`,
  // and only if the office has marked it.
  claim if succeeds {
    last ledger.entry(lift) returned found
      and lift == finding.lift.id
      and if found is some(entry) and not is_due(entry.charge, finding) {
        result.status == if finding.is_refunded { :refunded } else { :review }
          and result.sent_to == entry.charge.customer
          and Billing.submit never called
      } else {
        result.status is not :review | :refunded and result.sent_to is none
      }
  }

  // No server is called for a held or void lift, or any other that isn't to be billed.
  claim if is_put_off or finding.verdict is not :overage(_) {
    Billing.look_up never called and Photos.fetch never called and Billing.submit never called
  }

  claim Billing.submit.calls.size <= 1
  claim if succeeds and result.status is :billed {
    Billing.submit returned :accepted
      and last ledger.record(_, state) returned _
      and state is :billed
  }

  // A charge's time counts from before its look-up.
  claim billing.new_deadline.calls.size <= 1
  claim before Billing.look_up { billing.new_deadline returned _ }
  claim before Billing.submit(_, _, deadline) { billing.new_deadline returned deadline }

  // A ledger entry is removed only if this call made it, and its charge certainly wasn't billed.
  claim before ledger.forget(lift) {
    lift == finding.lift.id
      and ledger.entry(lift) returned none
      and Billing.submit returned :refused(_) | :unreachable(_)
  }

  due = charge_for(finding)
  entry = ledger.entry(finding.lift.id) else {
    charge = due else return report.unbilled(finding)
    return if is_put_off { left_over(false, not_tried) } else { bill(charge, was_sent: false) }
  }

  // The input has changed since this lift was sent. It's not billed again.
  if due != entry.charge {
    status: Status = if finding.is_refunded { :refunded } else { :review }
    return Outcome { status, detail: describe(entry), sent_to: entry.charge.customer }
  }

  match entry.state {
    :billed => Outcome { status: :already_billed }
    :sent if is_put_off => left_over(true, not_tried)
    :sent => bill(entry.charge, was_sent: true)
  }
}

fn describe(entry: Entry) -> Text {
  charge = entry.charge
  verb = match entry.state {
    :billed => "was billed"
    :sent => "may have been billed"
  }

  "{verb} to {charge.customer} for bin {charge.bin_id} at {charge.time}"
}

// `was_sent` says that the ledger has this charge as unconfirmed. A lift with no entry is looked up
// too, since this may not be the ledger that it was billed with. The key alone can't make a charge
// safe to send, since the server may have forgotten an old key. The look-up alone can't either,
// since a recent charge may still be on its way. Together they cover both.
fn bill(charge: Charge, was_sent: Bool) -> Outcome {
  deadline = billing.new_deadline()
  match Billing.look_up(charge.lift_id) {
    :absent => send(charge, was_sent, deadline)
    :present if was_sent => {
      ledger.record(charge, :billed)
      Outcome { status: :already_billed }
    }
    // A look-up doesn't say who was billed, so there's nothing to write in the ledger.
    :present => Outcome { status: :already_billed, detail: not_in_ledger }
    :unknown(why) => outage(was_sent, "billing: {why}")
    :timed_out | :canceled | :malformed => outage(was_sent, "billing: interrupted")
  }
}

fn send(charge: Charge, was_sent: Bool, deadline: Moment) -> Outcome {
  photo = match Photos.fetch(charge.lift_id) {
    :found(frame) => frame
    :unavailable(why) => return left_over(was_sent, "no photo: {why}")
    :failing(why) => return outage(was_sent, "no photo: {why}")
    :timed_out | :canceled | :malformed => return outage(was_sent, "no photo: interrupted")
  }

  ledger.record(charge, :sent)
  answer = Billing.submit(charge, photo, deadline)

  // With its mark gone, the lift can be billed afresh once the schedule has been corrected.
  if answer is :refused(_) | :unreachable(_) and not was_sent { ledger.forget(charge.lift_id) }

  match answer {
    :accepted => {
      ledger.record(charge, :billed)
      Outcome { status: :billed }
    }
    :refused(why) => left_over(was_sent, "billing: {why}")
    :unreachable(why) => outage(was_sent, "billing: {why}")
    :unconfirmed(why) => outage(true, "billing: {why}")
    :timed_out | :canceled | :malformed => outage(true, "billing: interrupted")
  }
}

// The outcome of an overage that this run leaves for a later one.
fn left_over(may_be_billed: Bool, detail: Str) -> Outcome {
  Outcome { status: if may_be_billed { :unconfirmed } else { :not_billed }, detail }
}

fn outage(may_be_billed: Bool, detail: Str) -> Outcome {
  Outcome { ..left_over(may_be_billed, detail), is_outage: true }
}
