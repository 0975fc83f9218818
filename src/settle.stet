// Bills the overages: for each one, fetch the photo, mark the ledger, and then submit the charge.
import ./billing { Billing, Charge }
import ./ledger { Entry, Ledger }
import ./photos { Photos }
import ./reconcile { Finding }
import ./report { Line, Outcome }

// One lift's trouble doesn't hold up the others, and a later run takes up whatever is left.
pub fn settle_all(book: Ledger, findings: [Finding]) -> List<Line> {
  var lines = List<Line>()
  for finding in findings {
    outcome = settle(book, finding) catch e {
      Outcome { status: :ledger_failed, detail: e.message }
    }

    lines.push(Line { finding, outcome })
  }

  lines
}

fn charge_for(finding: Finding) -> Charge? {
  :overage(bin) = finding.verdict else return none
  Charge {
    lift_id: finding.lift.id,
    customer: bin.customer,
    bin_id: bin.id,
    time: finding.lift.time,
  }
}

fn settle(book: Ledger, finding: Finding) -> Outcome {
  due = charge_for(finding)
  entry = book.entry(finding.lift.id) else {
    charge = due else return report.unbilled(finding)
    return bill(book, charge, was_sent: false)
  }

  // The schedule or the uploads have changed since this lift was sent. It's not billed again.
  if due != entry.charge { return Outcome { status: :review, detail: describe(entry) } }

  match entry.state {
    :billed => Outcome { status: :already_billed }
    :sent => resume(book, entry.charge)
  }
}

// An earlier run never learned what became of this charge. The key alone can't make it safe to send
// again, since the server may have forgotten an old key. The look-up alone can't either, since a
// recent charge may still be on its way. Together they cover both.
fn resume(book: Ledger, charge: Charge) -> Outcome {
  match Billing.look_up(charge.lift_id) {
    :present => {
      book.record(charge, :billed)
      Outcome { status: :already_billed }
    }
    :absent => bill(book, charge, was_sent: true)
    :unknown(why) => Outcome { status: :unconfirmed, detail: "billing: {why}" }
    :timed_out | :canceled | :malformed => Outcome {
      status: :unconfirmed,
      detail: "billing: interrupted",
    }
  }
}

fn describe(entry: Entry) -> Text {
  charge = entry.charge
  verb = match entry.state {
    :billed => "was billed"
    :sent => "may have been billed"
  }

  "{verb} to {charge.customer} for bin {charge.bin_id} at {charge.time}"
}

// `was_sent` says that an earlier run may have billed this charge.
fn bill(book: Ledger, charge: Charge, was_sent: Bool) -> Outcome {
  photo = match Photos.fetch(charge.lift_id) {
    :found(frame) => frame
    :unavailable(why) | :silent(why) => return left_over(was_sent, "no photo: {why}")
    :timed_out | :canceled | :malformed => return left_over(was_sent, "no photo: interrupted")
  }

  book.record(charge, :sent)
  match Billing.submit(charge, photo) {
    :accepted => {
      book.record(charge, :billed)
      Outcome { status: :billed }
    }
    :refused(why) | :unreachable(why) => {
      // With its mark gone, the lift can be billed afresh once the schedule has been corrected.
      if not was_sent { book.forget(charge.lift_id) }
      left_over(was_sent, "billing: {why}")
    }
    :unconfirmed(why) => Outcome { status: :unconfirmed, detail: "billing: {why}" }
    :timed_out | :canceled | :malformed => Outcome {
      status: :unconfirmed,
      detail: "billing: interrupted",
    }
  }
}

// The outcome of a charge that this run didn't make.
fn left_over(was_sent: Bool, detail: Str) -> Outcome {
  Outcome { status: if was_sent { :unconfirmed } else { :not_billed }, detail }
}
