import io
import system { FakeDisk }
import ./ledger { Ledger, LedgerFolder }
import ./lifts { LiftId }
import ./photos { Photo }
import ./samples { flagged, overage, refunded, with_verdict }
import ./schedule { Bin }

shared type Camera {}

Camera is Photos {
  fn fetch(self, lift: LiftId) -> Photos.fetch {
    :found(Photo { media_type: "image/jpeg", bytes: "frame of {lift}".bytes })
  }
}

shared type Accounts { billed: Set<Text> = Set() }

Accounts is Billing {
  fn submit(edit self, charge: Charge, _photo: Photo, _deadline: Moment) -> Billing.submit {
    @billed.add(charge.lift_id)
    :accepted
  }

  fn look_up(self, lift: LiftId) -> Billing.look_up {
    if @billed.has(lift) { :present } else { :absent }
  }
}

with Photos = Camera {}, Billing = Accounts {}, Fs, Disk, FileInfo, FileControl = FakeDisk.new()

fn outcomes(findings: [Finding], patience: Patience = 5, customer: Str? = none) -> List<Outcome> {
  io.make_folders("ledger")
  with Ledger = LedgerFolder.open("ledger") {
    settle_all(findings, patience, customer).map(line => line.outcome)
  }
}

fn run(findings: [Finding], patience: Patience = 5, customer: Str? = none) -> List<Status> {
  outcomes(findings, patience, customer).map(outcome => outcome.status)
}

test "each charge comes after its own lift's photo, and carries it" {
  Photos.fetch.answer_next(each(:unavailable("status 404"), :failing("timed out"), :canceled))
  findings = [overage("a"), flagged("b"), overage("c"), overage("d")]
  expect run(findings) == [:not_billed, :flagged, :billed, :billed]
  expect run(findings) == [:billed, :flagged, :already_billed, :already_billed]

  expect Billing.submit.calls.map(call => call.args.charge.lift_id) == ["c", "d", "a"]
  expect before Billing.submit(charge, photo, _) {
    Photos.fetch(lift: charge.lift_id) returned :found(photo)
  }
}

test "a refused charge can go to the right customer once the schedule is corrected" {
  Billing.submit.answer_next(each(:refused("status 422"), :unreachable("refused")))
  expect run([overage("a", "anne")]) == [:not_billed]
  expect run([overage("a", "ann")]) == [:billed]
}

test "a charge stays unconfirmed until the billing server accepts it" {
  Billing.submit.answer_next(each(:unconfirmed("timed out"), :canceled))
  expect run([overage("a")]) == [:unconfirmed]

  Billing.submit.answer_next(:refused("status 401"))
  expect run([overage("a")]) == [:unconfirmed]

  Photos.fetch.answer_next(:unavailable("status 404"))
  expect run([overage("a")]) == [:unconfirmed]
  expect run([overage("a")]) == [:billed]
}

test "an unconfirmed charge isn't sent again unless the server says that it doesn't have it" {
  Billing.submit.answer_next(:unconfirmed("timed out"))
  expect run([overage("a")]) == [:unconfirmed]

  Billing.look_up.answer_next(each(:unknown("status 500"), :canceled))
  expect run([overage("a")]) == [:unconfirmed]

  Billing.look_up.answer_next(:present)
  for _ in 0..2 { expect run([overage("a")]) == [:already_billed] }
  expect Billing.submit.calls.size == 1 and Billing.look_up.calls.size == 3
}

test "a lift with no entry isn't sent unless the server says that it doesn't have it" {
  Billing.look_up.answer_next(each(:unknown("status 500"), :canceled))
  expect run([overage("a"), overage("b")], patience: 1) == [:not_billed, :not_billed]

  Billing.look_up.answer_next(:present)
  expect run([overage("a")]) == [:already_billed] and not io.exists("ledger/a.json")
  expect Photos.fetch never called and Billing.submit never called
}

test "a lift that was sent isn't billed again when its verdict changes" {
  Billing.submit.answer_next(each(:accepted, :unconfirmed("timed out")))
  _ = run([overage("a", "ann")])
  expect run([each(overage("a", "bob"), flagged("a"))]) == [:review]
  expect Billing.submit.calls.size == 1
}

test "a sent lift that's now held or void is for review, or refunded if marked, and calls nobody" {
  Billing.submit.answer_next(each(:accepted, :unconfirmed("timed out")))
  _ = run([overage("a")])

  bin = overage("a").verdict.bin() else panic("an overage has a bin")
  verdict = each<reconcile.Verdict>(
    :held(bin),
    :void(bin),
    :void(none),
    :paid(bin),
    :overage(Bin { ..bin, id: 8 }),
  )
  changed = with_verdict("a", verdict)
  review = outcomes([changed])[0]
  expect review.status == :review
  expect outcomes([refunded(changed)])
    == [Outcome { status: :refunded, detail: review.detail, sent_to: "ann" }]
  expect Billing.look_up.calls.size == 1 and Photos.fetch.calls.size == 1
  expect Billing.submit.calls.size == 1
}

test "a refunded mark changes no other status" {
  bin = overage("a").verdict.bin() else panic("an overage has a bin")
  findings = [
    overage("a"),
    overage("b"),
    flagged("c"),
    with_verdict("d", :paid(bin)),
    with_verdict("e", :held(bin)),
    with_verdict("f", :void(bin)),
  ].map(finding => refunded(finding))

  Photos.fetch.answer_next(:unavailable("status 404"))
  Billing.submit.answer_next(:unconfirmed("timed out"))
  expect run(findings) == [:not_billed, :unconfirmed, :flagged, :paid, :held, :void]
  expect run(findings[..2]) == [:billed, :billed]
  expect run(findings[..2]) == [:already_billed, :already_billed]
}

test "the calls stop after outages in a row, but the report is still true" {
  Billing.submit.answer_next(:unconfirmed("timed out"))
  expect run([overage("y"), overage("z")]) == [:unconfirmed, :billed]

  Photos.fetch.answer_next(:failing("timed out"))
  Billing.submit.answer_next(:unreachable("refused"))
  findings = [overage("a"), flagged("b"), overage("c"), overage("d"), overage("y"), overage("z")]
  expect run(findings, patience: 2)
    == [:not_billed, :flagged, :not_billed, :not_billed, :unconfirmed, :already_billed]
  expect Photos.fetch(lift: "d") never called
  expect Billing.look_up.calls.map(call => call.args.lift) == ["y", "z", "a", "c"]
}

test "missing photos, and outages that pass, don't stop the run" {
  for _ in 0..2 { Photos.fetch.answer_next(:unavailable("status 404")) }
  for _ in 0..2 {
    Billing.submit.answer_next(:unconfirmed("timed out"))
    Billing.submit.answer_next(:accepted)
  }

  ids: List<LiftId> = ["a", "b", "c", "d", "e", "f", "g"]
  expect run(ids.map(id => overage(id)), patience: 2)
    == [:not_billed, :not_billed, :unconfirmed, :billed, :unconfirmed, :billed, :billed]
}

test "a refused charge doesn't count against the patience" {
  Billing.submit.answer_next(:refused("status 422"))
  expect run([overage("a"), overage("b")], patience: 1) == [:not_billed, :billed]
}

test "a failed look-up counts against the patience, and an old charge doesn't restore it" {
  Billing.submit.answer_next(:unconfirmed("timed out"))
  expect run([overage("a"), overage("b")]) == [:unconfirmed, :billed]

  Billing.look_up.answer_next(each(:unknown("status 500"), :canceled))
  expect run([overage("a"), overage("b"), overage("c")], patience: 1)
    == [:unconfirmed, :already_billed, :not_billed]
}

test "each overage that's left open says why" {
  Photos.fetch.answer_next(:unavailable("status 404"))
  Photos.fetch.answer_next(:failing("timed out"))
  Billing.submit.answer_next(:refused("status 422"))
  Billing.submit.answer_next(:unreachable("no route"))
  Billing.submit.answer_next(:unconfirmed("status 500"))
  ids: List<LiftId> = ["a", "b", "c", "d", "e", "f"]
  expect outcomes(ids.map(id => overage(id)), patience: 3).map(outcome => outcome.detail) == [
    "no photo: status 404",
    "no photo: timed out",
    "billing: status 422",
    "billing: no route",
    "billing: status 500",
    "not tried, because a server keeps failing",
  ]

  Billing.look_up.answer_next(:unknown("status 502"))
  expect outcomes([overage("e")])[0].detail == "billing: status 502"
  expect outcomes([flagged("e")])[0].detail
    == "may have been billed to ann for bin 7 at 1970-01-01T00:00:00.000Z"

  io.save("ledger/e.json", "")
  expect outcomes([overage("e")])[0].detail.starts_with("ledger ledger/e.json: ")
}

test "on a disk that ignores case, a lift isn't given the charge of one whose id differs in case" {
  Fs.ignores_case = true
  expect run([overage("a", "ann"), overage("A", "bob")]) == [:billed, :ledger_failed]
  expect run([overage("a", "ann"), flagged("A")]) == [:already_billed, :ledger_failed]
}

test "a damaged ledger entry holds up only its own lift" {
  expect run([overage("a")]) == [:billed]
  io.save("ledger/a.json", "")
  expect run([overage("a"), overage("b")]) == [:ledger_failed, :billed]
  expect Billing.submit.calls.size == 2
}

test "a run for one customer calls nobody for the others, and a later run bills them" {
  Billing.submit.answer_next(:unconfirmed("timed out"))
  expect run([overage("a", "bob")]) == [:unconfirmed]
  entry = io.read("ledger/a.json")

  // The lifts that are put off don't use up the patience.
  findings = [overage("a", "bob"), overage("b", "anne"), flagged("c"), overage("d", "ann")]
  expect run(findings, patience: 1, customer: "ann")
    == [:unconfirmed, :not_billed, :flagged, :billed]
  expect outcomes(findings[1..2], customer: "ann")[0].detail
    == "not tried, because the run is for another customer"
  expect Billing.look_up.calls.map(call => call.args.lift) == ["a", "d"]
  expect Photos.fetch.calls.size == 2 and Billing.submit.calls.size == 2
  expect io.read("ledger/a.json") == entry and not io.exists("ledger/b.json")

  expect run(findings) == [:billed, :billed, :flagged, :already_billed]
}

test "an old charge concerns the customer that it was sent for, and the one its lift shows now" {
  Billing.submit.answer_next(each(:accepted, :unconfirmed("timed out")))
  _ = run([overage("a", "ann"), overage("b", "ann"), overage("c", "bob")])

  is_refunded = each(false, true)
  findings = [overage("a", "bob"), flagged("b"), overage("c", "bob"), flagged("d")].map(
    finding => if is_refunded { refunded(finding) } else { finding }
  )
  (customer, ids) = each<(Text?, Text)>((none, "abcd"), ("ann", "ab"), ("bob", "ac"), ("cy", ""))
  with Ledger = LedgerFolder.open("ledger") {
    lines = settle_all(findings, 5, customer).filter(line => line.concerns(customer))
    expect lines.map(line => "{line.finding.lift.id}").join("") == ids
  }
}
