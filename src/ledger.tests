import system { FakeDisk }
import ./samples { flagged, voided }

with Fs, Disk, FileInfo, FileControl = FakeDisk.new()

fn new_ledger() -> LedgerFolder {
  io.make_folders("ledger")
  LedgerFolder.open("ledger")
}

test "an entry is kept until it's replaced or forgotten" {
  time = Moment.checked_from_micros(1_800_000_000_123_456) else panic("that is in 2027")
  charge = Charge { lift_id: "L1", customer: "ann", bin_id: 7, time }
  with Ledger = new_ledger() {
    expect entry("L1") is none

    for state in State.all {
      record(charge, state)
      expect entry("L1") == Entry { charge, state } and entry("L2") is none
    }

    forget("L1")
    expect entry("L1") is none
  }
}

test "the longest ids each have an entry of their own" {
  ids: List<LiftId> = ["a".repeat(199) + "1", "a".repeat(199) + "2"]
  with Ledger = new_ledger() {
    for id in ids {
      expect entry(id) is none
      record(Charge { lift_id: id, customer: "ann", bin_id: 7, time: Moment.epoch() }, :sent)
      expect entry(id)?.charge.lift_id == id
    }
  }
}

// A release that couldn't find the entries of the one before it would bill their lifts again.
test "an entry that's already in an office's ledger is still read" {
  with Ledger = new_ledger() {
    io.save(
      "ledger/L1.json",
      `{"charge":{"lift_id":"L1","customer":"ann","bin_id":7,"time":"1970-01-01T00:00:00.000Z"},`
        + `"state":"billed"}`,
    )
    charge = Charge { lift_id: "L1", customer: "ann", bin_id: 7, time: Moment.epoch() }
    expect entry("L1") == Entry { charge, state: :billed }
  }
}

test "a damaged entry isn't mistaken for a lift that was never billed" {
  with Ledger = new_ledger() {
    io.save("ledger/L1.json", each("", `{"charge":`, `{}`))
    expect entry("L1") fails LedgerError { .. }
  }
}

test "a missing folder isn't taken for an empty ledger" {
  expect LedgerFolder.open("ledgre") fails LedgerError { .. }
}

test "only one run has the ledger at a time" {
  first = new_ledger()
  expect LedgerFolder.open("ledger") fails LedgerError {
    message: "another run is using the ledger",
  }

  _ = take first
  with Ledger = LedgerFolder.open("ledger") { expect entry("L1") is none }
}

test "a ledger that has admitted decisions needs them from then on, even after a power cut" {
  book = new_ledger()
  for _ in 0..2 { book.admit([], has_decisions: false) }
  expect io.list_names("ledger").is_empty()

  book.admit([], has_decisions: true)
  _ = take book
  Disk.restart(each(0..10))
  reopened = LedgerFolder.open("ledger")
  expect reopened.admit([], has_decisions: false) fails LedgerError { .. }
  expect reopened.admit([], has_decisions: true) succeeds
}

test "a refusal leaves the ledger empty, whichever step of the marking fails" {
  book = new_ledger()
  Fs.failing_changes = [each(0..8)]
  book.admit([], has_decisions: true) catch e {
    if e is LedgerError(_) {
      expect io.list_names("ledger").is_empty()
      return
    }
  }

  expect book.admit([], has_decisions: false) fails LedgerError { .. }
}

test "a mark that can't be looked for isn't taken for no mark" {
  book = new_ledger()
  Fs.denied = ["ledger/needs-decisions.txt"]
  expect book.admit([], has_decisions: false) fails LedgerError { .. }
}

test "the voids that are already in an office's ledger are still read, and are added to" {
  book = new_ledger()
  io.save("ledger/voids.txt", `{"lifts":["L1"]}`)
  expect book.admit([flagged("L1")], has_decisions: each(false, true)) fails LedgerError { .. }

  book.admit([flagged("l1"), voided("L2")], has_decisions: true)
  expect io.read_text("ledger/voids.txt") == `{"lifts":["L1","L2"]}`
}

test "voids that are damaged or can't be read aren't taken for none, and aren't replaced" {
  book = new_ledger()
  (saved, is_denied) =
    each(("", false), (`{"lifts":["L1"`, false), (`{}`, false), (`{"lifts":["L1"]}`, true))
  io.save("ledger/voids.txt", saved)
  if is_denied { Fs.denied = ["ledger/voids.txt"] }
  expect book.admit([voided("L2")], has_decisions: true) fails LedgerError { .. }

  Fs.denied = []
  expect io.list_names("ledger") == ["voids.txt"] and io.read_text("ledger/voids.txt") == saved
}
