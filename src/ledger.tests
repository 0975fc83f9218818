import system { FakeDisk }

with Fs, Disk, FileInfo, FileControl = FakeDisk.new()

pub fn new_ledger() -> LedgerFolder {
  io.make_folders("ledger")
  LedgerFolder.open("ledger")
}

test "an entry is kept until it's replaced or forgotten" {
  time = Moment.checked_from_micros(1_800_000_000_123_456) else panic("that is in 2027")
  charge = Charge { lift_id: "L1", customer: "ann", bin_id: 7, time }
  with Ledger = new_ledger() {
    expect entry("L1") is none

    for state in State.all {
      record(charge, state)
      expect entry("L1") == Entry { charge, state } and entry("L2") is none
    }

    forget("L1")
    expect entry("L1") is none
  }
}

test "the longest ids each have an entry of their own" {
  ids: List<LiftId> = ["a".repeat(199) + "1", "a".repeat(199) + "2"]
  with Ledger = new_ledger() {
    for id in ids {
      expect entry(id) is none
      record(Charge { lift_id: id, customer: "ann", bin_id: 7, time: Moment.epoch() }, :sent)
      expect entry(id)?.charge.lift_id == id
    }
  }
}

// A release that couldn't find the entries of the one before it would bill their lifts again.
test "an entry that's already in an office's ledger is still read" {
  with Ledger = new_ledger() {
    io.save(
      "ledger/L1.json",
      `{"charge":{"lift_id":"L1","customer":"ann","bin_id":7,"time":"1970-01-01T00:00:00.000Z"},`
        + `"state":"billed"}`,
    )
    charge = Charge { lift_id: "L1", customer: "ann", bin_id: 7, time: Moment.epoch() }
    expect entry("L1") == Entry { charge, state: :billed }
  }
}

test "a damaged entry isn't mistaken for a lift that was never billed" {
  with Ledger = new_ledger() {
    io.save("ledger/L1.json", each("", `{"charge":`, `{}`))
    expect entry("L1") fails LedgerError { .. }
  }
}

test "a missing folder isn't taken for an empty ledger" {
  expect LedgerFolder.open("ledgre") fails LedgerError { .. }
}

test "only one run has the ledger at a time" {
  first = new_ledger()
  expect LedgerFolder.open("ledger") fails LedgerError {
    message: "another run is using the ledger",
  }

  _ = take first
  with Ledger = LedgerFolder.open("ledger") { expect entry("L1") is none }
}
