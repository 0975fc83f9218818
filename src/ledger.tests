import system { FakeDisk }

with Fs, Disk, FileInfo, FileControl = FakeDisk.new()

fn new_ledger() -> Ledger {
  io.make_folders("ledger")
  Ledger.open("ledger")
}

test "an entry is kept until it's replaced or forgotten" {
  ledger = new_ledger()
  time = Moment.checked_from_micros(1_800_000_000_123_456) else panic("that is in 2027")
  charge = Charge { lift_id: "L1", customer: "ann", bin_id: 7, time }
  expect ledger.entry("L1") is none

  for state in State.all {
    ledger.record(charge, state)
    expect ledger.entry("L1") == Entry { charge, state } and ledger.entry("L2") is none
  }

  ledger.forget("L1")
  expect ledger.entry("L1") is none
}

test "a damaged entry isn't mistaken for a lift that was never billed" {
  ledger = new_ledger()
  io.save("ledger/L1.json", each("", `{"charge":`, `{}`))
  expect ledger.entry("L1") fails LedgerError { .. }
}

test "a missing folder isn't taken for an empty ledger" {
  expect Ledger.open("ledgre") fails LedgerError { .. }
}

test "only one run has the ledger at a time" {
  first = new_ledger()
  expect Ledger.open("ledger") fails LedgerError { message: "another run is using the ledger" }
  _ = take first
  expect Ledger.open("ledger").entry("L1") is none
}
