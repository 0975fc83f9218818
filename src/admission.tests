import system { FakeDisk }
import ./ledger { new_ledger }
import ./samples { flagged, voided }

with Fs, Disk, FileInfo, FileControl = FakeDisk.new()

test "a ledger that has admitted decisions needs them from then on, even after a power cut" {
  book = new_ledger()
  for _ in 0..2 { admit(book, [], has_decisions: false) }
  expect io.list_names("ledger").is_empty()

  admit(book, [], has_decisions: true)
  _ = take book
  Disk.restart(each(0..10))
  reopened = LedgerFolder.open("ledger")
  expect admit(reopened, [], has_decisions: false) fails LedgerError { .. }
  expect admit(reopened, [], has_decisions: true) succeeds
}

test "a refusal leaves the ledger empty, whichever step of the first save fails" {
  book = new_ledger()
  Fs.failing_changes = [each(0..8)]
  admit(book, [], has_decisions: true) catch e {
    if e is LedgerError(_) {
      expect io.list_names("ledger").is_empty()
      return
    }
  }

  expect admit(book, [], has_decisions: false) fails LedgerError { .. }
}

test "a needs-decisions.txt that can't be looked for isn't taken for none" {
  book = new_ledger()
  Fs.denied = ["ledger/needs-decisions.txt"]
  expect admit(book, [], has_decisions: false) fails LedgerError { .. }
}

test "the voids that are already in an office's ledger are still read, and are added to" {
  book = new_ledger()
  io.save("ledger/voids.txt", `{"lifts":["L1"]}`)
  expect admit(book, [flagged("L1")], has_decisions: each(false, true)) fails LedgerError { .. }

  admit(book, [flagged("l1"), voided("L2")], has_decisions: true)
  expect io.read_text("ledger/voids.txt") == `{"lifts":["L1","L2"]}`
}

test "voids that are damaged or can't be read aren't taken for none, and aren't replaced" {
  book = new_ledger()
  (saved, is_denied) =
    each(("", false), (`{"lifts":["L1"`, false), (`{}`, false), (`{"lifts":["L1"]}`, true))
  io.save("ledger/voids.txt", saved)
  if is_denied { Fs.denied = ["ledger/voids.txt"] }
  expect admit(book, [voided("L2")], has_decisions: true) fails LedgerError { .. }

  Fs.denied = []
  expect io.list_names("ledger") == ["voids.txt"] and io.read_text("ledger/voids.txt") == saved
}
