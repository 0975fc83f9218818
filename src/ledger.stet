// The office's record of the charges that have been sent: a folder with a file for each lift. The
// folder's two other files belong to admission.stet.
import io
import json { Json }
import ./billing { Charge }
import ./lifts { LiftId }

// A charge is `sent` from just before it leaves until the billing server confirms it.
pub type State = sent | billed
pub data Entry { charge: Charge, state: State }
Entry is Json { is_saved = true }

pub data LedgerError { message: Text }

// A change that's `done` survives a power cut. Any other may or may not have been made.
pub port Ledger {
  read(lift: LiftId) within forever -> found(Entry) | missing | failed(LedgerError)
  write(entry: Entry) keeps within forever -> done | failed(LedgerError)
  remove(lift: LiftId) keeps within forever -> done | failed(LedgerError)
}

const interrupted = LedgerError { message: "ledger: interrupted" }

pub fn entry(lift: LiftId) -> Entry? {
  match Ledger.read(lift) {
    :found(saved) => saved
    :missing => none
    :failed(e) => fail e
    :timed_out | :canceled | :malformed => fail interrupted
  }
}

pub fn record(charge: Charge, state: State) {
  match Ledger.write(Entry { charge, state }) {
    :done => {}
    :failed(e) => fail e
    :timed_out | :canceled | :malformed => fail interrupted
  }
}

pub fn forget(lift: LiftId) {
  match Ledger.remove(lift) {
    :done => {}
    :failed(e) => fail e
    :timed_out | :canceled | :malformed => fail interrupted
  }
}

pub unique type LedgerFolder { pub readonly folder: Path, lock: io.Lock }

// Keeps other runs out until the ledger is dropped. The folder has to exist already, or a mistyped
// name would start an empty ledger and forget what has been billed.
pub fn LedgerFolder.open(folder: Path) -> LedgerFolder {
  lock = io.lock("{folder}/", 0s) catch e {
    if e.reason is :busy {
      fail LedgerError { message: "another run is using the ledger" }
    }

    fail ledger_error(e)
  }

  LedgerFolder { folder, lock }
}

pub fn ledger_error(e: io.Error) -> LedgerError { LedgerError { message: "ledger {e.unquoted()}" } }

fn LedgerFolder.path(self, lift: LiftId) -> Path { "{@folder}/{lift}.json" }

pub LedgerFolder is Ledger {
  fn read(self, lift: LiftId) -> Ledger.read {
    // An entry that can't be read isn't taken for a lift that was never sent.
    claim if result is :missing { io.read failed io.Error { reason: :missing, .. } }
    claim if result is :found(own) { own.charge.lift_id == lift }

    saved = io.read(@path(lift)) catch e {
      return if e.reason is :missing { :missing } else { :failed(ledger_error(e)) }
    }

    found = json.decode<Entry>(saved) catch e {
      return :failed(LedgerError { message: "ledger {@path(lift).display()}: {e}" })
    }

    // Where file names ignore case, two ids can lead to one file.
    if found.charge.lift_id != lift {
      message = "ledger {@path(lift).display()}: it's the entry of lift {found.charge.lift_id}"
      return :failed(LedgerError { message })
    }

    :found(found)
  }

  fn write(self, entry: Entry) -> Ledger.write {
    claim if result is :done { io.save(durable: true) returned _ }

    io.save(@path(entry.charge.lift_id), json.encode(entry)) catch e {
      return :failed(ledger_error(e))
    }

    :done
  }

  fn remove(self, lift: LiftId) -> Ledger.remove {
    claim if result is :done { io.remove(durable: true) returned _ }

    io.remove(@path(lift)) catch e { return :failed(ledger_error(e)) }
    :done
  }
}
