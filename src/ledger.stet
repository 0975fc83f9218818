// The office's record of the charges that have been sent: a folder with a file for each lift.
import io
import json { Json }
import ./billing { Charge }
import ./lifts { LiftId }

// A charge is `sent` from just before it leaves until the billing server confirms it.
pub type State = sent | billed
pub data Entry { charge: Charge, state: State }
Entry is Json { is_saved = true }

pub data LedgerError { message: Text }

pub unique type Ledger { folder: Path, lock: io.Lock }

// Keeps other runs out until the ledger is dropped. The folder has to exist already, or a mistyped
// name would start an empty ledger and forget what has been billed.
pub fn Ledger.open(folder: Path) -> Ledger {
  lock = io.lock("{folder}/", 0s) catch e {
    if e.reason is :busy {
      fail LedgerError { message: "another run is using the ledger" }
    }

    fail ledger_error(e)
  }

  Ledger { folder, lock }
}

fn ledger_error(e: io.Error) -> LedgerError { LedgerError { message: "ledger {e.unquoted()}" } }

fn Ledger.path(self, lift: LiftId) -> Path { "{@folder}/{lift}.json" }

pub fn Ledger.entry(self, lift: LiftId) -> Entry? {
  saved = io.read(@path(lift)) catch e {
    if e.reason is :missing { return none }
    fail ledger_error(e)
  }

  json.decode<Entry>(saved) catch e {
    fail LedgerError { message: "ledger {@path(lift).display()}: {e}" }
  }
}

// Once this has returned, the entry survives a power cut.
pub fn Ledger.record(self, charge: Charge, state: State) {
  io.save(@path(charge.lift_id), json.encode(Entry { charge, state })) catch e {
    fail ledger_error(e)
  }
}

pub fn Ledger.forget(self, lift: LiftId) {
  io.remove(@path(lift)) catch e { fail ledger_error(e) }
}
