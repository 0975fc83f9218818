// The office's record of the charges that have been sent: a folder with a file for each lift. It
// also remembers whether a run has had decisions, and which lifts they've ever voided.
import io
import json { Json }
import ./billing { Charge }
import ./lifts { LiftId }
import ./reconcile { Finding }

// A charge is `sent` from just before it leaves until the billing server confirms it.
pub type State = sent | billed
pub data Entry { charge: Charge, state: State }
Entry is Json { is_saved = true }

pub data LedgerError { message: Text }

// A change that's `done` survives a power cut. Any other may or may not have been made.
pub port Ledger {
  read(lift: LiftId) within forever -> found(Entry) | missing | failed(LedgerError)
  write(entry: Entry) keeps within forever -> done | failed(LedgerError)
  remove(lift: LiftId) keeps within forever -> done | failed(LedgerError)
}

const interrupted = LedgerError { message: "ledger: interrupted" }

pub fn entry(lift: LiftId) -> Entry? {
  match Ledger.read(lift) {
    :found(saved) => saved
    :missing => none
    :failed(e) => fail e
    :timed_out | :canceled | :malformed => fail interrupted
  }
}

pub fn record(charge: Charge, state: State) {
  match Ledger.write(Entry { charge, state }) {
    :done => {}
    :failed(e) => fail e
    :timed_out | :canceled | :malformed => fail interrupted
  }
}

pub fn forget(lift: LiftId) {
  match Ledger.remove(lift) {
    :done => {}
    :failed(e) => fail e
    :timed_out | :canceled | :malformed => fail interrupted
  }
}

pub unique type LedgerFolder { folder: Path, lock: io.Lock }

// Keeps other runs out until the ledger is dropped. The folder has to exist already, or a mistyped
// name would start an empty ledger and forget what has been billed.
pub fn LedgerFolder.open(folder: Path) -> LedgerFolder {
  lock = io.lock("{folder}/", 0s) catch e {
    if e.reason is :busy {
      fail LedgerError { message: "another run is using the ledger" }
    }

    fail ledger_error(e)
  }

  LedgerFolder { folder, lock }
}

// Saving the mark or the voids failed partway. What's there may not survive a power cut.
pub data HalfMarked { message: Text }

spec fn is_void(lift: LiftId, findings: [Finding]) -> Bool {
  any finding in findings { finding.lift.id == lift and finding.verdict is :void(_) }
}

// Lets a run start. One that has decisions marks the ledger, and the mark keeps out every run that
// has none, since that would bill the held and void lifts. It also adds its voids to the ledger's,
// which keep out every run whose decisions have lost one. This has to be a run's last check, as a
// run that's refused mustn't leave a trace.
pub fn LedgerFolder.admit(self, findings: [Finding], has_decisions: Bool) {
  claim if succeeds and has_decisions { LedgerFolder.mark returned _ }
  claim if succeeds and not has_decisions { LedgerFolder.is_marked returned false }

  // A lift that has ever been void has to be void or counted.
  claim if succeeds {
    last LedgerFolder.read_voids returned known and every finding in findings {
      if known.has(finding.lift.id) {
        finding.verdict is :void(_) or finding.ruling.decision is :count(_)
      }
    }
  }

  // Every void is saved, none is ever forgotten, and no other lift is added.
  claim if succeeds and has_decisions {
    every finding in findings {
      if finding.verdict is :void(_) {
        any LedgerFolder.save_voids(_, saved) returned _ { saved.has(finding.lift.id) }
      }
    }
  }

  claim before LedgerFolder.save_voids(_, saved) {
    last LedgerFolder.read_voids returned known and every lift: LiftId {
      saved.has(lift) == (known.has(lift) or is_void(lift, findings))
    }
  }

  // A refusal leaves the ledger as it was.
  claim never uses files except [files.read, LedgerFolder.mark, LedgerFolder.save_voids]
  claim if not has_decisions { io.save never called }
  claim if fails LedgerError(_) {
    LedgerFolder.save_voids never called
      and (io.save never called or last LedgerFolder.is_marked returned false)
  }

  known = @read_voids()
  lost = findings.filter(finding => {
    known.has(finding.lift.id) and finding.ruling.decision is :undecided
  })

  var refusals = List<Text>()
  if not has_decisions and @is_marked() {
    refusals.push("this ledger has been used with --decisions, so it needs them")
  }

  if not lost.is_empty() {
    refusals.push(
      "an earlier bill had these lifts as void, so the decisions have to void or count each one: "
        + lost.map(finding => "{finding.lift.id}").join(", ")
    )
  }

  if not refusals.is_empty() { fail LedgerError { message: refusals.join("; ") } }
  if not has_decisions { return }

  // What's there already is saved again, since its run may have been killed before it was synced.
  @mark()
  voids =
    Set.of(findings.filter(finding => finding.ruling.decision is :void).map(void => void.lift.id))
  if not voids.is_empty() { @save_voids(known.union(voids)) }
}

fn LedgerFolder.mark(self) {
  claim if succeeds { io.save(durable: true) returned _ }
  claim never uses files except [files.read, io.save]

  io.save(
    @mark_path(),
    "`binlift bill` needs --decisions with this ledger. Keep this file.\n",
  ) catch e {
    is_unchanged = not (@is_marked() catch _ { true })
    if is_unchanged { fail ledger_error(e) }
    fail HalfMarked { message: ledger_error(e).message }
  }
}

// No entry has these names, since they all end in .json.
fn LedgerFolder.mark_path(self) -> Path { "{@folder}/needs-decisions.txt" }
fn LedgerFolder.voids_path(self) -> Path { "{@folder}/voids.txt" }

fn LedgerFolder.is_marked(self) -> Bool {
  claim if succeeds { io.exists returned result }

  io.exists(@mark_path()) catch e { fail ledger_error(e) }
}

// The voids of every day share a file, so that a day with thousands takes one save. It's JSON, so
// that a file which is empty or cut short can't pass for a shorter list.
data Voids { lifts: Set<LiftId> }
Voids is Json { is_saved = true }

fn LedgerFolder.read_voids(self) -> Set<LiftId> {
  // A file that can't be read isn't taken for a ledger with no voids.
  claim if succeeds {
    io.read failed io.Error { reason: :missing, .. }
      or any io.read returned saved { json.decode<Voids>(saved).lifts == result }
  }

  saved = io.read(@voids_path()) catch e {
    if e.reason is :missing { return Set() }
    fail ledger_error(e)
  }

  json.decode<Voids>(saved).lifts catch e {
    fail LedgerError { message: "ledger {@voids_path().display()}: {e}" }
  }
}

fn LedgerFolder.save_voids(self, lifts: Set<LiftId>) {
  claim if succeeds {
    any io.save(_, saved, durable) returned _ { durable and json.spells(saved, Voids { lifts }) }
  }

  claim never uses files except [io.save]

  io.save(@voids_path(), json.encode(Voids { lifts })) catch e {
    fail HalfMarked { message: ledger_error(e).message }
  }
}

fn ledger_error(e: io.Error) -> LedgerError { LedgerError { message: "ledger {e.unquoted()}" } }

fn LedgerFolder.path(self, lift: LiftId) -> Path { "{@folder}/{lift}.json" }

pub LedgerFolder is Ledger {
  fn read(self, lift: LiftId) -> Ledger.read {
    // An entry that can't be read isn't taken for a lift that was never sent.
    claim if result is :missing { io.read failed io.Error { reason: :missing, .. } }
    claim if result is :found(own) { own.charge.lift_id == lift }

    saved = io.read(@path(lift)) catch e {
      return if e.reason is :missing { :missing } else { :failed(ledger_error(e)) }
    }

    found = json.decode<Entry>(saved) catch e {
      return :failed(LedgerError { message: "ledger {@path(lift).display()}: {e}" })
    }

    // Where file names ignore case, two ids can lead to one file.
    if found.charge.lift_id != lift {
      message = "ledger {@path(lift).display()}: it's the entry of lift {found.charge.lift_id}"
      return :failed(LedgerError { message })
    }

    :found(found)
  }

  fn write(self, entry: Entry) -> Ledger.write {
    claim if result is :done { io.save(durable: true) returned _ }

    io.save(@path(entry.charge.lift_id), json.encode(entry)) catch e {
      return :failed(ledger_error(e))
    }

    :done
  }

  fn remove(self, lift: LiftId) -> Ledger.remove {
    claim if result is :done { io.remove(durable: true) returned _ }

    io.remove(@path(lift)) catch e { return :failed(ledger_error(e)) }
    :done
  }
}
