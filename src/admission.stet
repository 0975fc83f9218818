// Lets a `bill` start, or refuses it, by what the ledger remembers of earlier runs' decisions:
// - needs-decisions.txt keeps out every run that has none, since it would bill held and void lifts.
// - voids.txt keeps out every run whose decisions have lost a void.
import io
import json { Json }
import ./ledger { LedgerError, LedgerFolder, ledger_error }
import ./lifts { LiftId }
import ./reconcile { Finding }

// One of those files couldn't be saved, and the ledger may have changed all the same. What's there
// may not survive a power cut.
pub data PartlySaved { message: Text }

spec fn is_void(lift: LiftId, findings: [Finding]) -> Bool {
  any finding in findings { finding.lift.id == lift and finding.verdict is :void(_) }
}

// This has to be a run's last check, as a run that's refused mustn't leave a trace.
pub fn admit(book: LedgerFolder, findings: [Finding], has_decisions: Bool) {
  claim if succeeds and has_decisions { require_decisions returned _ }
  claim if succeeds and not has_decisions { needs_decisions returned false }

  // A lift that has ever been void has to be void or counted.
  claim if succeeds {
    last read_voids returned known and every finding in findings {
      if known.has(finding.lift.id) {
        finding.verdict is :void(_) or finding.ruling.decision is :count(_)
      }
    }
  }

  // Every void is saved, none is ever forgotten, and no other lift is added.
  claim if succeeds and has_decisions {
    every finding in findings {
      if finding.verdict is :void(_) {
        any save_voids(_, saved) returned _ { saved.has(finding.lift.id) }
      }
    }
  }

  claim before save_voids(_, saved) {
    last read_voids returned known and every lift: LiftId {
      saved.has(lift) == (known.has(lift) or is_void(lift, findings))
    }
  }

  // A refusal leaves the ledger as it was.
  claim never uses files except [files.read, require_decisions, save_voids]
  claim if not has_decisions { io.save never called }
  claim if fails LedgerError(_) {
    save_voids never called and (io.save never called or last needs_decisions returned false)
  }

  known = read_voids(book)
  lacks_decisions = not has_decisions and needs_decisions(book)
  if refusal(lacks_decisions, lost_voids(known, findings)) is some(message) {
    fail LedgerError { message }
  }

  if has_decisions { remember_decisions(book, known, findings) }
}

fn lost_voids(known: Set<LiftId>, findings: [Finding]) -> List<LiftId> {
  findings
    .filter(finding => known.has(finding.lift.id) and finding.ruling.decision is :undecided)
    .map(finding => finding.lift.id)
}

// Gives every reason why the run can't start, or none if it can.
fn refusal(lacks_decisions: Bool, lost: [LiftId]) -> Text? {
  var reasons = List<Text>()
  if lacks_decisions {
    reasons.push("this ledger has been used with --decisions, so it needs them")
  }

  if not lost.is_empty() {
    reasons.push(
      "an earlier bill had these lifts as void, so the decisions have to void or count each one: "
        + lost.join(", ")
    )
  }

  if reasons.is_empty() { none } else { reasons.join("; ") }
}

// What's there already is saved again, since its run may have been killed before it was synced.
fn remember_decisions(book: LedgerFolder, known: Set<LiftId>, findings: [Finding]) {
  require_decisions(book)
  voids = findings.filter(finding => finding.ruling.decision is :void).map(void => void.lift.id)
  if not voids.is_empty() { save_voids(book, known.union(Set.of(voids))) }
}

// No entry has these names, since they all end in .json.
fn needs_decisions_path(book: LedgerFolder) -> Path { "{book.folder}/needs-decisions.txt" }
fn voids_path(book: LedgerFolder) -> Path { "{book.folder}/voids.txt" }

fn needs_decisions(book: LedgerFolder) -> Bool {
  claim if succeeds { io.exists returned result }

  io.exists(needs_decisions_path(book)) catch e { fail ledger_error(e) }
}

fn require_decisions(book: LedgerFolder) {
  claim if succeeds { io.save(durable: true) returned _ }
  claim never uses files except [files.read, io.save]

  io.save(
    needs_decisions_path(book),
    "`binlift bill` needs --decisions with this ledger. Keep this file.\n",
  ) catch e {
    is_unchanged = not (needs_decisions(book) catch _ { true })
    if is_unchanged { fail ledger_error(e) }
    fail PartlySaved { message: ledger_error(e).message }
  }
}

// The voids of every day share a file, so that a day with thousands takes one save. It's JSON, so
// that a file which is empty or cut short can't pass for a shorter list.
data Voids { lifts: Set<LiftId> }
Voids is Json { is_saved = true }

fn read_voids(book: LedgerFolder) -> Set<LiftId> {
  // A file that can't be read isn't taken for a ledger with no voids.
  claim if succeeds {
    io.read failed io.Error { reason: :missing, .. }
      or any io.read returned saved { json.decode<Voids>(saved).lifts == result }
  }

  saved = io.read(voids_path(book)) catch e {
    if e.reason is :missing { return Set() }
    fail ledger_error(e)
  }

  json.decode<Voids>(saved).lifts catch e {
    fail LedgerError { message: "ledger {voids_path(book).display()}: {e}" }
  }
}

fn save_voids(book: LedgerFolder, lifts: Set<LiftId>) {
  claim if succeeds {
    any io.save(_, saved, durable) returned _ { durable and json.spells(saved, Voids { lifts }) }
  }

  claim never uses files except [io.save]

  io.save(voids_path(book), json.encode(Voids { lifts })) catch e {
    fail PartlySaved { message: ledger_error(e).message }
  }
}
