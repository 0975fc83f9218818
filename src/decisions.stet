// What the office has ruled on a day's lifts, and how that's read from CSV.
import csv
import unicode
import ./columns
import ./lifts { Lift }
import ./schedule { Bin, BinId }

// Every finding has a decision and few are counts, so the bin is kept behind a pointer.
pub type Decision = undecided | count(Frozen<Bin>) | void
pub data Ruling { decision: Decision = :undecided, is_refunded: Bool = false }

pub fn Ruling.is_blank(self) -> Bool { @decision is :undecided and not @is_refunded }

// The words that `parse` reads back as this ruling.
pub fn Ruling.decision_cell(self) -> Str {
  match @decision {
    :undecided => ""
    :count(_) => "count"
    :void => "void"
  }
}

pub fn Ruling.refunded_cell(self) -> Str {
  if @is_refunded { "yes" } else { "" }
}

// The rulings, by lift id.
pub type Decisions = Map<Text, Ruling>

pub data BadRow { lift_id: Text, problem: Text }

pub BadRow is Shown {
  fn text(self) -> Text { "lift \"{@lift_id}\" {@problem}" }
}

// Every cell is text, so that a mistake is reported with its lift.
data Row is csv.Csv { lift_id: Text, decision: Text, bin_id: Text, refunded: Text }

// A worksheet has a ' before an id that starts with -.
const from_worksheet = csv.RecordOptions { trim_cells: true, unescape_formulas: true }

pub fn parse(text: Str, bins: [Bin], uploaded: [Lift]) -> Decisions {
  // A lift can only be counted against a bin that's on the schedule.
  claim if succeeds {
    every _, ruling in result {
      if ruling.decision is :count(bin) { bins.has(bin) }
    }
  }

  lift_ids = Set.of(uploaded.map(lift => copy lift.id[..]))
  var positions = Map<BinId, Size>()
  for at, bin in bins { positions[bin.id] = at }

  var decisions = Decisions()
  for untrimmed in columns.decode<Row>(text, from_worksheet) {
    row = untrimmed.trimmed()
    if row.lift_id == "" and row.decision == "" and row.refunded == "" { continue }
    if not lift_ids.has(row.lift_id) { fail row.bad("isn't in the uploads") }
    if decisions.has(row.lift_id) { fail row.bad("is listed twice") }

    decisions[row.lift_id] = Ruling {
      decision: row.read_decision(bins, positions),
      is_refunded: row.read_refunded(),
    }
  }

  decisions
}

fn Row.trimmed(self) -> Row {
  Row {
    lift_id: unicode.trim(@lift_id),
    decision: unicode.trim(@decision),
    bin_id: unicode.trim(@bin_id),
    refunded: unicode.trim(@refunded),
  }
}

fn Row.bad(self, problem: Str) -> BadRow { BadRow { lift_id: @lift_id, problem } }

fn Row.read_decision(self, bins: [Bin], positions: Map<BinId, Size>) -> Decision {
  match @decision.lower_ascii() {
    "" => :undecided
    "void" => :void
    "count" if @bin_id.to_u64() is some(id) and positions.get(id) is some(at) =>
      :count(Frozen.of(bins[at]))
    "count" => fail @bad("is counted against bin \"{@bin_id}\", which isn't on the schedule")
    else => fail @bad("has the decision \"{@decision}\", which isn't count, void or blank")
  }
}

fn Row.read_refunded(self) -> Bool {
  match @refunded.lower_ascii() {
    "" => false
    "yes" => true
    else => fail @bad("has \"{@refunded}\" under refunded, which isn't yes or blank")
  }
}
