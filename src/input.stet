// Reads the schedule and the trucks' uploads from CSV.
import csv
import unicode
import ./columns
import ./lifts { Lift, LiftId }
import ./names
import ./schedule {
  Bin, BinId, Coordinate, Customer, Position, Reading, Schedule, has_one_spelling_each,
}

type CustomerCell = Text where not unicode.trim(it).is_empty(), "can't be blank"

data BinRow is csv.Csv {
  bin_id: BinId,
  customer: CustomerCell,
  tag: Text,
  x_cm: Coordinate,
  y_cm: Coordinate,
  paid_lifts: u32,
}

data LiftRow is csv.Csv {
  lift_id: LiftId,
  time: Moment,
  x_cm: Coordinate,
  y_cm: Coordinate,
  tag: Text,
}

pub type Repeated = bin_id(BinId) | tag(Text) | name(Bin, Bin)

pub Repeated is Shown {
  fn text(self) -> Text {
    match self {
      :bin_id(id) => "bin {id} is listed twice"
      :tag(tag) => "two bins have the tag {tag}"
      :name(one, other) => "one customer is spelled \"{one.customer}\" for bin {one.id}"
        + " and \"{other.customer}\" for bin {other.id}"
    }
  }
}

// This only trims ASCII, so cells of free text go through `unicode.trim` as well.
const trimmed = csv.RecordOptions { trim_cells: true }

// Readers and office software write a tag in either case.
fn read_tag(cell: Str) -> Text? {
  tag = unicode.trim(cell)
  if tag.is_empty() { none } else { unicode.upper(tag) }
}

pub fn parse_schedule(text: Str) -> Schedule {
  bins = columns.decode<BinRow>(text, trimmed).map(row => Bin {
    id: row.bin_id,
    customer: unicode.trim(row.customer),
    tag: read_tag(row.tag),
    position: Position { x: row.x_cm, y: row.y_cm },
    paid_lifts: row.paid_lifts,
  })

  var ids = Set<BinId>(), tags = Set<Text>()
  for bin in bins {
    if ids.has(bin.id) { fail Repeated.bin_id(bin.id) }
    ids.add(bin.id)
    tag = bin.tag else continue
    if tags.has(tag) { fail Repeated.tag(tag) }
    tags.add(tag)
  }

  check_spellings(bins)
  Schedule(bins)
}

fn check_spellings(bins: [Bin]) {
  claim if succeeds { has_one_spelling_each(bins) }

  var by_key = Map<Text, List<Customer>>()
  for at, bin in bins {
    invariant has_one_spelling_each(bins[..at])
    invariant every done in bins[..at] {
      by_key.get(names.rough_key(done.customer)) is some(kept) and kept.has(done.customer)
    }

    edit alike = by_key.get_or_insert(names.rough_key(bin.customer), [])
    prove every done in bins[..at] {
      if unicode.name_key(done.customer) == unicode.name_key(bin.customer) {
        alike.has(done.customer)
      }
    }

    for name in alike {
      if name == bin.customer or not names.are_same(name, bin.customer) { continue }
      first = bins.first_where(other => other.customer == name) else panic("a bin had this name")
      fail Repeated.name(first, bin)
    }

    prove every name in alike {
      if unicode.name_key(name) == unicode.name_key(bin.customer) { name == bin.customer }
    }

    alike.push_unique(bin.customer)
  }
}

pub fn parse_lifts(text: Str) -> List<Lift> {
  columns.decode<LiftRow>(text, trimmed).map(row => Lift {
    id: row.lift_id,
    time: row.time,
    reading: Reading { position: Position { x: row.x_cm, y: row.y_cm }, tag: read_tag(row.tag) },
  })
}
