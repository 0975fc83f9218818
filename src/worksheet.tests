import ./decisions { Decision, Decisions, Ruling }
import ./input
import ./lifts { Lift, LiftId }
import ./samples { bin_header, lift_header }
import ./schedule { Position }

// Names, tags and ids that the sheet has to quote or escape.
const odd_schedule =
  bin_header + "18446744073709551615,\"=A1,\n\"\"B\"\"\",-T,0,0,1\n2,'ann,=U,3,0,2\n0,bob,,-9,0,0"

const id_starts: List<Text> = ["T7-", "-a", "-", "00", "1E", "--", "_"]

type Place = Int where -12 <= it <= 12
type Pick = Size where it <= 2
type Choice = leave | void | count(Pick)
data Sample { x: Place, tag: Pick?, is_late: Bool, choice: Choice, is_refunded: Bool }

fn sheet(day: Schedule, day_lifts: [Lift], rulings: Decisions, customer: Str?) -> Text {
  to_csv(day, reconcile.reconcile(day, day_lifts, 4, rulings, looks_for_doubts: true), customer)
}

test "a worksheet that's passed back has the same rulings, and gives the same worksheet" (
  samples: List<Sample>,
) {
  day = input.parse_schedule(odd_schedule)
  tags: List<Text> = ["-T", "=U", "@V,\"W"]
  var day_lifts = List<Lift>(), rulings = Decisions(), time = Moment.epoch()
  for at, sample in samples {
    id: LiftId = "{id_starts[at % id_starts.size]}{at}"
    if sample.is_late { time += 31s }
    position = Position { x: sample.x, y: 0 }
    reading = Reading { position, tag: sample.tag.map(pick => copy tags[pick]) }
    day_lifts.push(Lift { id, time, reading })

    decision: Decision = match sample.choice {
      :leave => :undecided
      :void => :void
      :count(pick) => :count(Frozen.of(day.bins[pick]))
    }

    rulings[id] = Ruling { decision, is_refunded: sample.is_refunded }
  }

  // That goes for the whole day's sheet, and for each customer's.
  customers: List<Text?> = [none, "=A1,\n\"B\"", "'ann", "bob"]
  for customer in customers {
    first = sheet(day, day_lifts, rulings, customer)
    read = decisions.parse(first, day.bins, day_lifts)
    for id, ruling in rulings { expect (read.get(id) else Ruling {}) == ruling }
    expect sheet(day, day_lifts, read, customer) == first
  }
}

fn rows(bins: Str, upload: Str, customer: Str? = none) -> List<Text> {
  day = input.parse_schedule("{bin_header}{bins}")
  day_lifts = input.parse_lifts("{lift_header}{upload}")
  sheet(day, day_lifts, Decisions(), customer).lines()[1..].map(line => "{line}")
}

test "a paid doubtful lift is listed only if its customer has a held one, at any bin" {
  listed = rows(
    "1,ann,,0,0,1\n2,ann,B,100,0,0\n3,bob,,200,0,1",
    "a,2027-01-04T06:00:00Z,0,0,\nb,2027-01-04T06:01:00Z,200,0,\nc,2027-01-04T06:02:00Z,100,0,B\n"
      + "d,2027-01-04T06:03:00Z,100,0,B",
  )
  expect listed == [
    "a,,1,,paid,no tag,2027-01-04T06:00:00.000Z,,ann,0",
    "c,,2,,held,earlier doubt,2027-01-04T06:02:00.000Z,B,ann,0",
  ]
}

test "each lift that waits for the office is on just one customer's sheet" {
  bins = "1,ann,A,0,0,1\n2,bob,B,100,0,0\n3,cy,C,200,0,1"
  upload = [
    "paid,2027-01-04T06:00:00Z,0,0,",
    "held,2027-01-04T06:01:00Z,0,0,A",
    "anns-tag-at-bobs,2027-01-04T06:02:00Z,100,0,A",
    "midway,2027-01-04T06:03:00Z,50,0,",
    "nearer-bob,2027-01-04T06:04:00Z,51,0,Z",
    "bobs,2027-01-04T06:05:00Z,100,0,",
    "cys,2027-01-04T06:06:00Z,200,0,",
  ].join("\n")
  whole = rows(bins, upload)
  expect whole.size == 6
  expect rows(bins, upload, "ann") == whole[..4] and rows(bins, upload, "bob") == whole[4..]
  expect rows(bins, upload, "cy").is_empty()
}

test "with no bins, the bin, the customer and the distance are blank" {
  expect rows("", "a,2027-01-04T06:00:00.000001Z,0,0,e2")
    == ["a,,,,flagged,the tag isn't on the schedule,2027-01-04T06:00:00.000001Z,E2,,"]
}

test "the distance is rounded down exactly, even across the whole grid" {
  bin = "1,ann,,-1000000000,-1000000000,1"
  expect rows(bin, "a,2027-01-04T06:00:00Z,1000000000,1000000000,")[0].ends_with(",2828427124")

  // This squared distance is one short of a square, which a float would round up to.
  expect rows(bin, "a,2027-01-04T06:00:00Z,800000000,-999940000,")[0].ends_with(",1800000000")
}
