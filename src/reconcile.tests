import ./report
import ./schedule { Position, Reading }

// A crowded little map, where ties and shared customers are common.
type Small = Int where -3 <= it <= 3
type Few = u32 where it <= 2
type Name = ann | bob
data SampleBin { owner: Name, x: Small, y: Small, paid: Few }
data SampleLift { x: Small, y: Small, tag: Few? }

// The ids count down, so that the order of the list doesn't settle a tie.
fn bins_of(samples: [SampleBin]) -> List<Bin> {
  List.filled_by(samples.size, at => Bin {
    id: u64(samples.size - at),
    customer: samples[at].owner.name,
    tag: "tag{at}",
    position: Position { x: samples[at].x, y: samples[at].y },
    paid_lifts: samples[at].paid,
  })
}

fn lifts_of(samples: [SampleLift]) -> List<Lift> {
  List.filled_by(samples.size, at => Lift {
    id: "L{at}",
    time: Moment.from_seconds(at),
    reading: Reading {
      position: Position { x: samples[at].x, y: samples[at].y },
      tag: samples[at].tag.map(n => "tag{n}"),
    },
  })
}

fn without_decisions(day: Schedule, day_lifts: [Lift], tolerance: Tolerance) -> List<Finding> {
  reconcile(day, day_lifts, tolerance, Decisions(), looks_for_doubts: false)
}

// The spec's words, done the slow way.
fn model_match(bins: [Bin], lift: Lift, tolerance: Int) -> Bin? {
  here = lift.reading.position
  for squared in 0..=tolerance * tolerance {
    for bin in bins.sorted_by(each => each.id) {
      if lift.reading.tag is some(tag) and bin.tag != tag { continue }
      if (bin.position.x - here.x).pow(2) + (bin.position.y - here.y).pow(2) == squared {
        return bin
      }
    }
  }

  none
}

test "matches and overage counts agree with a simple model" (
  sample_bins: List<SampleBin>,
  sample_lifts: List<SampleLift>,
  tolerance: Few,
) {
  (bins, day_lifts) = (bins_of(sample_bins), lifts_of(sample_lifts))
  findings = without_decisions(Schedule(bins), day_lifts, tolerance)
  expected = day_lifts.map(lift => model_match(bins, lift, tolerance))
  expect findings.map(finding => finding.verdict.bin()) == expected

  for owner in Name.all {
    matched = expected.count(bin => bin?.customer == owner.name)
    paid = sample_bins.filter(bin => bin.owner == owner).sum(bin => Int(bin.paid))
    extra = findings.count(each => each.verdict is :overage(bin) and bin.customer == owner.name)
    expect extra == max(matched - paid, 0)
  }
}

test "a late upload never takes back an overage" (
  sample_bins: List<SampleBin>,
  sample_lifts: List<(SampleLift, Bool)>,
) {
  day = Schedule(bins_of(sample_bins))
  all = lifts_of(sample_lifts.map(((lift, _)) => lift))
  var early = List<Lift>()
  for at, (_, is_late) in sample_lifts {
    if not is_late { early.push(all[at]) }
  }

  in_the_end = without_decisions(day, all, 3)
  for finding in without_decisions(day, early, 3) {
    if finding.verdict is :overage(_) { expect in_the_end.has(finding) }
  }
}

test "a flag says why the lift matched no bin" {
  day = Schedule(bins_of([SampleBin { owner: :ann, x: 0, y: 0, paid: 1 }]))
  far_lifts = lifts_of([
    SampleLift { x: 3, y: 3, tag: none },
    SampleLift { x: 3, y: 3, tag: 0 },
    SampleLift { x: 0, y: 0, tag: 1 },
  ])
  expect without_decisions(day, far_lifts, 1).map(finding => finding.verdict)
    == [:flagged(:untagged), :flagged(:too_far), :flagged(:unknown_tag)]
}

// Steps on both sides of the 30 seconds, and two that add up to them.
table Gap   | length: Duration {
  same_time | 0s
  short     | 15s
  limit     | 30s
  over      | 30s + 1us
}

type Choice = leave | leave_out | void | count(Few)
data DecidedLift { lift: SampleLift, gap: Gap, choice: Choice }
data Row { bin: Bin?, status: Text, doubt: Doubt? }

fn Row.counts_for(self, customer: Str) -> Bool { @status != "void" and @bin?.customer == customer }

// README.md's rules for decisions, doubts and holds, done the slow way.
fn model_rows(bins: [Bin], day_lifts: [Lift], decided: [Decision]) -> List<Row> {
  var rows = List<Row>()
  for at, lift in day_lifts {
    shown = if decided[at] is :count(bin) { bin.value } else { model_match(bins, lift, 5) }
    if decided[at] is :void or shown is none {
      status = if decided[at] is :void { "void" } else { "flagged" }
      rows.push(Row { bin: shown, status, doubt: none })
      continue
    }

    previous = rows.find_last_where(row => row.bin == shown)
    doubt: Doubt? = if decided[at] is not :undecided {
      none
    } else if lift.reading.tag is none {
      :no_tag
    } else if previous is some(index) and lift.time <= day_lifts[index].time + 30s {
      :repeat
    } else {
      none
    }

    customer = shown?.customer else panic("it has a bin")
    paid = bins.filter(bin => bin.customer == customer).sum(bin => Int(bin.paid_lifts))
    earlier = rows.filter(row => row.counts_for(customer))
    status = if earlier.size < paid {
      "paid"
    } else if doubt is not none or earlier.count(row => row.doubt is none) < paid {
      "held"
    } else {
      "overage"
    }

    rows.push(Row { bin: shown, status, doubt })
  }

  rows
}

test "decisions, doubts and holds agree with a simple model" (
  sample_bins: [SampleBin; 3],
  samples: List<DecidedLift>,
) {
  bins = bins_of(sample_bins)
  var day_lifts = lifts_of(samples.map(sample => sample.lift))
  var time = Moment.epoch(), decided = List<Decision>(), rulings = Decisions()
  for at, sample in samples {
    time += sample.gap.length
    day_lifts[at].time = time
    decided.push(match sample.choice {
      :leave | :leave_out => :undecided
      :void => :void
      :count(index) => :count(Frozen.of(bins[index]))
    })

    if sample.choice is not :leave_out {
      rulings[day_lifts[at].id] = Ruling { decision: decided[at] }
    }
  }

  findings = reconcile(Schedule(bins), day_lifts, 5, rulings, looks_for_doubts: true)
  rows = findings.map(finding => Row {
    bin: finding.verdict.bin(),
    status: report.unbilled(finding).status.name,
    doubt: finding.doubt,
  })

  expect rows == model_rows(bins, day_lifts, decided)
}
