// The lift events that the trucks upload.
import ./schedule { Reading }

// An id names a lift in URLs, in a header and on disk, so it has to be safe in all of them.
pub type LiftId = Text where is_lift_id(it), "must be 1 to 200 letters, digits, - or _"

fn is_lift_id(id: Str) -> Bool {
  1 <= id.size <= 200 and id.bytes.all(c => c.is_letter() or c.is_digit() or c is '-' | '_')
}

pub data Lift { id: LiftId, time: Moment, reading: Reading }

pub data ConflictingLifts { id: LiftId }
pub data TooFarApart { earliest: Lift, latest: Lift }

pub spec fn was_uploaded(lift: Lift, uploads: [List<Lift>]) -> Bool {
  any upload in uploads { upload.has(lift) }
}

pub spec fn has_distinct_ids(lifts: [Lift]) -> Bool {
  every i in 0..lifts.size {
    every j in i + 1..lifts.size { lifts[i].id != lifts[j].id }
  }
}

// Lifts at the same time go by id.
pub spec fn is_earliest_first(lifts: [Lift]) -> Bool {
  every i in 0..lifts.size {
    every j in i + 1..lifts.size {
      lifts[i].time < lifts[j].time
        or (lifts[i].time == lifts[j].time and lifts[i].id < lifts[j].id)
    }
  }
}

pub spec fn fits_in_a_day(lifts: [Lift]) -> Bool {
  every one in lifts {
    every other in lifts { one.time - other.time < 24h }
  }
}

// Returns each lift once, earliest first. A unit may upload an event again, which is harmless, but
// two different events can't share an id.
pub fn in_order(uploads: [List<Lift>]) -> List<Lift> {
  // Each uploaded lift is there exactly once, and there's nothing else.
  claim if succeeds {
    every lift: Lift { result.has(lift) == was_uploaded(lift, uploads) }
      and has_distinct_ids(result)
  }

  claim if succeeds { is_earliest_first(result) }

  // The uploads are refused only over an id that two different events really share.
  claim if fails ConflictingLifts(conflict) {
    any one: Lift {
      any other: Lift {
        was_uploaded(one, uploads)
          and was_uploaded(other, uploads)
          and one.id == conflict.id
          and other.id == conflict.id
          and one != other
      }
    }
  }

  var by_id = Map<LiftId, Lift>()
  for done, upload in uploads {
    for at, lift in upload {
      invariant every earlier in uploads[..done] {
        every seen in earlier { by_id.get(seen.id) == seen }
      }

      invariant every seen in upload[..at] { by_id.get(seen.id) == seen }
      invariant every id, kept in by_id { kept.id == id and was_uploaded(kept, uploads) }

      if by_id.get_or_insert(lift.id, lift) != lift { fail ConflictingLifts { id: lift.id } }
    }
  }

  by_id.values().sorted_by(lift => (lift.time, lift.id[..]))
}

// A schedule has no date, so this goes by the lifts alone. A night shift may cross midnight.
pub fn check_one_day(ordered: [Lift]) {
  proved require is_earliest_first(ordered)
  claim succeeds == fits_in_a_day(ordered)
  claim if fails TooFarApart(ends) {
    ordered.first() == ends.earliest and ordered.last() == ends.latest
  }

  earliest = ordered.first() else return
  latest = ordered[ordered.size - 1]
  if latest.time - earliest.time >= 24h { fail TooFarApart { earliest, latest } }
}
