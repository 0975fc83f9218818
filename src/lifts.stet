// The lift events that the trucks upload.
import ./schedule { Reading }

// An id names a lift in URLs, in a header and on disk, so it has to be safe in all of them.
pub type LiftId = Text where is_lift_id(it), "must be 1 to 200 letters, digits, - or _"

fn is_lift_id(id: Str) -> Bool {
  1 <= id.size <= 200 and id.bytes.all(c => c.is_letter() or c.is_digit() or c is '-' | '_')
}

pub data Lift { id: LiftId, time: Moment, reading: Reading }

pub data ConflictingLifts { id: LiftId }

// Returns each lift once, earliest first. A unit may upload an event again, which is harmless, but
// two different events can't share an id.
pub fn in_order(uploaded: [Lift]) -> List<Lift> {
  var by_id = Map<LiftId, Lift>()
  for lift in uploaded {
    if by_id.get_or_insert(lift.id, lift) != lift { fail ConflictingLifts { id: lift.id } }
  }

  by_id.values().sorted_by(lift => (lift.time, lift.id[..]))
}
