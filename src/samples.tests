// The headers, bins and findings that several modules' tests are built from.
import ./lifts { Lift, LiftId }
import ./reconcile { Finding }
import ./schedule { Bin, BinId, Coordinate, Customer, Position, Reading }

pub const bin_header = "bin_id,customer,tag,x_cm,y_cm,paid_lifts\n"
pub const lift_header = "lift_id,time,x_cm,y_cm,tag\n"
pub const decision_header = "lift_id,decision,bin_id,refunded\n"

pub fn bin_at(id: BinId, x: Coordinate, y: Coordinate, tag: Text? = none) -> Bin {
  Bin { id, customer: "ann", tag, position: Position { x, y }, paid_lifts: 1 }
}

pub fn lift_at(id: LiftId, second: Int) -> Lift {
  reading = Reading { position: Position { x: 0, y: 0 }, tag: none }
  Lift { id, time: Moment.from_seconds(second), reading }
}

pub fn overage(id: LiftId, customer: Customer = "ann") -> Finding {
  bin = Bin { ..bin_at(7, 0, 0), customer, paid_lifts: 0 }
  Finding { lift: lift_at(id, 0), verdict: :overage(bin) }
}

pub fn flagged(id: LiftId) -> Finding {
  Finding { lift: lift_at(id, 0), verdict: :flagged(:untagged) }
}

pub fn voided(id: LiftId) -> Finding { Finding { lift: lift_at(id, 0), verdict: :void(none) } }
